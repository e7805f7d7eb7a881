// Queues, as a script sees them.
import mortalheap { Client, Frame, Heap, Status, Swept }

// A heap with two queues and four clients, the first of which has written four frames.
fn observatory() -> (Heap, (Client, Client, Client, Client), (Frame, Frame, Frame, Frame)) {
  var heap = Heap.new(1 << 20, queues: [3, 1])
  clients = (heap.join(), heap.join(), heap.join(), heap.join())
  frames = ["M1", "M31", "Vega", "Deneb"].map(target => {
    frame = heap.allocate(clients.0, target.size)
    heap.write(clients.0, frame).copy_from(target)
    frame
  })

  (heap, clients, (frames[0], frames[1], frames[2], frames[3]))
}

fn queued_held_abandoned(heap: Heap) -> (Size, Size, Size) {
  ledger = heap.audit()
  (ledger.queued, ledger.held, ledger.abandoned)
}

test "a heap has at most 65,535 seats and queues together" {
  expect Heap.new(64 << 20, max_clients: 65_534, queues: [1]) succeeds
  expect Heap.new(64 << 20, max_clients: 65_534, queues: [1, 1]) fails :too_many_queues
  expect Heap.new(1 << 20, max_clients: 1, queues: List.filled(65_534, 4_294_967_295)) succeeds
  expect Heap.new(0, max_clients: 1, queues: List.filled(65_535, 1)) fails :too_many_queues
}

test "a posted frame waits at the back of its queue, and keeps its readers" {
  var (heap, (camera, _, _, viewer), (a, b, c, d)) = observatory()
  for reader in [camera, viewer] { heap.hold(reader, a) }
  for frame in [c, a, b] { heap.post(camera, frame, 0) }
  expect heap.post(camera, d, 0) fails :queue_full
  expect heap.backlog(0) == [c, a, b] and heap.backlog(1).is_empty()
  expect heap.status(a) == Status {
    frame: a,
    size: 2,
    owner: none,
    recipient: none,
    readers: [camera, viewer],
    queue: 0,
  }

  expect heap.read(camera, a) == "M1".bytes

  heap.kill(camera)
  expect heap.sweep(viewer) == Swept { clients: 1, frames: 1, bytes: 5 }
  expect heap.backlog(0) == [c, a, b] and queued_held_abandoned(heap) == (9, 0, 0)
}

test "a heap has no queues unless it's asked for some" {
  var heap = Heap.new(1 << 20)
  camera = heap.join()
  queue = each(Int.min_value(), -1, 0, Int.max_value())
  expect heap.post(camera, heap.allocate(camera, 1), queue) fails :no_queue
  expect heap.backlog(queue) fails :no_queue
}
