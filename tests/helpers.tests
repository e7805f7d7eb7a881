// Ways to set up a heap, to look at one and to stop its calls, for the tests in this folder.
import mortalheap { Client, Frame, Heap, Problem }

// Makes a frame whose bytes are the target's name.
pub fn expose(edit heap: Heap, camera: Client, target: Str) -> Frame {
  frame = heap.allocate(camera, target.size)
  heap.write(camera, frame).copy_from(target)
  frame
}

// A heap with two queues and four clients, the first of which has written four frames.
pub fn observatory() -> (Heap, (Client, Client, Client, Client), (Frame, Frame, Frame, Frame)) {
  var heap = Heap.new(1 << 20, queues: [3, 1])
  clients = (heap.join(), heap.join(), heap.join(), heap.join())
  frames = ["M1", "M31", "Vega", "Deneb"].map(target => expose(edit heap, clients.0, target))
  (heap, clients, (frames[0], frames[1], frames[2], frames[3]))
}

pub fn queued_held_abandoned(heap: Heap) -> (Size, Size, Size) {
  ledger = heap.audit()
  (ledger.queued, ledger.held, ledger.abandoned)
}

pub fn owner_queue_takes(heap: Heap, frame: Frame) -> (Client?, Size?, Size) {
  status = heap.status(frame)
  (status.owner, status.queue, status.takes)
}

// Visits each heap that's left by stopping a job before one of its writes, from first to last. If
// it isn't stopped, the job has to succeed and write something.
pub fn at_each_stop(
  before: Heap,
  job: fn(edit Heap) fails Problem,
  visit: fn(edit Heap) fails Problem,
) {
  var after = before.snapshot()
  expect job(edit after) succeeds
  expect after.writes() > before.writes()
  for stop in 0..after.writes() - before.writes() {
    var heap = before.snapshot()
    heap.kill_after(stop)
    expect job(edit heap) fails :killed
    visit(edit heap)
  }
}
