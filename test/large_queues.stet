// Uses as many queues as a heap can have, and queues of a million frames. That would take hours if
// a call's time grew with the number of waiting frames.
import mortalheap { Frame, Heap }
import ./support/checking { check }

const last_queue = 65_533

fn use_every_queue() {
  var heap = Heap.new(
    64 << 20,
    page_size: 1,
    max_clients: 1,
    queues: List.filled(last_queue + 1, 4_294_967_295),
  )
  script = heap.join()
  frames = List.filled_by(1_000_000, _ => heap.allocate(script, 1))
  for queue in 0..last_queue {
    heap.post(script, frames[0], queue)
    check(heap.take(script, queue) == frames[0], "a frame can pass through every queue")
  }

  for frame in frames { heap.post(script, frame, last_queue) }
  for _ in 0..1000 { _ = heap.take(script, last_queue) }
  heap.kill(script)
  restarted = heap.join()
  check(heap.backlog(last_queue) == frames, "a restart leaves the frames in order")
  check(heap.audit().queued == frames.size, "the audit counts them all")
  for frame in frames {
    check(heap.take(restarted, last_queue) == frame, "they're taken in order")
    heap.finish(restarted, frame)
    heap.release(restarted, frame)
  }

  check(heap.frames().is_empty(), "no frame is left")
}

fn drop_a_million() {
  limit = 1_000_000
  var heap = Heap.new(64 << 20, page_size: 1, max_clients: 1, queues: [limit])
  camera = heap.join()
  var frames = List<Frame>()
  for number in 0..2 * limit {
    frames.push(heap.allocate(camera, 1))
    dropped = heap.post_latest(camera, frames[number], 0)
    check(dropped == frames.get(number - limit), "a full queue's frames are dropped in order")
  }

  check(heap.backlog(0) == frames[limit..], "the newest frames stay, in order")
  check(heap.frames().size == limit, "the dropped frames are freed")
}

fn main() {
  use_every_queue()
  drop_a_million()
}
