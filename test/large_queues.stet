// Uses as many queues as a heap can have, and puts a million frames in the last. That would take
// hours if a call's time grew with the number of waiting frames.
import mortalheap { Heap }

const last_queue = 65_533

fn check(is_right: Bool, rule: Str) {
  if not is_right { panic("this should be true: {rule}") }
}

fn main() {
  var heap = Heap.new(
    64 << 20,
    page_size: 1,
    max_clients: 1,
    queues: List.filled(last_queue + 1, 4_294_967_295),
  )
  script = heap.join()
  frames = List.filled_by(1_000_000, _ => heap.allocate(script, 1))
  for queue in 0..last_queue {
    heap.post(script, frames[0], queue)
    check(heap.take(script, queue) == frames[0], "a frame can pass through every queue")
  }

  for frame in frames { heap.post(script, frame, last_queue) }
  for _ in 0..1000 { _ = heap.take(script, last_queue) }
  heap.kill(script)
  restarted = heap.join()
  check(heap.backlog(last_queue) == frames, "a restart leaves the frames in order")
  check(heap.audit().queued == frames.size, "the audit counts them all")
  for frame in frames {
    check(heap.take(restarted, last_queue) == frame, "they're taken in order")
    heap.finish(restarted, frame)
    heap.release(restarted, frame)
  }

  check(heap.frames().is_empty(), "no frame is left")
}
