// `post_latest`, as a script sees it.
import mortalheap { Client, Frame, Heap, Status, Swept }
import ./helpers { at_each_stop, expose, observatory, owner_queue_takes, queued_held_abandoned }

test "a full queue's earliest frame is dropped and freed" {
  var (heap, (camera, s, _, _), (a, b, c, d)) = observatory()
  _ = expose(edit heap, camera, "Altair")  // The camera keeps this one.
  for frame in [a, b, c] { expect heap.post_latest(camera, frame, 0) is none }
  free = heap.audit().free
  expect heap.post_latest(camera, d, 0) == a
  expect heap.backlog(0) == [b, c, d]
  expect heap.status(a) fails :frame_gone
  expect queued_held_abandoned(heap) == (12, 6, 0) and heap.audit().free == free + 4096
  expect heap.take(s, 0) == b
  expect heap.read(s, b) == "M31".bytes
}

test "a taken frame isn't dropped, and one that waits again counts in its original place" {
  var (heap, (camera, s, _, _), (a, b, c, d)) = observatory()
  e = expose(edit heap, camera, "Altair")
  for frame in [a, b, c] { heap.post(camera, frame, 0) }
  expect heap.take(s, 0) == a
  expect heap.post_latest(camera, d, 0) == b
  expect heap.backlog(0) == [a, c, d]
  heap.release(s, a)
  expect heap.post_latest(camera, e, 0) == a
  expect heap.backlog(0) == [c, d, e]
}

test "a queue whose frames are all taken stays full, until a dead taker is swept" {
  var (heap, (camera, s, t, _), (a, b, _, _)) = observatory()
  heap.post(camera, a, 1)
  expect heap.take(s, 1) == a
  expect heap.post_latest(camera, b, 1) fails :queue_full
  expect heap.write(camera, b) succeeds
  heap.kill(s)
  expect heap.post_latest(camera, b, 1) fails :queue_full
  expect heap.write(camera, b) succeeds
  _ = heap.sweep(t)
  expect heap.post_latest(camera, b, 1) == a
  expect heap.backlog(1) == [b]
}

test "a taker drops nothing from its own queue, but does from the next" {
  var (heap, (camera, s, _, _), (a, b, c, d)) = observatory()
  for frame in [a, b, c] { heap.post(camera, frame, 0) }
  heap.post(camera, d, 1)
  expect heap.take(s, 0) == a
  expect heap.post_latest(s, a, 0) is none
  expect heap.backlog(0) == [b, c, a]
  expect heap.take(s, 0) == b
  expect heap.post_latest(s, b, 1) == d
  expect heap.backlog(0) == [c, a] and heap.backlog(1) == [b]
  expect owner_queue_takes(heap, b) == (none, 1, 0)
}

test "a refused call drops nothing" {
  var (heap, (camera, s, _, _), (a, b, c, d)) = observatory()
  var other = Heap.new(1 << 20, key: 1)
  foreign = other.allocate(other.join(), 1)
  heap.post(camera, a, 1)
  heap.offer(camera, b, to: s)
  heap.release(camera, c)
  writes = heap.writes()
  expect heap.post_latest(camera, b, 1) fails :on_offer
  expect heap.post_latest(camera, c, 1) fails :frame_gone
  expect heap.post_latest(camera, foreign, 1) fails :wrong_heap
  expect heap.post_latest(s, d, 1) fails :not_owner
  expect heap.post_latest(camera, d, each(2, -1, Int.min_value(), Int.max_value())) fails :no_queue
  expect heap.post(camera, d, 1) fails :queue_full
  expect heap.backlog(1) == [a] and owner_queue_takes(heap, a) == (none, 1, 0)
  expect heap.writes() == writes
}

test "a frame is dropped only if the new one is posted, wherever the call is stopped" {
  var (before, (camera, s, _, _), (a, b, _, _)) = observatory()
  before.post(camera, a, 1)
  var survivors = List<Frame>()
  at_each_stop(
    before,
    (edit heap) => { _ = heap.post_latest(camera, b, 1) },
    (edit heap) => {
      _ = heap.sweep(s)
      expect heap.frames().size == 1
      frame = heap.frames()[0].frame
      expect heap.backlog(1) == [frame] and owner_queue_takes(heap, frame) == (none, 1, 0)
      heap.hold(s, frame)
      expect heap.read(s, frame) == if frame == a { "M1".bytes } else { "M31".bytes }
      survivors.push(frame)
    },
  )

  survivors.dedup()
  expect survivors == [a, b]
}

test "a camera that nobody takes from never runs out of room" {
  var heap = Heap.new(16 << 20, queues: [3])
  camera = heap.join()
  var exposures = List<Frame>(), dropped = List<Frame>()
  for number in 0..1000 {
    frame = heap.allocate(camera, 2 << 20)
    heap.write(camera, frame).store_le32(0, u32(number))
    exposures.push(frame)
    if heap.post_latest(camera, frame, 0) is some(earliest) { dropped.push(earliest) }
  }

  expect dropped == exposures[..997]
  expect heap.backlog(0) == exposures[997..] and heap.frames().size == 3
  for number in 997..1000 {
    heap.hold(camera, exposures[number])
    expect heap.read(camera, exposures[number]).load_le32(0) == number
  }
}

// Tries to post 60 numbered exposures. It returns those that were refused, and those that are left.
fn try_to_guide(edit heap: Heap, camera: Client, size: Size) -> (List<Int>, List<Int>) {
  var refused = List<Int>(), left = List<Int>()
  for number in 1..=60 {
    frame = heap.allocate(camera, size) catch :no_room {
      refused.push(number)
      continue
    }

    heap.write(camera, frame).fill(u8(number))
    _ = heap.post_latest(camera, frame, 0)
  }

  while heap.take(camera, 0) is some(frame) { left.push(heap.read(camera, frame)[0]) }
  (refused, left)
}

fn numbers(first: Int, last: Int) -> List<Int> {
  List.filled_by(last + 1 - first, at => first + at)
}

test "a heap of seven exposures keeps the newest with a limit of 6, and the oldest with 7" {
  limit = each(6, 7)
  var heap = Heap.new(16 << 20, queues: [limit])
  expect try_to_guide(edit heap, heap.join(), 2 << 20)
    == if limit == 6 { ([], numbers(55, 60)) } else { (numbers(8, 60), numbers(1, 7)) }
}

test "a camera needs room for one frame more than the limit, besides those held outside the queue" {
  (limit, held, pages) = (each(1..=8), each(0..=3), each(1, 5, 17))
  var heap = Heap.new(1 << 16, page_size: 64, queues: [limit])
  (camera, viewer) = (heap.join(), heap.join())
  size = pages * 64
  spare = each(size - 64, size)
  _ = heap.allocate(viewer, heap.audit().free - (limit + held) * size - spare)
  for _ in 0..held { _ = heap.allocate(viewer, size) }
  (refused, left) = try_to_guide(edit heap, camera, size)
  if spare == size {
    expect refused.is_empty() and left == numbers(61 - limit, 60)
  } else {
    expect refused == numbers(limit + 1, 60) and left == numbers(1, limit)
  }
}

test "a dropped frame's readers keep it, and the one in the lowest seat owns it" {
  var (heap, (camera, s, t, _), (a, b, _, _)) = observatory()
  heap.post(camera, a, 1)
  heap.post(camera, b, 0)
  expect heap.take(s, 0) == b
  readers = [camera, s, t].filter(_ => each(false, true))
  heir = readers.first() else return
  for reader in readers { heap.hold(reader, a) }

  expect heap.post_latest(s, b, 1) == a
  expect heap.backlog(1) == [b]
  expect heap.status(a) == Status { frame: a, size: 2, owner: heir, recipient: none, readers }
  for reader in readers {
    heap.write(camera, heap.allocate(camera, 2)).fill(0)
    expect heap.read(reader, a) == "M1".bytes
    heap.release(reader, a)
  }

  expect heap.status(a) fails :frame_gone
}

test "a dropped frame whose only reader is dead is freed by a sweep" {
  var (heap, (camera, s, _, _), (a, b, _, _)) = observatory()
  heap.post(camera, a, 1)
  heap.hold(s, a)
  heap.kill(s)
  expect heap.post_latest(camera, b, 1) == a
  expect owner_queue_takes(heap, a) == (s, none, 0)
  expect heap.sweep(camera) == Swept { clients: 1, frames: 1, bytes: 2 }
}

test "a dead reader's dropped frames can fill the heap, and a sweep makes room" {
  var heap = Heap.new(16 << 20, queues: [4])
  (camera, viewer) = (heap.join(), heap.join())
  for number in 1..=7 {
    if number == 5 { heap.kill(viewer) }
    frame = heap.allocate(camera, 2 << 20)
    _ = heap.post_latest(camera, frame, 0)
    if number <= 4 { heap.hold(viewer, frame) }
  }

  expect heap.allocate(camera, 2 << 20) fails :no_room
  expect queued_held_abandoned(heap) == (8_388_608, 0, 6_291_456)
  expect heap.sweep(camera) == Swept { clients: 1, frames: 3, bytes: 6_291_456, returned: 0 }
  expect heap.allocate(camera, 2 << 20) succeeds
}
