// Queues, as a script sees them.
import mortalheap { Client, Frame, Heap, Problem, Status, Swept }
import ./helpers { at_each_stop, observatory, owner_queue_takes, queued_held_abandoned }
import ./history { Call, perform }

test "a heap has at most 65,535 seats and queues together" {
  expect Heap.new(64 << 20, max_clients: 65_534, queues: [1]) succeeds
  expect Heap.new(64 << 20, max_clients: 65_534, queues: [1, 1]) fails :too_many_queues
  expect Heap.new(1 << 20, max_clients: 1, queues: List.filled(65_534, 4_294_967_295)) succeeds
  expect Heap.new(0, max_clients: 1, queues: List.filled(65_535, 1)) fails :too_many_queues
}

test "a posted frame waits at the back of its queue, and keeps its readers" {
  var (heap, (camera, _, _, viewer), (a, b, c, d)) = observatory()
  for reader in [camera, viewer] { heap.hold(reader, a) }
  for frame in [c, a, b] { heap.post(camera, frame, 0) }
  expect heap.post(camera, d, 0) fails :queue_full
  expect heap.backlog(0) == [c, a, b] and heap.backlog(1).is_empty()
  expect heap.status(a) == Status {
    frame: a,
    size: 2,
    owner: none,
    recipient: none,
    readers: [camera, viewer],
    queue: 0,
  }

  expect heap.read(camera, a) == "M1".bytes

  heap.kill(camera)
  expect heap.sweep(viewer) == Swept { clients: 1, frames: 1, bytes: 5 }
  expect heap.backlog(0) == [c, a, b] and queued_held_abandoned(heap) == (9, 0, 0)
}

test "a heap has no queues unless it's asked for some" {
  var heap = Heap.new(1 << 20)
  camera = heap.join()
  queue = each(Int.min_value(), -1, 0, Int.max_value())
  expect heap.post(camera, heap.allocate(camera, 1), queue) fails :no_queue
  expect heap.backlog(queue) fails :no_queue
}

test "posted frames outlive their camera, and are taken in order" {
  var (heap, (camera, s, _, _), (a, b, c, _)) = observatory()
  for frame in [a, b, c] { heap.post(camera, frame, 0) }
  expect heap.read(camera, a) fails :not_held
  expect queued_held_abandoned(heap) == (9, 5, 0)
  heap.kill(camera)
  expect queued_held_abandoned(heap) == (9, 0, 5)
  expect heap.sweep(s) == Swept { clients: 1, frames: 1, bytes: 5, returned: 0 }
  expect heap.accept(s) is none

  for frame in [a, b, c] { expect heap.take(s, 0) == frame }
  expect heap.take(s, 0) is none
  expect heap.read(s, a) == "M1".bytes
  expect heap.status(a)
    == Status { frame: a, size: 2, owner: s, recipient: none, readers: [], queue: 0, takes: 1 }
  expect queued_held_abandoned(heap) == (9, 0, 0)
}

test "a frame waits again in its original place, however its taker goes" {
  var (heap, (camera, s, t, viewer), (a, b, c, _)) = observatory()
  for frame in [c, a, b] { heap.post(camera, frame, 0) }
  expect heap.take(s, 0) == c
  expect heap.take(t, 0) == a
  heap.kill(s)
  expect heap.take(viewer, 0) == b
  expect heap.take(viewer, 0) is none
  heap.release(viewer, b)
  heap.leave(t)
  expect heap.sweep(viewer) == Swept { clients: 1, frames: 0, bytes: 0, returned: 1 }

  newcomer = heap.join()
  expect heap.finish(newcomer, c) fails :not_owner
  for frame in [c, a, b] {
    expect heap.take(newcomer, 0) == frame
    expect heap.status(frame).takes == 2
  }
}

test "a taken frame counts toward the limit, and can be posted onward" {
  var (heap, (camera, s, _, _), (a, b, c, d)) = observatory()
  for frame in [a, b, c] { heap.post(camera, frame, 0) }
  expect heap.post(camera, d, 0) fails :queue_full
  expect heap.write(camera, d) succeeds
  expect heap.take(s, 0) == a
  expect heap.post(camera, d, 0) fails :queue_full

  heap.post(s, a, 0)
  expect heap.backlog(0) == [b, c, a] and owner_queue_takes(heap, a) == (none, 0, 0)
  expect heap.take(s, 0) == b
  heap.post(s, b, 1)
  heap.post(camera, d, 0)

  expect heap.take(s, 0) == c
  expect heap.post(s, c, 1) fails :queue_full
  expect heap.backlog(0) == [c, a, d] and heap.backlog(1) == [b]
  expect owner_queue_takes(heap, c) == (s, 0, 1)
}

test "a taker can't change or offer its frame until it has finished it" {
  var (heap, (camera, s, t, _), (a, _, _, _)) = observatory()
  heap.post(camera, a, 0)
  expect heap.take(s, 0) == a
  expect heap.write(s, a) fails :in_queue
  expect heap.offer(s, a, to: t) fails :in_queue
  expect heap.withdraw(s, a) fails :not_on_offer
  expect heap.finish(t, a) fails :not_owner

  heap.finish(s, a)
  expect heap.backlog(0).is_empty() and owner_queue_takes(heap, a) == (s, none, 0)
  expect heap.write(s, a) succeeds
  expect heap.finish(s, a) fails :not_in_queue
  heap.kill(s)
  expect heap.sweep(t) == Swept { clients: 1, frames: 1, bytes: 2, returned: 0 }
}

test "a taker is refused for its queue before a reader, but for a dead recipient before its queue" {
  var heap = Heap.new(1 << 20, queues: [1])
  (camera, s, viewer) = (heap.join(), heap.join(), heap.join())
  frame = heap.allocate(camera, 1)
  heap.post(camera, frame, 0)
  expect heap.take(s, 0) == frame
  heap.hold(viewer, frame)
  expect heap.write(s, frame) fails :in_queue
  expect heap.offer(s, frame, to: viewer) fails :in_queue
  heap.kill(viewer)
  expect heap.offer(s, frame, to: viewer) fails :recipient_gone
  expect owner_queue_takes(heap, frame) == (s, 0, 1)
}

test "no reader inherits a queued frame, and its count of takes stops at 255" {
  var (heap, (camera, s, t, viewer), (a, _, _, _)) = observatory()
  heap.post(camera, a, 0)
  heap.hold(viewer, a)
  expect heap.take(s, 0) == a
  heap.kill(s)
  _ = heap.sweep(t)
  expect owner_queue_takes(heap, a) == (none, 0, 1) and heap.status(a).readers == [viewer]
  expect heap.read(viewer, a) == "M1".bytes
  heap.release(viewer, a)
  expect owner_queue_takes(heap, a) == (none, 0, 1)

  expect heap.take(t, 0) == a
  expect heap.status(a).takes == 2
  for _ in 0..300 {
    heap.release(t, a)
    expect heap.take(t, 0) == a
  }

  expect heap.status(a).takes == 255
}

test "refusals come in order" {
  var (heap, (camera, s, _, _), (a, b, _, d)) = observatory()
  heap.post(camera, a, 1)
  heap.offer(camera, b, to: s)
  heap.release(camera, d)
  expect heap.post(camera, b, 1) fails :on_offer
  expect heap.finish(camera, b) fails :not_in_queue
  expect heap.post(camera, d, 1) fails :frame_gone
  expect heap.post(s, b, 1) fails :not_owner
  expect heap.post(camera, a, 0) fails :not_owner
  expect heap.write(camera, a) fails :not_owner
  expect heap.post(camera, d, 2) fails :no_queue
  expect heap.take(s, 2) fails :no_queue
  expect heap.backlog(2) fails :no_queue

  var other = Heap.new(1 << 20, key: 1)
  foreign = other.allocate(other.join(), 1)
  expect heap.post(camera, foreign, 2) fails :wrong_heap
  heap.kill(camera)
  expect heap.post(camera, foreign, 2) fails :wrong_heap
  expect heap.post(camera, d, 2) fails :client_gone
  expect heap.take(camera, 2) fails :client_gone
}

fn perform_or_fail(edit heap: Heap, client: Client, call: Call) fails Problem {
  if perform(edit heap, client, call) is :refused(problem) { fail problem }
}

// Checks what's left of `a` and `b` once a stopped call's client has been swept.
fn expect_moved_or_unmoved(heap: Heap, call: Call, s: Client, a: Frame, b: Frame) {
  backlogs = (heap.backlog(0), heap.backlog(1))
  if call is :take_from(_) {
    expect backlogs == ([a, b], []) and owner_queue_takes(heap, a) == (s, 0, 1)
    expect owner_queue_takes(heap, b) is (none, some(0), 0 | 1)
    return
  }

  expect owner_queue_takes(heap, b) == (none, 0, 0)
  has_left = not heap.backlog(0).has(a)
  if has_left and call is :post(_, _) {
    expect backlogs == ([b], [a]) and owner_queue_takes(heap, a) == (none, 1, 0)
  } else if has_left and call is :finish(_) {
    expect backlogs == ([b], [])
    expect heap.status(a) fails :frame_gone
  } else {
    expect backlogs == ([a, b], []) and owner_queue_takes(heap, a) == (none, 0, 1)
  }
}

test "a queue's calls are all or nothing, wherever they and the next sweep are stopped" {
  set_time_limit(120s)
  var (before, (camera, s, t, viewer), (a, b, _, _)) = observatory()
  for frame in [a, b] { before.post(camera, frame, 0) }
  expect before.take(s, 0) == a

  call = each(Call.take_from(0), :post(a, 1), :finish(a), :release(a), :leave)
  client = if call is :take_from(_) { t } else { s }
  at_each_stop(
    before,
    (edit heap) => perform_or_fail(edit heap, client, call),
    (edit heap) => {
      at_each_stop(
        heap,
        (edit again) => { _ = again.sweep(viewer) },
        (edit again) => {
          _ = again.sweep(camera)
          expect_moved_or_unmoved(again, call, s, a, b)
        },
      )

      _ = heap.sweep(viewer)
      expect_moved_or_unmoved(heap, call, s, a, b)
    },
  )
}

test "a newcomer that needs a dead taker's seat doesn't get its frame with it" {
  var heap = Heap.new(1 << 14, max_clients: 1, queues: [1])
  script = heap.join()
  frame = heap.allocate(script, 0)
  heap.post(script, frame, 0)
  expect heap.take(script, 0) == frame
  heap.kill(script)

  restarted = heap.join()
  expect heap.finish(restarted, frame) fails :not_owner
  expect heap.sweep(restarted) == Swept {}
  expect heap.take(restarted, 0) == frame
}
