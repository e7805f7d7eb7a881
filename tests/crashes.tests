// Stops calls, repairs and sweeps before each of their writes, and compares what's left with a twin
// heap in which nothing was stopped.
import mortalheap { Client, Frame, Heap, Problem, Status, max_repair_writes }
import ./helpers { at_each_stop }
import ./history { Answer, Call, perform, play, queue_limits, region_size }

// What a living client can count on: the frames that it holds, with their bytes.
fn holdings(heap: Heap, client: Client) -> Map<Frame, List<u8>> {
  var held = Map<Frame, List<u8>>()
  for status in heap.frames() {
    if status.owner == client or status.readers.has(client) {
      held[status.frame] = heap.read(client, status.frame)
    }
  }

  held
}

// The frames that are waiting for each of these clients, in the order that it would accept them.
fn inboxes(heap: Heap, clients: [Client]) -> List<List<Frame>> {
  var twin = heap.snapshot()
  clients.map(client => {
    var frames = List<Frame>()
    while twin.accept(client) is some(frame) { frames.push(frame) }
    frames
  })
}

// The frames in each queue, in order, with their bytes.
fn backlogs(heap: Heap) -> List<List<(Frame, List<u8>)>> {
  _ = heap.backlog(0) catch :no_queue { return [] }
  var twin = heap.snapshot()
  viewer = twin.join()
  List.filled_by(queue_limits.size, queue => heap.backlog(queue).map(frame => {
    twin.hold(viewer, frame)
    (frame, copy twin.read(viewer, frame))
  }))
}

// Has a newcomer sweep, and checks that the dead then hold nothing.
fn frames_after_sweep(edit heap: Heap) -> List<Status> {
  heap.kill_after(none)
  _ = heap.sweep(heap.join())
  ledger = heap.audit()
  expect ledger.abandoned == 0 and ledger.total() == region_size
  for status in heap.frames() {
    expect if status.owner is some(owner) { heap.is_alive(owner) } else { status.queue is not none }
    expect status.readers.all(reader => heap.is_alive(reader))
    if status.recipient is some(recipient) { expect heap.is_alive(recipient) }
  }

  heap.frames()
}

// The frames that are left if the client dies now.
fn frames_without(heap: Heap, client: Client) -> List<Status> {
  var twin = heap.snapshot()
  twin.kill(client)
  frames_after_sweep(edit twin)
}

// What can be seen of a heap whose caller dies now.
data Outcome {
  frames: List<Status>,
  swept_frames: List<Status>,
  inboxes: List<List<Frame>>,
  backlogs: List<List<(Frame, List<u8>)>>,
}

fn outcome_of(heap: Heap, caller: Client, bystanders: [Client]) -> Outcome {
  Outcome {
    frames: heap.frames(),
    swept_frames: frames_without(heap, caller),
    inboxes: inboxes(heap, bystanders),
    backlogs: backlogs(heap),
  }
}

// What a bystander has to keep. The only way to lose a frame to another client is to have offered
// it.
fn kept_by(before: Heap, bystander: Client, call: Call, answer: Answer) -> Map<Frame, List<u8>> {
  var kept = holdings(before, bystander)
  if call is :accept and answer is :got(accepted) { _ = kept.swap_remove(accepted) }
  kept
}

// A `post_latest` that has posted and dropped may leave the dropped frame like this, for a sweep.
fn unfreed_frame(before: Heap, caller: Client, call: Call, answer: Answer) -> Status? {
  (:post_latest(_, _), :got(frame)) = (call, answer) else return none
  Status { frame, size: before.status(frame).size, owner: caller, recipient: none, readers: [] }
}

// A call that's refused may still write, since it repairs first, so only `:killed` is a failure.
fn attempt(edit heap: Heap, client: Client, call: Call) fails Problem {
  if perform(edit heap, client, call) == :refused(:killed) { fail :killed }
}

fn expect_all_or_nothing(before: Heap, caller: Client, call: Call, clients: [Client]) {
  var after = before.snapshot()
  answer = perform(edit after, caller, call)
  if after.writes() == before.writes() { return }
  bystanders = clients.filter(other => other != caller and before.is_alive(other))
  (undone, done) = (outcome_of(before, caller, bystanders), outcome_of(after, caller, bystanders))
  kept = bystanders.map(bystander => kept_by(before, bystander, call, answer))
  unfreed = unfreed_frame(before, caller, call, answer)

  at_each_stop(
    before,
    (edit heap) => attempt(edit heap, caller, call),
    (edit heap) => {
      expect not heap.is_alive(caller) and heap.audit().total() == region_size

      // These two are a series of operations, and may stop between any two of them.
      is_series = call is :sweep | :leave
      has_happened = heap.frames() != undone.frames
      if has_happened and not is_series {
        expect heap.frames().filter(status => status != unfreed) == done.frames
      }

      expected = if has_happened { done } else { undone }
      expect backlogs(heap) == expected.backlogs
      expect frames_after_sweep(edit heap) == expected.swept_frames
      expect inboxes(heap, bystanders) == expected.inboxes and backlogs(heap) == expected.backlogs
      for index, bystander in bystanders {
        for frame, bytes in kept[index] { expect heap.read(bystander, frame) == bytes }
      }
    },
  )
}

test "a call that's stopped before any of its writes happens completely or not at all" (
  seed: u32,
  key: u32,
) {
  set_time_limit(120s)
  play(
    seed,
    key,
    has_queues: each(false, true),
    calls: 60,
    visit: (heap, client, call, names) => expect_all_or_nothing(heap, client, call, names.clients),
  )
}

test "a drop is all or nothing, whatever is beside its frame and whoever reads it" {
  set_time_limit(120s)
  var heap = Heap.new(region_size, page_size: 16, max_clients: 4, queues: queue_limits)
  (script, viewer) = (heap.join(), heap.join())
  frames = [2, 3, 4, 1].map(pages => heap.allocate(script, pages * 16))
  (above, earliest, below, latest) = (frames[0], frames[1], frames[2], frames[3])
  heap.write(script, earliest).fill(1)
  heap.write(script, latest).fill(2)
  heap.post(script, earliest, 1)
  for neighbor in [above, below] {
    if each(false, true) { heap.release(script, neighbor) }
  }

  for reader in [script, viewer] {
    if each(false, true) { heap.hold(reader, earliest) }
  }

  // The plan is longest when the new frame comes from another queue.
  if each(false, true) {
    heap.post(script, latest, 0)
    expect heap.take(script, 0) == latest
  }

  var twin = heap.snapshot()
  expect twin.post_latest(script, latest, 1) == earliest
  expect_all_or_nothing(heap, script, :post_latest(latest, 1), [viewer])
}

test "repair can be stopped and repeated, and never takes more than 17 writes" (
  seed: u32,
  key: u32,
) {
  set_time_limit(120s)
  expect max_repair_writes == 17
  play(seed, key, has_queues: each(false, true), calls: 60, visit: (before, _, _, names) => {
    [first, second, ..] = names.clients.filter(client => before.is_alive(client)) else return
    if not before.needs_repair() { return }
    var repaired = before.snapshot()
    repaired.repair(first)
    writes = repaired.writes() - before.writes()
    expect writes <= max_repair_writes and not repaired.needs_repair()
    at_each_stop(
      before,
      (edit heap) => heap.repair(first),
      (edit heap) => {
        // After that client, a newcomer dies while it repairs, and gets half as far.
        heap.kill_after((heap.writes() - before.writes()) / 2)
        expect heap.join() fails :killed
        expect heap.needs_repair() and heap.frames() == repaired.frames()

        start = heap.writes()
        heap.repair(second)
        expect heap.writes() - start == writes and not heap.needs_repair()
        expect heap.frames() == repaired.frames() and heap.audit().free == repaired.audit().free
      },
    )
  })
}

test "every call but read begins with the repair, even one that's then refused" {
  var before = Heap.new(4096, page_size: 64, max_clients: 3, queues: List.filled(each(0, 1), 1))
  victim = before.join()
  client = before.join()
  own = before.allocate(client, 1)
  offered = before.allocate(victim, 1)
  before.kill_after(8)  // An offer is certain after 6 writes, and its repair takes 6.
  expect before.offer(victim, offered, to: client) fails :killed

  frame = each(own, offered)
  call = each(
    Call.allocate(1),
    :allocate(4096),
    :fill(frame, 7),
    :hold(frame),
    :release(frame),
    :offer(frame, client),
    :offer(frame, victim),
    :accept,
    :withdraw(frame),
    :post(frame, 0),
    :post_latest(frame, 0),
    :take_from(0),
    :finish(frame),
    :sweep,
    :leave,
  )

  var heap = before.snapshot(), repaired = before.snapshot()
  repaired.repair(client)
  expect perform(edit heap, client, call) == perform(edit repaired, client, call)
  expect not heap.needs_repair() and heap.writes() == repaired.writes()

  // A client that's killed in that repair does nothing of its own.
  for stop in 0..6 {
    var stopped = before.snapshot()
    stopped.kill_after(stop)
    expect perform(edit stopped, client, call) == :refused(:killed)
    expect stopped.needs_repair() and not stopped.is_alive(client)
    expect stopped.frames() == before.frames()
  }

  expect before.read(client, own) succeeds
  expect before.needs_repair()
}

test "a handoff leaves one living owner, whichever side is stopped and wherever" {
  var heap = Heap.new(4096, page_size: 64, max_clients: 2)
  sender = heap.join()
  recipient = heap.join()
  frame = heap.allocate(sender, 3)
  heap.write(sender, frame).copy_from("M13")

  // An offer takes 12 writes and is certain after 6. Accepting takes 8, and is certain after 4.
  stop = each(0..=20)
  heap.kill_after(stop)
  if perform(edit heap, sender, :offer(frame, recipient)) == :done {
    _ = perform(edit heap, recipient, :accept)
  }

  heap.kill_after(none)
  survivor = if 12 <= stop < 20 { sender } else { recipient }
  expect heap.frames().map(status => status.owner) == [if stop < 16 { sender } else { recipient }]
  _ = heap.sweep(survivor)
  if stop < 6 or 16 <= stop < 20 {
    // Its owner died while it was the only holder.
    expect heap.frames().is_empty()
  } else {
    expect heap.status(frame).owner == survivor and heap.read(survivor, frame) == "M13".bytes
    expect (heap.accept(survivor) == frame) == (stop < 12)
  }

  expect heap.audit().abandoned == 0
}

test "a newcomer that's stopped while it sweeps a full table leaves the job to the next" {
  var before = Heap.new(4096, page_size: 64, max_clients: 2)
  for _ in 0..2 {
    client = before.join()
    for _ in 0..3 { _ = before.allocate(client, 100) }
    before.kill(client)
  }

  var after = before.snapshot()
  _ = after.join()
  at_each_stop(
    before,
    (edit heap) => { _ = heap.join() },
    (edit heap) => {
      _ = heap.sweep(heap.join())
      expect heap.frames().is_empty() and heap.audit() == after.audit()
      expect heap.join() succeeds
    },
  )
}
