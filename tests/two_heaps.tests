// Gives one heap the clients and frames of another.
import mortalheap { Client, Frame, Heap, Problem, Status }
import random
import ./helpers { expose }
import ./history { Call, Names, perform, play }

// A heap whose only client has written this in its only frame.
fn camera(key: u32, target: Str) -> (Heap, Client, Frame) {
  var heap = Heap.new(1 << 20, key: key)
  client = heap.join()
  frame = expose(edit heap, client, target)
  (heap, client, frame)
}

expect "{Problem.wrong_heap}" == "the client or frame belongs to another heap"

test "another heap's frame is refused" {
  (guide_key, science_key) = each((1, 2), (0, 4_294_967_295), (4_294_967_295, 0))
  (_, g, star) = camera(u32(guide_key), "Vega")
  var (science, s, galaxy) = camera(u32(science_key), "M31")
  expect science.read(s, star) fails :wrong_heap
  expect science.write(s, star) fails :wrong_heap
  expect science.hold(s, star) fails :wrong_heap
  expect science.release(s, star) fails :wrong_heap
  expect science.withdraw(s, star) fails :wrong_heap
  expect science.offer(s, star, to: s) fails :wrong_heap
  expect science.status(star) fails :wrong_heap
  expect science.read(s, galaxy) == "M31".bytes
  expect g != s and star != galaxy
}

test "another heap's client is refused, and can't be killed" {
  (guide, g, _) = camera(1, "Vega")
  var (science, s, galaxy) = camera(2, "M31")
  expect science.allocate(g, 1) fails :wrong_heap
  expect science.accept(g) fails :wrong_heap
  expect science.repair(g) fails :wrong_heap
  expect science.sweep(g) fails :wrong_heap
  expect science.leave(g) fails :wrong_heap
  expect science.release(g, galaxy) fails :wrong_heap
  expect science.offer(s, galaxy, to: g) fails :wrong_heap
  expect not science.is_alive(g)

  science.kill(g)
  expect guide.is_alive(g) and science.is_alive(s)
  expect science.status(galaxy)
    == Status { frame: galaxy, size: 3, owner: s, recipient: none, readers: [] }
}

test "a call with a foreign name makes no repair, and leaves kill_after standing" {
  (_, _, star) = camera(1, "Vega")
  var (science, s, galaxy) = camera(2, "M31")
  t = science.join()
  science.kill_after(8)
  expect science.offer(s, galaxy, to: t) fails :killed
  expect science.needs_repair()

  writes = science.writes()
  science.kill_after(0)
  expect science.hold(t, star) fails :wrong_heap
  expect science.is_alive(t) and science.writes() == writes and science.needs_repair()
  expect science.repair(t) fails :killed
}

test "a foreign frame is refused before a dead client is" {
  (_, _, star) = camera(1, "Vega")
  var (science, s, galaxy) = camera(2, "M31")
  science.kill(s)
  expect science.read(s, star) fails :wrong_heap
  expect science.read(s, galaxy) fails :client_gone
}

test "a snapshot keeps the key" {
  (_, _, star) = camera(1, "Vega")
  (science, s, galaxy) = camera(2, "M31")
  twin = science.snapshot()
  expect twin.read(s, galaxy) == "M31".bytes
  expect twin.read(s, star) fails :wrong_heap
  expect twin.frames().map(status => (status.frame, status.owner)) == [(galaxy, s)]
}

test "an accepted frame belongs to the heap that it was offered in" {
  (guide, g, _) = camera(1, "Vega")
  var (science, s, galaxy) = camera(2, "M31")
  t = science.join()
  science.offer(s, galaxy, to: t)
  accepted = science.accept(t) else panic("it was offered")
  expect accepted == galaxy
  expect science.read(t, accepted) == "M31".bytes
  expect guide.read(g, accepted) fails :wrong_heap
}

test "a heap that's made with no key has the key 0, and a key costs no bytes or writes" {
  (guide, g, star) = camera(1, "Vega")
  (science, _, _) = camera(2, "M31")
  var third = Heap.new(1 << 20)
  client = third.join()
  frame = third.allocate(client, 3)
  expect third.audit() == science.audit() and third.writes() == science.writes()

  third.write(client, frame).copy_from("M42")
  expect third.read(client, frame) == "M42".bytes
  expect guide.read(client, star) fails :wrong_heap
  expect guide.read(g, frame) fails :wrong_heap

  (_, client_of_zero, frame_of_zero) = camera(0, "M42")
  expect client == client_of_zero and frame == frame_of_zero
}

test "a foreign name is refused as such, even if this heap has no such page or seat" {
  var heap = Heap.new(4096, page_size: 64, max_clients: 4), larger = Heap.new(1 << 20, key: 1)
  strangers = List.filled_by(5, _ => larger.join())
  expect heap.status(larger.allocate(strangers[0], 1)) fails :wrong_heap
  expect heap.allocate(strangers[4], 1) fails :wrong_heap
}

fn calls_on(frame: Frame, recipient: Client) -> List<Call> {
  [
    :fill(frame, 0),
    :hold(frame),
    :release(frame),
    :offer(frame, recipient),
    :withdraw(frame),
    :post(frame, 0),
    :post_latest(frame, 1),
    :finish(frame),
  ]
}

// Puts a foreign name in each place of each call, with the heap's own names in the others.
fn expect_all_refused(
  edit heap: Heap,
  client: Client,
  frame: Frame,
  foreign_client: Client,
  foreign_frame: Frame,
) {
  for call in calls_on(frame, client) + [Call.allocate(1), :accept, :take_from(0), :sweep, :leave] {
    expect perform(edit heap, foreign_client, call) == :refused(:wrong_heap)
  }

  for call in calls_on(foreign_frame, client) + [Call.offer(frame, foreign_client)] {
    expect perform(edit heap, client, call) == :refused(:wrong_heap)
  }

  expect heap.repair(foreign_client) fails :wrong_heap
  expect heap.read(foreign_client, frame) fails :wrong_heap
  expect heap.read(client, foreign_frame) fails :wrong_heap
  expect heap.status(foreign_frame) fails :wrong_heap
  expect not heap.is_alive(foreign_client)
  heap.kill(foreign_client)
}

test "a foreign name reads and changes nothing, in any call and any state" (seed: u32, key: u32) {
  has_queues = each(false, true)

  // The two heaps have the same history, so their names differ only in one bit of the key.
  var rng = random.new(seed), foreign = Names {}
  play(seed, key ^ (u32(1) << rng.below(32)), has_queues, 60, (_, _, _, names) => {
    foreign = names
  })

  play(seed, key, has_queues, 60, (before, client, _, names) => {
    if names.frames.is_empty() { return }
    frame = names.frames[rng.below(names.frames.size)]
    foreign_client = foreign.clients[rng.below(names.clients.size)]
    foreign_frame = foreign.frames[rng.below(names.frames.size)]
    expect not names.clients.has(foreign_client) and not names.frames.has(foreign_frame)

    var heap = before.snapshot()
    heap.kill_after(0)
    expect_all_refused(edit heap, client, frame, foreign_client, foreign_frame)
    expect heap.writes() == before.writes() and heap.needs_repair() == before.needs_repair()
    expect heap.frames() == before.frames()
    expect names.clients.all(own => heap.is_alive(own) == before.is_alive(own))
    if heap.is_alive(client) { expect heap.leave(client) fails :killed }
  })
}
