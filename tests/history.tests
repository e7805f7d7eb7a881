// Random histories of calls, for the tests in this folder.
import mortalheap { Client, Frame, Heap, Problem, QueueLimit, Swept }
import random { Rng }

pub const page_size = 16
pub const region_size = 4400
pub const active_seats = 5
const idle_seats = 30
pub const queue_limits: List<QueueLimit> = [4, 1]

pub type Call =
  | allocate(Size)
  | fill(Frame, u8)
  | hold(Frame)
  | release(Frame)
  | offer(Frame, Client)
  | accept
  | withdraw(Frame)
  | post(Frame, Size)
  | post_latest(Frame, Size)
  | take_from(Size)
  | finish(Frame)
  | sweep
  | leave

pub type Answer = done | got(Frame) | swept(Swept) | refused(Problem)

// A heap of about 60 pages. Its first seats go to clients that do nothing, so that the active
// ones have their reader bits in two different words.
pub fn crowded_heap(key: u32, has_queues: Bool) -> Heap {
  queues = if has_queues { queue_limits } else { [] }
  var heap = Heap.new(region_size, page_size, idle_seats + active_seats, key, queues)
  for _ in 0..idle_seats { _ = heap.join() }
  heap
}

pub fn perform(edit heap: Heap, client: Client, call: Call) -> Answer {
  {
    match call {
      :allocate(size) => return :got(heap.allocate(client, size))
      :fill(frame, byte) => heap.write(client, frame).fill(byte)
      :hold(frame) => heap.hold(client, frame)
      :release(frame) => heap.release(client, frame)
      :offer(frame, to) => heap.offer(client, frame, to)
      :accept => if heap.accept(client) is some(frame) { return :got(frame) }
      :withdraw(frame) => heap.withdraw(client, frame)
      :post(frame, queue) => heap.post(client, frame, queue)
      :post_latest(frame, queue) => if heap.post_latest(client, frame, queue) is some(dropped) {
        return :got(dropped)
      }
      :take_from(queue) => if heap.take(client, queue) is some(frame) { return :got(frame) }
      :finish(frame) => heap.finish(client, frame)
      :sweep => return :swept(heap.sweep(client))
      :leave => heap.leave(client)
    }
  } catch problem {
    return :refused(problem)
  }

  :done
}

// Every client and frame that a history has seen, including those that are gone.
pub data Names { clients: List<Client> = [], frames: List<Frame> = [] }

// Usually picks a living client, if there is one.
pub fn Names.pick_client(self, edit rng: Rng, heap: Heap) -> Client {
  living = @clients.filter(client => heap.is_alive(client))
  usual = if rng.chance(0.95) { rng.choice(living) } else { none }
  (usual else rng.choice(@clients)) else panic("a history starts with a join")
}

// Usually picks a frame that exists, and often has its owner make the call.
pub fn Names.pick_call(self, edit rng: Rng, heap: Heap, has_queues: Bool) -> (Client, Call) {
  var client = @pick_client(edit rng, heap)
  allocation = Call.allocate(rng.below(page_size << rng.below(6)))
  var frame = rng.choice(@frames) else return (client, allocation)
  if rng.chance(0.9) and rng.choice(heap.frames()) is some(status) {
    frame = status.frame
    if rng.chance(0.6) and status.owner is some(owner) and heap.is_alive(owner) { client = owner }
  }

  // Most other posts are refused, so without these a queue would seldom be full.
  if has_queues and rng.chance(0.2) {
    (owner, owned) = rng.choice(owned_by_the_living(heap)) else return (client, allocation)
    return (owner, :post_latest(owned, rng.below(queue_limits.size)))
  }

  if has_queues and rng.chance(0.45) { return (client, pick_queue_call(edit rng, frame)) }
  call: Call = match rng.below(40) {
    0..=10 => allocation
    11..=12 => :fill(frame, u8(rng.below(256)))
    13..=18 => :hold(frame)
    19..=25 => :release(frame)
    26..=31 => :offer(frame, @pick_client(edit rng, heap))
    32..=34 => :accept
    35..=36 => :withdraw(frame)
    37..=38 => :sweep
    else => :leave
  }

  (client, call)
}

fn owned_by_the_living(heap: Heap) -> List<(Client, Frame)> {
  heap.frames().filter_map(status => {
    owner = try status.owner
    if heap.is_alive(owner) { (owner, status.frame) } else { none }
  })
}

// Usually picks the longer queue, and now and then one that doesn't exist.
fn pick_queue_call(edit rng: Rng, frame: Frame) -> Call {
  queue = if rng.chance(0.5) { 0 } else { rng.below(queue_limits.size + 1) }
  match rng.below(9) {
    0..=3 => :post(frame, queue)
    4..=6 => :take_from(queue)
    7 => :post_latest(frame, queue)
    else => :finish(frame)
  }
}

// Plays a random history, in which clients often die halfway through a call. It calls `visit` with
// each state and the call that's about to be made there.
pub fn play(
  seed: u32,
  key: u32,
  has_queues: Bool,
  calls: Size,
  visit: fn(Heap, Client, Call, Names) fails Problem,
) {
  var rng = random.new(seed), heap = crowded_heap(key, has_queues), names = Names {}
  for _ in 0..calls {
    // Joining repairs, so it's put off to let the other calls meet an unfinished operation.
    living = names.clients.count(client => heap.is_alive(client))
    if living < 2 or (living < 4 and not heap.needs_repair()) { names.clients.push(heap.join()) }

    (client, call) = names.pick_call(edit rng, heap, has_queues)
    visit(heap, client, call, names)
    if rng.chance(0.2) { heap.kill_after(rng.below(24)) }
    answer = perform(edit heap, client, call)
    heap.kill_after(none)
    if call is :allocate(_) and answer is :got(frame) {
      names.frames.push(frame)
      heap.write(client, frame).fill(u8.wrap(names.frames.size))
    }
  }
}
