// Compares the heap with a plain list of frames, which has no pages, links or intent record.
import mortalheap { Client, Frame, Heap, Problem, Swept }
import random
import ./history {
  Answer, Call, Names, active_seats, crowded_heap, page_size, perform, queue_limits, region_size,
}

data Entry {
  size: Size,
  byte: u8? = none,  // What it was last filled with.
  owner: Client?,
  recipient: Client? = none,
  readers: Set<Client> = Set(),
  takes: Size = 0,
}

data Model {
  capacity: Size,             // The free bytes of an empty heap.
  queues: List<List<Frame>>,  // In each, the frame that was posted earliest is first.
  entries: Map<Frame, Entry> = Map(),
  offers: List<Frame> = [],  // The oldest is first.
  living: Set<Client> = Set(),
  unswept: Set<Client> = Set(),
  seats: Map<Client, Size> = Map(),  // Of the clients that are living or unswept.
}

fn Model.join(edit self, client: Client) {
  var seat = 0
  while @seats.values().has(seat) { seat += 1 }
  @seats[client] = seat
  @living.add(client)
}

// The rules leave it to the heap whether a new frame fits and what it's named, so the model takes
// those from the heap's answer.
fn Model.perform(edit self, client: Client, call: Call, actual: Answer) -> Answer {
  if not @living.has(client) { return :refused(:client_gone) }
  if @refusal(client, call) is some(problem) { return :refused(problem) }
  match call {
    :allocate(size) => {
      :got(frame) = actual else return :refused(:no_room)
      @entries[frame] = Entry { size, owner: client }
      return :got(frame)
    }
    :fill(frame, byte) => @entries[frame].byte = byte
    :hold(frame) => _ = @entries[frame].readers.add(client)
    :release(frame) => @let_go(frame, Set.of([client]))
    :offer(frame, to) => {
      @entries[frame].recipient = to
      @offers.push(frame)
    }
    :accept => if @offers.filter(each => @entries[each].recipient == client).first()
        is some(frame) {
      @end_offer(frame)
      @entries[frame].owner = client
      return :got(frame)
    }
    :withdraw(frame) => @end_offer(frame)
    :post(frame, queue) => @post(frame, queue)
    :post_latest(frame, queue) => {
      @post(frame, queue)
      if @queues[queue].size > queue_limits[queue] { return :got(@drop_earliest(queue)) }
    }
    :take_from(queue) => if @waiting(queue).first() is some(frame) {
      @entries[frame].owner = client
      @entries[frame].takes += 1
      return :got(frame)
    }
    :finish(frame) => @dequeue(frame)
    :sweep => return :swept(@sweep())
    :leave => {
      @living.swap_remove(client)
      @forget(Set.of([client]))
    }
  }

  :done
}

fn Model.refusal(self, client: Client, call: Call) -> Problem? {
  if call is :offer(_, to) and not @living.has(to) { return :recipient_gone }
  if call is :post(_, queue) | :take_from(queue) and queue >= @queues.size { return :no_queue }
  frame = match call {
    :fill(named, _) | :hold(named) | :release(named) | :offer(named, _) | :withdraw(named) => named
    :post(named, _) | :finish(named) => named
    :post_latest(named, queue) => {
      problem = @refusal(client, :post(named, queue))
      return if problem == :queue_full and not @waiting(queue).is_empty() { none } else { problem }
    }
    :allocate(_) | :accept | :take_from(_) | :sweep | :leave => return none
  }

  entry = @entries.get(frame) else return :frame_gone
  match call {
    :hold(_) => none
    :release(_) => if entry.is_held_by(client) { none } else { :not_held }
    _ if entry.owner != client => :not_owner
    :withdraw(_) => if entry.recipient is none { :not_on_offer } else { none }
    :finish(_) => if @queue_of(frame) is none { :not_in_queue } else { none }
    _ if entry.recipient is not none => :on_offer
    :post(_, queue) => {
      is_full = @queues[queue].size == queue_limits[queue]
      if is_full and not @queues[queue].has(frame) { :queue_full } else { none }
    }
    _ if @queue_of(frame) is not none => :in_queue
    :fill(_, _) if entry.readers.any(reader => reader != client) => :being_read
    else => none
  }
}

fn Entry.is_held_by(self, client: Client) -> Bool { @owner == client or @readers.has(client) }

fn Model.queue_of(self, frame: Frame) -> Size? { @queues.find_where(frames => frames.has(frame)) }

fn Model.waiting(self, queue: Size) -> List<Frame> {
  @queues[queue].filter(frame => @entries[frame].owner is none)
}

fn Model.post(edit self, frame: Frame, queue: Size) {
  @dequeue(frame)
  @queues[queue].push(frame)
  @entries[frame].owner = none
}

fn Model.drop_earliest(edit self, queue: Size) -> Frame {
  frame = @waiting(queue)[0]
  @dequeue(frame)
  if @entries[frame].readers.keys().min_by(reader => @seats[reader]) is some(heir) {
    @entries[frame].owner = heir
  } else {
    _ = @entries.swap_remove(frame)
  }

  frame
}

fn Model.dequeue(edit self, frame: Frame) {
  for edit frames in @queues { frames.retain(queued => queued != frame) }
  @entries[frame].takes = 0
}

fn Model.end_offer(edit self, frame: Frame) {
  @entries[frame].recipient = none
  @offers.retain(offered => offered != frame)
}

fn Model.let_go(edit self, frame: Frame, clients: Set<Client>) {
  is_queued = @queue_of(frame) is not none
  edit entry = @entries[frame]
  entry.readers = entry.readers.difference(clients)
  if not clients.any(client => entry.owner == client) { return }
  if is_queued {
    entry.owner = none
  } else if entry.recipient is some(recipient) {
    entry.owner = recipient
  } else if entry.readers.keys().min_by(reader => @seats[reader]) is some(heir) {
    entry.owner = heir
  } else {
    _ = @entries.swap_remove(frame)
  }
}

fn Model.forget(edit self, clients: Set<Client>) {
  for frame in @entries.keys() {
    if @entries[frame].recipient is some(recipient) and clients.has(recipient) { @end_offer(frame) }
    @let_go(frame, clients)
  }

  @seats.retain((client, _) => not clients.has(client))
}

fn Model.sweep(edit self) -> Swept {
  (before, dead) = (@entries, replace(edit @unswept, Set()))
  @forget(dead)
  freed = before.keys().filter(frame => not @entries.has(frame))
  returned =
    @entries.count((frame, entry) => entry.owner is none and before[frame].owner is not none)
  Swept {
    clients: dead.size,
    frames: freed.size,
    bytes: freed.sum(frame => before[frame].size),
    returned,
  }
}

fn Model.expect_same(self, heap: Heap) {
  expect heap.frames().size == @entries.size
  for queue, frames in @queues { expect heap.backlog(queue) == frames }
  var queued = 0, held = 0, abandoned = 0, pages = 0
  for frame, entry in @entries {
    status = heap.status(frame)
    expect (status.size, status.owner, status.recipient)
      == (entry.size, entry.owner, entry.recipient)
    expect Set.of(status.readers) == entry.readers
    expect (status.queue, status.takes) == (@queue_of(frame), min(entry.takes, 255))
    for client in @living {
      if not entry.is_held_by(client) {
        expect heap.read(client, frame) fails :not_held
      } else if entry.byte is some(byte) {
        expect heap.read(client, frame) == List.filled(entry.size, byte)
      }
    }

    is_wanted = @living.any(client => entry.is_held_by(client) or entry.recipient == client)
    if @queue_of(frame) is not none {
      queued += entry.size
    } else if is_wanted {
      held += entry.size
    } else {
      abandoned += entry.size
    }

    pages += max(entry.size.ceil_div(page_size), 1)
  }

  ledger = heap.audit()
  expect (ledger.held, ledger.abandoned, ledger.total()) == (held, abandoned, region_size)
  expect ledger.queued == queued
  expect ledger.free == @capacity - pages * page_size
}

test "the heap agrees with a plain list of frames" (seed: u32, key: u32) {
  has_queues = each(false, true)
  var rng = random.new(seed), heap = crowded_heap(key, has_queues), names = Names {}
  var model = Model { capacity: heap.audit().free, queues: if has_queues { [[], []] } else { [] } }
  for _ in 0..150 {
    if model.living.size < 2 or rng.chance(0.1) {
      if model.living.size == active_seats {
        expect heap.join() fails :no_seat
        continue
      }

      newcomer = heap.join()
      if model.living.size + model.unswept.size == active_seats { _ = model.sweep() }
      expect not names.clients.has(newcomer)
      names.clients.push(newcomer)
      model.join(newcomer)
    } else if rng.chance(0.05) {
      victim = names.pick_client(edit rng, heap)
      heap.kill(victim)
      if model.living.swap_remove(victim) { model.unswept.add(victim) }
    } else {
      (client, call) = names.pick_call(edit rng, heap, has_queues)
      answer = perform(edit heap, client, call)
      expect answer == model.perform(client, call, answer)
      if call is :allocate(_) and answer is :got(frame) {
        expect not names.frames.has(frame)
        names.frames.push(frame)
        byte = u8.wrap(names.frames.size)
        heap.write(client, frame).fill(byte)
        model.entries[frame].byte = byte
      }
    }

    model.expect_same(heap)
  }
}
