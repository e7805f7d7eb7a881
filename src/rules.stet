// The words in which Heap's claims are written, and the rules that hold of any heap. None of this
// is ever run.
part of mortalheap

pub spec type Role = owner | reader | recipient

// Whether this client came from another heap.
spec fn Heap.is_foreign(self, client: Client) -> Bool { client.key != @region.key }

// Whether a living client has this part in a frame.
pub spec fn Heap.has(self, client: Client, frame: Frame, role: Role) -> Bool {
  entry = @region.entry(frame)
  @is_alive(client) and @region.has(frame) and match role {
    :owner => entry.owner == client.seat
    :reader => entry.has_reader(client.seat)
    :recipient => entry.destination == client.seat
  }
}

pub spec fn Heap.holds(self, client: Client, frame: Frame) -> Bool {
  @has(client, frame, :owner) or @has(client, frame, :reader)
}

// Whether a frame is waiting in this queue, which so owns it.
pub spec fn Heap.is_waiting(self, frame: Frame, queue: Int) -> Bool {
  @region.is_in_queue(frame, queue) and @entry(frame).owner == @region.layout.party_of(queue)
}

pub spec fn Heap.bytes_of(self, frame: Frame) -> [u8] { @region.bytes_of(frame) }

// Whether this is a frame, with its true size, queue and takes, and with just the clients that have
// a part in it. They may be dead, but each is the last to have occupied its seat.
spec fn Heap.agrees_with(self, status: Status) -> Bool {
  entry = @entry(status.frame)
  @region.has(status.frame)
    and status.size == @region.end_of(status.frame) - @region.start_of(status.frame)
    and (status.queue else nobody) == max(@region.layout.queue_number(entry.destination), nobody)
    and status.takes == (if status.queue is none { 0 } else { entry.takes })
    and every client: Client {
      is_last = not @is_foreign(client)
        and @processes.get(client.seat) is some(process)
        and process.id == client.id
      (status.owner == client) == (is_last and entry.owner == client.seat)
        and (status.recipient == client) == (is_last and entry.destination == client.seat)
        and status.readers.has(client) == (is_last and entry.has_reader(client.seat))
    }
}

// Whether a client that had this part in a frame, and is still alive, has it still. The frame has
// to be in the same place, with the same bytes.
pub spec fn Heap.keeps(self, before: Heap, client: Client, frame: Frame, role: Role) -> Bool {
  not (before.has(client, frame, role) and @is_alive(client))
    or (@has(client, frame, role) and @bytes_of(frame) == before.bytes_of(frame))
}

pub spec fn Heap.keeps_all(self, before: Heap) -> Bool {
  every client: Client, frame: Frame, role: Role { @keeps(before, client, frame, role) }
}

// Whether a frame that was in this queue is in it still, with the same bytes.
pub spec fn Heap.keeps_in_queue(self, before: Heap, frame: Frame, queue: Int) -> Bool {
  not before.region.is_in_queue(frame, queue)
    or (@region.is_in_queue(frame, queue) and @bytes_of(frame) == before.bytes_of(frame))
}

pub spec fn Heap.keeps_all_queued(self, before: Heap) -> Bool {
  every frame: Frame, queue: Int { @keeps_in_queue(before, frame, queue) }
}

// Whether this client has joined, and has since died or left.
spec fn Heap.has_ended(self, client: Client) -> Bool {
  client.id <= @joined and not @is_alive(client)
}

// Whether each client or frame that was gone still is, and each other is still here or is gone.
spec fn Heap.revives_nothing(self, before: Heap) -> Bool {
  every client: Client {
    (not before.has_ended(client) or @has_ended(client))
      and (not before.is_alive(client) or @is_alive(client) or @has_ended(client))
  }
    and every frame: Frame {
      (not before.region.has_freed(frame) or @region.has_freed(frame))
        and (not before.region.has(frame) or @region.has(frame) or @region.has_freed(frame))
    }
}

// Whether a call has ended its own client just when it should, and no other. A client that was
// already gone has changed nothing at all.
spec fn Heap.ends_only(self, before: Heap, client: Client, is_ended: Bool) -> Bool {
  (before.is_alive(client) or identical(self, before)) and every other: Client {
    @is_alive(other) == (before.is_alive(other) and not (is_ended and other == client))
  }
}

// Whether this frame's record has become `entry`, and nothing else has changed.
spec fn Heap.has_set(self, before: Heap, frame: Frame, entry: Entry) -> Bool {
  @region.has_set(before.region, frame, entry)
}

spec fn Heap.is_as(self, before: Heap) -> Bool { @region.view() == before.region.view() }

spec fn Heap.entry(self, frame: Frame) -> Entry { @region.entry(frame) }

// Whether the simulator has been asked to kill a client at some later write.
spec fn Heap.will_kill(self) -> Bool { @region.memory.stop_at() is not none }

// Says of each seat whether it has no living client.
spec fn Heap.dead_seats(self) -> [Bool] { @processes.map(process => not process.is_alive) }

// Whether sweeping these seats from here gives each frame what sweeping them from `before` would.
spec fn Heap.is_partly_swept(self, before: Heap, gone: [Bool]) -> Bool {
  @region.layout == before.region.layout
    and region.is_partly_swept(before.region.view(), @region.view(), gone)
}

// Whether these seats have let go of everything, and are vacant.
spec fn Heap.is_swept(self, before: Heap, gone: [Bool]) -> Bool {
  view = @region.view()
  every seat in 0..gone.size { not (gone[seat] and view.is_seated(seat)) }
    and every run in 0..view.layout.records_end {
      entry_at(view, run) == entry_at(before.region.view(), run).swept(gone)
    }
}

// Whether every frame's owner, readers and recipient are all alive.
pub spec fn Heap.has_only_the_living(self) -> Bool {
  every run in 0..@region.layout.records_end {
    every seat, process in @processes {
      process.is_alive or not entry_at(@region.view(), run).names(seat)
    }
  }
}

// No byte of the region is in two frames, or in both a frame and the bookkeeping.
pub proof fn frames_never_overlap(heap: Heap, frame: Frame, other: Frame) {
  require heap.region.has(frame), heap.region.has(other)

  spec (start, end) = (heap.region.start_of(frame), heap.region.end_of(frame))

  claim heap.region.memory.word_count * 4 <= start <= end <= heap.region.memory.bytes.size
  claim other == frame or end <= heap.region.start_of(other) or heap.region.end_of(other) <= start

  region.a_frame_is_in_the_pages(heap.region, frame)
  if other != frame { region.frames_are_apart(heap.region, frame, other) }
}

// A frame's owner is the queue that it waits in, or else one client, who is alive or not yet swept.
pub proof fn a_frame_has_one_owner(heap: Heap, frame: Frame) {
  require heap.region.has(frame)

  spec is_waiting = heap.is_waiting(frame, heap.region.layout.queue_number(heap.entry(frame).owner))

  claim heap.region.view().is_seated(heap.entry(frame).owner) != is_waiting
  claim every client: Client, other: Client {
    if heap.has(client, frame, :owner) and heap.has(other, frame, :owner) { client == other }
  }

  claim if heap.has_only_the_living() and not is_waiting {
    any client: Client { heap.has(client, frame, :owner) }
  }

  prove if heap.has_only_the_living() and not is_waiting {
    heap.has(heap.client_at(heap.entry(frame).owner), frame, :owner)
  }
}

// When a taker leaves or is swept, its frame goes back to the queue, and not to a reader.
pub proof fn a_taken_frame_waits_again(
  before: Heap,
  after: Heap,
  gone: [Bool],
  frame: Frame,
  queue: Int,
) {
  require after.is_swept(before, gone), after.region.is_intact_with_same_queues(before.region)
  require gone.size == before.processes.size
  require before.region.is_in_queue(frame, queue), is_in(gone, before.entry(frame).owner)

  claim after.is_waiting(frame, queue) and after.entry(frame).takes == before.entry(frame).takes

  unfold before.entry(frame).swept(gone)
}

// A sweep that's stopped has killed its client, and others may die before the next one, which so
// has more seats to sweep. It leaves each frame as if the first had never started.
pub proof fn a_later_sweep_finishes_the_job(
  before: Heap,
  stopped: Heap,
  after: Heap,
  gone: [Bool],
  later: [Bool],
) {
  require stopped.is_partly_swept(before, gone), after.is_swept(stopped, later)
  require after.region.layout == stopped.region.layout
  require every seat in 0..gone.size { not gone[seat] or is_in(later, seat) }

  claim after.is_swept(before, later)

  prove every run in 0..before.region.layout.records_end {
    entry_at(stopped.region.view(), run).swept(later)
      == entry_at(before.region.view(), run).swept(later)
  } by {
    sweeping_more(entry_at(before.region.view(), run), gone, later)
    sweeping_more(entry_at(stopped.region.view(), run), gone, later)
  }
}

// This shows that real calls meet those conditions. Nothing calls it.
internal fn sweep_twice(edit heap: Heap, first: Client, second: Client) fails Problem {
  claim if succeeds { heap.is_swept(old heap, heap.dead_seats()) }

  _ = heap.sweep(first) catch _ { Swept {} }
  spec stopped = heap
  _ = heap.sweep(second)
  proof a_later_sweep_finishes_the_job(
    old heap,
    stopped,
    heap,
    (old heap).dead_seats(),
    heap.dead_seats(),
  )
}

// `write` lends a place, so it can't have claims. These are about it and any bytes that its caller
// could store there. Nothing calls this function.
internal fn overwrite(edit heap: Heap, client: Client, frame: Frame, bytes: [u8]) fails Problem {
  proved require bytes.size == heap.bytes_of(frame).size

  claim never panics except [counter_is_full]
  claim terminates
  claim (fails :wrong_heap) == (heap.is_foreign(client) or heap.region.is_foreign(frame))
  claim if fails :wrong_heap { identical(heap, old heap) }
  claim heap.revives_nothing(old heap) and heap.region.key == old heap.region.key
  claim heap.keeps_all_queued(old heap)
  claim heap.is_as(old heap) and heap.ends_only(old heap, client, is_ended: fails :killed)
  claim heap.region.memory.has_obeyed((old heap).region.memory, was_stopped: fails :killed)
  claim if (old heap).holds(client, frame) and (old heap).entry(frame).is_only_for(client.seat) {
    succeeds or fails :killed
  }

  claim if succeeds {
    (old heap).has(client, frame, :owner)
      and heap.bytes_of(frame) == bytes
      and not heap.needs_repair()
  }

  claim every other: Client, kept: Frame, role: Role {
    heap.keeps(old heap, other, kept, role) or (succeeds and other == client and kept == frame)
  }

  proof if heap.region.has(frame) { region.a_frame_is_in_the_pages(heap.region, frame) }
  heap.write(client, frame).copy_from(bytes)
  prove heap.region.differs_only_in((old heap).region, frame)
  prove every kept: Frame {
    if (old heap).region.has(kept) and kept != frame {
      heap.bytes_of(kept) == (old heap).bytes_of(kept)
    }
  } by {
    region.other_frames_keep_their_bytes((old heap).region, heap.region, frame, kept)
  }
}

proof fn a_sweep_keeps_all(before: Heap, after: Heap, gone: [Bool]) {
  require after.processes == before.processes, gone.size == before.processes.size
  require every seat, process in before.processes { not (gone[seat] and process.is_alive) }
  require after.region.is_intact_with_same_queues(before.region)
  require region.is_partly_swept(before.region.view(), after.region.view(), gone)

  claim after.keeps_all(before)

  prove every client: Client, frame: Frame, role: Role {
    after.keeps(before, client, frame, role)
  } by {
    prove after.region.entry(frame).keeps(before.region.entry(frame), client.seat)
  }
}

proof fn a_sweep_keeps_all_queued(before: Heap, after: Heap, gone: [Bool]) {
  require gone.size == before.processes.size, after.region.is_intact_with_same_queues(before.region)
  require region.is_partly_swept(before.region.view(), after.region.view(), gone)

  claim after.keeps_all_queued(before)

  prove every frame: Frame, queue: Int { after.keeps_in_queue(before, frame, queue) } by {
    if before.region.is_in_queue(frame, queue) {
      a_queue_is_never_swept(before.entry(frame), after.entry(frame), gone)
    }
  }
}
