// A heap that's shared by simulated processes, any of which can be killed between two writes.
//
// A client's call that changes the heap begins by finishing any operation that a killed client left
// half done. A call that only looks sees the heap as that repair will leave it. A Client or a Frame
// carries the key of the heap that it came from, and is foreign to a heap with any other key.

pub module

import ./src/entry {
  Entry, a_queue_is_never_swept, entry_at, is_in, nothing_is_left_to_sweep, sweeping_more,
}
import ./src/journal { Stopped, counter_is_full, max_intent_writes }
import ./src/layout { Layout, Seat }
import ./src/problem
import ./src/region { Description, Region }
import ./src/soundness { backlog_of, has_room, is_first_waiting, is_sound }
import ./src/view { nobody }

part src/rules

pub type Frame = region.Frame
pub type Swept = region.Swept
pub type Ledger = region.Ledger
pub type Problem = problem.Problem
pub type SizeProblem = layout.SizeProblem
pub type PageSize = layout.PageSize
pub type ClientCount = layout.ClientCount
pub type QueueLimit = layout.QueueLimit

// A repair makes each write in the intent record, and one more to clear it.
pub const max_repair_writes = max_intent_writes + 1

// Names a simulated process. Its id is never used again, although its seat is.
pub type Client { key: u32, seat: Seat, pub readonly id: Int }

pub Client is Equal

// Who holds a frame. It names dead clients too, until they're swept.
pub data Status {
  frame: Frame,
  size: Size,
  owner: Client?,  // It's none while the frame waits in a queue.
  recipient: Client?,
  readers: List<Client>,
  queue: Size? = none,
  takes: Size = 0,  // Since it was last posted. It stops at 255, and is 0 outside a queue.
}

// What the simulator knows of the last process to occupy a seat. It stands for the operating
// system's process table, and so isn't in the region.
type Process { id: Int, is_alive: Bool }

// It's unique so that nobody copies it by accident, and ends up with two heaps that share nothing.
pub unique type Heap { region: Region, processes: List<Process>, joined: Int = 0 }
  // Each page is in one run, each frame has one owner, and each list has what belongs in it.
  claim is_sound(@region.view())
  claim @processes.size == @region.layout.seats
  claim every seat, process in @processes {
    if process.is_alive { @region.view().is_seated(seat) }
  }
  claim every process in @processes { process.id <= @joined }
  // The name of a dead client or a freed frame never comes to stand for another.
  claim every pub method except [write] { @revives_nothing(old self) }
  // The key never changes, so a name that the heap has given out never becomes foreign.
  claim every pub method except [write] { @region.key == old @region.key }
  // A call that's refused for a foreign name changes nothing at all.
  claim every pub method except [kill, kill_after, write] {
    if fails :wrong_heap { identical(self, old self) }
  }
  // Only `write` changes a byte of the pages. Its claims are on `overwrite`, in src/rules.stet.
  claim every pub method except [write] { @region.memory.has_same_contents((old @region).memory) }
  // A living client keeps its frames. The calls that are meant to take one away say how much they
  // take in their own claims.
  claim every pub method except [release, withdraw, accept, post, post_latest, write] {
    @keeps_all(old self)
  }
  // A posted frame stays in its queue, with the same bytes, until its taker moves or finishes it,
  // or it's dropped.
  claim every pub method except [post, post_latest, finish, write] { @keeps_all_queued(old self) }
  // Nor does any other call change its place there.
  claim every pub method except [post, post_latest, finish, write] {
    every queue in 0..@region.layout.queues {
      backlog_of(@region.view(), queue) == backlog_of((old @region).view(), queue)
    }
  }
  // A call doesn't return until any unfinished operation has been repaired.
  claim every pub method except [kill, kill_after, write] {
    if succeeds { not @needs_repair() }
  }
  // A call is stopped at the very write that `kill_after` named, and at no other.
  claim every pub method except [kill, kill_after, write] {
    @region.memory.has_obeyed((old @region).memory, was_stopped: fails :killed)
  }
  // Nobody dies unless the simulator asks, or the client leaves.
  claim every pub method except [join, leave, kill, kill_after, write] {
    if not (old self).will_kill() {
      not fails :killed and not @will_kill() and @processes == old @processes
    }
  }

// Makes a heap in a region of `size` bytes, which includes its bookkeeping. A program with several
// heaps gives each its own key, so that each can refuse the others' clients and frames. The heap
// has a queue for each limit in `queues`, numbered from 0.
pub fn Heap.new(
  size: Size,
  page_size: PageSize = 4096,
  max_clients: ClientCount = 64,
  key: u32 = 0,
  queues: [QueueLimit] = [],
) -> Heap fails SizeProblem {
  claim never panics except [counter_is_full]
  claim terminates

  // A fair size is accepted. These bounds leave some slack.
  claim if 2 * page_size + 13 * max_clients + 12 * queues.size + 4096 <= size {
    never fails :too_small
  }

  claim if size / page_size <= 1 << 20 { never fails :too_many_pages }
  claim (fails :too_many_queues) == (max_clients + queues.size > 65_535)
  claim if succeeds {
    result.region.memory.bytes.size == size
      and result.region.layout.page_size == page_size
      and result.processes.size == max_clients
      and result.region.key == key
      and result.region.layout.queue_limits == queues
  }

  // All of its pages are free, and the region has no room for another.
  claim if succeeds {
    has_room(result.region.view(), result.region.layout.pages) and result.region.layout.fills(size)
  }

  Heap {
    region: Region.new(size, Layout.new(size, page_size, max_clients, queues), key),
    processes: List.filled(max_clients, Process { id: 0, is_alive: false }),
  }
}

// Starts a new client. If no seat is vacant it sweeps first, since there may be nobody left to.
pub fn Heap.join(edit self) -> Client fails Problem {
  claim never panics except [counter_is_full]
  claim terminates
  claim never fails :wrong_heap
  claim if succeeds { @is_alive(result) and result.id > old @joined }
  claim every client: Client {
    if (old self).is_alive(client) { @is_alive(client) }
  }

  // It changes no frame, except as a sweep would.
  claim @is_partly_swept(old self, (old self).dead_seats())

  // A newcomer is never given what an earlier client left in its seat.
  claim if succeeds {
    every frame: Frame, role: Role { not @has(result, frame, role) }
  }

  claim if (old @processes).any(process => not process.is_alive) { succeeds or fails :killed }

  seat = @occupy_seat() catch Stopped(_) { fail Problem.killed }
  @joined = @joined.checked_add(1) else counter_is_full()
  @processes[seat] = Process { id: @joined, is_alive: true }
  Client { key: @region.key, seat, id: @joined }
}

fn Heap.occupy_seat(edit self) -> Seat {
  claim never panics except [counter_is_full]
  claim if succeeds {
    every run in 0..@region.layout.records_end { not entry_at(@region.view(), run).names(result) }
  }

  claim if succeeds { not @needs_repair() }
  claim if @processes.any(process => not process.is_alive) { succeeds or fails Stopped(_) }
  claim @region.memory.has_obeyed((old @region).memory, was_stopped: fails Stopped(_))

  claim @processes == old @processes and @joined == old @joined and @keeps_all(old self)
  claim @keeps_all_queued(old self)
  claim @region.is_intact_with_same_queues(old @region)
    and @is_partly_swept(old self, @dead_seats())
  claim if succeeds {
    @region.view().is_seated(result) and not @processes[result].is_alive
  }

  @region.repair()
  if @region.occupy_seat() is some(seat) { return seat }
  _ = @sweep_the_dead()
  @region.occupy_seat() else fail Problem.no_seat
}

// Ends a client in good order. It lets go of all its frames, and offers to it lapse.
pub fn Heap.leave(edit self, client: Client) fails Problem {
  spec gone_seats = range_list(0, old @processes.size).map(seat => seat == client.seat)

  claim never panics except [counter_is_full]
  claim terminates
  claim (fails :wrong_heap) == @is_foreign(client)
  claim @ends_only(old self, client, is_ended: true)
  claim @is_partly_swept(old self, gone_seats) and if succeeds { @is_swept(old self, gone_seats) }
  claim (old self).is_alive(client) == (succeeds or fails :killed)

  @repair(client)
  @kill(client)
  gone = List.filled_by(@processes.size, seat => seat == client.seat)
  _ = @sweep_seats(gone) catch Stopped(_) { fail Problem.killed }
}

// Makes a frame of `size` bytes, which the client owns. Its bytes are whatever was there before.
pub fn Heap.allocate(edit self, client: Client, size: Size) -> Frame fails Problem {
  spec before = (old self).region.view()

  claim never panics except [counter_is_full]
  claim terminates
  claim (fails :wrong_heap) == @is_foreign(client)
  claim @ends_only(old self, client, is_ended: fails :killed)
  claim @is_as(old self) or any run in 0..before.layout.records_end {
    region.has_allocated(before, @region.view(), run, client.seat, size)
  }

  claim if succeeds {
    @has(client, result, :owner)
      and region.has_allocated(before, @region.view(), @region.run_for(result), client.seat, size)
  }

  claim if (old self).is_alive(client) and has_room(before, region.pages_for(before.layout, size)) {
    succeeds or fails :killed
  }

  @repair(client)
  @region.allocate(client.seat, size) catch Stopped(_) { @die(client) }
}

// Makes the client one of a frame's readers until it releases the frame, whoever owns it meanwhile.
// Holds aren't counted, so a second one does nothing.
pub fn Heap.hold(edit self, client: Client, frame: Frame) fails Problem {
  spec entry = (old self).entry(frame)
  spec is_allowed = (old self).is_alive(client) and (old self).region.has(frame)

  claim never panics except [counter_is_full]
  claim terminates
  claim (fails :wrong_heap) == (@is_foreign(client) or @region.is_foreign(frame))
  claim @ends_only(old self, client, is_ended: fails :killed)
  claim (is_allowed and @has_set(old self, frame, entry.with_reader(client.seat, true)))
    or (fails and @is_as(old self))
  claim if is_allowed { succeeds or fails :killed }

  @region.check_key(frame)
  @repair(client)
  @region.hold(client.seat, frame) catch Stopped(_) { @die(client) }
}

// Lets go of a frame, both as its reader and as its owner. Ownership passes to the recipient of a
// pending offer, or else to a reader. With neither, the frame is freed. But a taken frame waits
// again, in its original place.
pub fn Heap.release(edit self, client: Client, frame: Frame) fails Problem {
  spec entry = (old self).entry(frame)
  spec is_allowed = (old self).holds(client, frame)

  claim never panics except [counter_is_full]
  claim terminates
  claim (fails :wrong_heap) == (@is_foreign(client) or @region.is_foreign(frame))
  claim @ends_only(old self, client, is_ended: fails :killed)
  claim (is_allowed and @has_set(old self, frame, entry.released_by(client.seat)))
    or (fails and @is_as(old self))
  claim if is_allowed { succeeds or fails :killed }

  // A taken frame goes back to its queue, and not to a reader.
  claim every queue: Int {
    if succeeds and entry.owner == client.seat and (old self).region.is_in_queue(frame, queue) {
      @is_waiting(frame, queue)
    }
  }

  // The client alone loses anything, and only its hold on this frame.
  claim every other: Client, kept: Frame, role: Role {
    @keeps(old self, other, kept, role)
      or (other == client and kept == frame and role != :recipient)
  }

  @region.check_key(frame)
  @repair(client)
  @region.release(client.seat, frame) catch Stopped(_) { @die(client) }
}

// Starts a handoff, by putting the frame in the recipient's inbox. The sender owns it until it's
// accepted, and keeps it if the recipient dies first.
pub fn Heap.offer(edit self, client: Client, frame: Frame, to: Client) fails Problem {
  spec entry = (old self).entry(frame)
  spec is_allowed = (old self).has(client, frame, :owner)
    and entry.destination == nobody
    and (old self).is_alive(to)

  claim never panics except [counter_is_full]
  claim terminates
  claim (fails :wrong_heap) == (@is_foreign(client) or @region.is_foreign(frame) or @is_foreign(to))
  claim @ends_only(old self, client, is_ended: fails :killed)
  claim (is_allowed and @has_set(old self, frame, Entry { ..entry, destination: to.seat }))
    or (fails and @is_as(old self))
  claim if is_allowed { succeeds or fails :killed }

  @region.check_key(frame)
  @check_key(to)
  @repair(client)
  if not @is_alive(to) { fail Problem.recipient_gone }
  @region.offer(client.seat, frame, to.seat) catch Stopped(_) { @die(client) }
}

// Takes over the oldest frame in the client's inbox, if there is one.
pub fn Heap.accept(edit self, client: Client) -> Frame? fails Problem {
  claim never panics except [counter_is_full]
  claim terminates
  claim (fails :wrong_heap) == @is_foreign(client)
  claim @ends_only(old self, client, is_ended: fails :killed)

  // Wherever it's stopped, a frame is still its sender's and on offer, or is the client's alone.
  claim @is_as(old self) or any run in 0..@region.layout.records_end {
    region.has_accepted((old self).region.view(), @region.view(), run, client.seat)
  }

  claim if succeeds and result is some(frame) {
    (old self).has(client, frame, :recipient) and @has_set(old self, frame, Entry {
      ..(old self).entry(frame),
      owner: client.seat,
      destination: nobody,
    })
  }

  claim if succeeds and result is none {
    @is_as(old self) and every frame: Frame { not @has(client, frame, :recipient) }
  }

  claim (old self).is_alive(client) == (succeeds or fails :killed)

  // The only way to lose a frame to another client is to have offered it. Its readers keep it.
  claim every other: Client, kept: Frame, role: Role {
    @keeps(old self, other, kept, role)
      or (role != :reader and (old self).has(client, kept, :recipient))
  }

  @repair(client)
  @region.accept(client.seat) catch Stopped(_) { @die(client) }
}

// Takes back an offer that hasn't been accepted.
pub fn Heap.withdraw(edit self, client: Client, frame: Frame) fails Problem {
  spec entry = (old self).entry(frame)
  spec is_allowed =
    (old self).has(client, frame, :owner) and 0 <= entry.destination < old @processes.size

  claim never panics except [counter_is_full]
  claim terminates
  claim (fails :wrong_heap) == (@is_foreign(client) or @region.is_foreign(frame))
  claim @ends_only(old self, client, is_ended: fails :killed)
  claim (is_allowed and @has_set(old self, frame, Entry { ..entry, destination: nobody }))
    or (fails and @is_as(old self))
  claim if is_allowed { succeeds or fails :killed }

  // All that's lost is the offer, and only the frame's owner can take it back.
  claim every other: Client, kept: Frame, role: Role {
    @keeps(old self, other, kept, role)
      or (kept == frame and role == :recipient and (old self).has(client, frame, :owner))
  }

  @region.check_key(frame)
  @repair(client)
  @region.withdraw(client.seat, frame) catch Stopped(_) { @die(client) }
}

// Puts a frame that the client owns at the back of a queue, which then owns it. A taken frame
// leaves its place in the same step.
pub fn Heap.post(edit self, client: Client, frame: Frame, queue: Int) fails Problem {
  spec is_allowed =
    (old self).has(client, frame, :owner) and (old self).region.can_queue(frame, queue)

  claim never panics except [counter_is_full]
  claim terminates
  claim (fails :wrong_heap) == (@is_foreign(client) or @region.is_foreign(frame))
  claim @ends_only(old self, client, is_ended: fails :killed)
  claim (is_allowed and @region.has_posted(old @region, frame, queue))
    or (fails and @is_as(old self))
  claim if is_allowed { succeeds or fails :killed }

  // A queued frame stays where it is, unless its taker has moved it.
  claim every kept: Frame, source: Int {
    @keeps_in_queue(old self, kept, source)
      or (kept == frame and (old self).has(client, frame, :owner) and @is_waiting(frame, queue))
  }

  claim @bytes_of(frame) == (old self).bytes_of(frame)

  // All that's lost is the client's ownership of this frame.
  claim every other: Client, kept: Frame, role: Role {
    @keeps(old self, other, kept, role) or (other == client and kept == frame and role == :owner)
  }

  @region.check_key(frame)
  @repair(client)
  @region.post(client.seat, frame, queue) catch Stopped(_) { @die(client) }
}

// Posts a frame as `post` does, but makes room in a full queue by dropping the waiting frame that
// was posted earliest, and returns that one's name. A dropped frame is freed, unless it has a
// reader to inherit it.
pub fn Heap.post_latest(edit self, client: Client, frame: Frame, queue: Int) -> Frame?
    fails Problem {
  spec before = old @region
  spec is_owner = (old self).has(client, frame, :owner)
  spec fits = is_owner and before.can_queue(frame, queue)
  spec drops = is_owner and before.can_drop_for(frame, queue)

  claim never panics except [counter_is_full]
  claim terminates
  claim (fails :wrong_heap) == (@is_foreign(client) or @region.is_foreign(frame))
  claim @ends_only(old self, client, is_ended: fails :killed)

  // Wherever it's stopped, it has just posted, done nothing, or both posted and dropped.
  claim (fits and @region.has_posted(before, frame, queue))
    or (fails and @is_as(old self))
    or (drops and any run in 0..before.layout.records_end {
      @region.has_dropped(before, frame, queue, run)
        or @region.has_yet_to_free(before, frame, queue, run, client.seat)
    })

  claim if fits or drops { succeeds or fails :killed }
  claim if succeeds { (result is none) == fits }

  // It names the frame that it dropped, which is gone unless it has a reader.
  claim if succeeds and result is some(dropped) {
    (old self).is_waiting(dropped, queue)
      and @region.has_dropped(before, frame, queue, before.run_for(dropped))
      and @region.has(dropped) == before.entry(dropped).readers.has(true)
  }

  // Nothing leaves a queue unless the new frame is posted. Apart from that frame, only a full
  // queue's earliest waiting one can.
  claim every kept: Frame, source: Int {
    is_dropped = source == queue
      and before.is_full_for(frame, queue)
      and is_first_waiting(before.view(), queue, before.run_for(kept))
    @keeps_in_queue(old self, kept, source)
      or (is_owner and @is_waiting(frame, queue) and (kept == frame or is_dropped))
  }

  claim @bytes_of(frame) == (old self).bytes_of(frame)

  // All that a client loses is its ownership of this frame. A dropped frame's readers keep it.
  claim every other: Client, kept: Frame, role: Role {
    @keeps(old self, other, kept, role) or (other == client and kept == frame and role == :owner)
  }

  @region.check_key(frame)
  @repair(client)
  @region.post_latest(client.seat, frame, queue) catch Stopped(_) { @die(client) }
}

// Takes the waiting frame that was posted earliest, if there is one. It stays in the queue until
// it's finished, and waits again if the client lets go of it first.
pub fn Heap.take(edit self, client: Client, queue: Int) -> Frame? fails Problem {
  spec before = (old self).region.view()
  spec is_allowed = (old self).is_alive(client) and 0 <= queue < before.layout.queues

  claim never panics except [counter_is_full]
  claim terminates
  claim (fails :wrong_heap) == @is_foreign(client)
  claim @ends_only(old self, client, is_ended: fails :killed)
  claim @is_as(old self) or any run in 0..before.layout.records_end {
    region.has_delivered(before, @region.view(), run, queue, client.seat)
  }

  claim if succeeds and result is some(frame) {
    (old self).is_waiting(frame, queue)
      and @has(client, frame, :owner)
      and region.has_delivered(before, @region.view(), @region.run_for(frame), queue, client.seat)
  }

  claim if succeeds and result is none {
    @is_as(old self) and every frame: Frame { not @is_waiting(frame, queue) }
  }

  claim if is_allowed { succeeds or fails :killed } else { fails }

  @repair(client)
  @region.take(client.seat, queue) catch Stopped(_) { @die(client) }
}

// Removes a frame that the client has taken from its queue. The client still owns it.
pub fn Heap.finish(edit self, client: Client, frame: Frame) fails Problem {
  spec entry = (old self).entry(frame)
  spec is_allowed =
    (old self).has(client, frame, :owner) and (old @region).layout.is_queue(entry.destination)

  claim never panics except [counter_is_full]
  claim terminates
  claim (fails :wrong_heap) == (@is_foreign(client) or @region.is_foreign(frame))
  claim @ends_only(old self, client, is_ended: fails :killed)
  claim (is_allowed and @region.has_finished(old @region, frame)) or (fails and @is_as(old self))
  claim if is_allowed { succeeds or fails :killed }

  // Only its taker can remove a frame from a queue.
  claim every kept: Frame, queue: Int {
    @keeps_in_queue(old self, kept, queue)
      or (kept == frame and (old self).has(client, frame, :owner))
  }

  @region.check_key(frame)
  @repair(client)
  @region.finish(client.seat, frame) catch Stopped(_) { @die(client) }
}

// Lends a frame's bytes to its owner or one of its readers.
pub fn Heap.read(self, client: Client, frame: Frame) -> [u8] fails Problem {
  claim never panics
  claim terminates
  claim (fails :wrong_heap) == (@is_foreign(client) or @region.is_foreign(frame))
  claim succeeds == @holds(client, frame)
  claim if succeeds { result == @bytes_of(frame) }

  @region.check_key(frame)
  @check_caller(client)
  proof if @region.has(frame) { region.a_frame_is_in_the_pages(@region, frame) }
  @region.contents(frame, @region.readable_size(client.seat, frame))
}

// Lends a frame's bytes to its owner, to change in place. It's refused while the frame is on offer,
// is in a queue or has another reader, so that a frame never changes under anyone.
pub fn Heap.write(edit self, client: Client, frame: Frame) -> edit [u8] fails Problem {
  @region.check_key(frame)
  @repair(client)
  size = @region.writable_size(client.seat, frame)
  @region.contents(frame, size)
}

// Finishes the operation that a killed client left half done, if there is one, in at most
// max_repair_writes writes. The client's other calls do this for themselves.
pub fn Heap.repair(edit self, client: Client) fails Problem {
  claim never panics except [counter_is_full]
  claim terminates
  claim (fails :wrong_heap) == @is_foreign(client)
  claim @ends_only(old self, client, is_ended: fails :killed)
  claim @writes() - (old self).writes() <= 17
  claim @region.view() == (old self).region.view()
    and @region.is_intact_with_same_queues(old @region)
  claim if succeeds {
    @is_alive(client) and not @needs_repair() and @processes == old @processes
  }

  claim (old self).is_alive(client) == (succeeds or fails :killed)

  @check_caller(client)
  @region.repair() catch Stopped(_) { @die(client) }
}

// Lets go of everything that dead clients hold, as if they had left, and vacates their seats. That
// frees the frames that no living client holds or has been offered, unless they're in a queue.
pub fn Heap.sweep(edit self, client: Client) -> Swept fails Problem {
  spec dead = (old self).dead_seats()

  claim never panics except [counter_is_full]
  claim terminates
  claim (fails :wrong_heap) == @is_foreign(client)
  claim @ends_only(old self, client, is_ended: fails :killed)
  claim @is_partly_swept(old self, dead) and if succeeds { @is_swept(old self, dead) }
  claim if succeeds { @has_only_the_living() }
  claim (old self).is_alive(client) == (succeeds or fails :killed)

  @repair(client)
  @sweep_the_dead() catch Stopped(_) { @die(client) }
}

inline fn Heap.sweep_the_dead(edit self) -> Swept {
  @sweep_seats(@processes.map(process => not process.is_alive))
}

fn Heap.sweep_seats(edit self, gone: [Bool]) -> Swept {
  proved require not @needs_repair(), gone.size == @processes.size
  proved require every seat, process in @processes { not (gone[seat] and process.is_alive) }

  claim never panics except [counter_is_full]
  claim @processes == old @processes and @joined == old @joined and @keeps_all(old self)
  claim @region.is_intact_with_same_queues(old @region) and @keeps_all_queued(old self)
  claim @is_partly_swept(old self, gone)
  claim if succeeds { @is_swept(old self, gone) and not @needs_repair() }
  claim @region.memory.has_obeyed((old @region).memory, was_stopped: fails)

  swept = @region.sweep(gone) catch stopped {
    proof a_sweep_keeps_all(old self, self, gone)
    proof a_sweep_keeps_all_queued(old self, self, gone)
    fail stopped
  }

  proof a_sweep_keeps_all(old self, self, gone)
  proof a_sweep_keeps_all_queued(old self, self, gone)
  prove every run in 0..@region.layout.records_end {
    entry_at(@region.view(), run) == entry_at((old self).region.view(), run).swept(gone)
  } by {
    nothing_is_left_to_sweep(entry_at(@region.view(), run), gone)
  }

  swept
}

// A call checks the keys of its other names before this, so that a foreign name is always the first
// thing to be refused.
fn Heap.check_caller(self, client: Client) {
  @check_key(client)
  if not @is_alive(client) { fail Problem.client_gone }
}

fn Heap.check_key(self, client: Client) {
  if client.key != @region.key { fail Problem.wrong_heap }
}

fn Heap.die(edit self, client: Client) -> never {
  @kill(client)
  fail Problem.killed
}

// No client makes the calls from here on, and they write nothing to the region.

pub fn Heap.status(self, frame: Frame) -> Status fails Problem {
  claim never panics
  claim terminates
  claim (fails :wrong_heap) == @region.is_foreign(frame)
  claim succeeds == @region.has(frame)
  claim if succeeds { result.frame == frame and @agrees_with(result) }

  @status_of(@region.describe(frame))
}

pub fn Heap.frames(self) -> List<Status> {
  claim never panics
  claim terminates
  claim every status in result { @agrees_with(status) }

  // Each frame is listed once, in the order of their pages.
  claim region.are_all_frames(@region, result.map(status => status.frame))

  @region.describe_all().map(description => @status_of(description))
}

fn Heap.status_of(self, description: Description) -> Status {
  proved require @region.agrees_with(description)

  claim never panics
  claim result.frame == description.frame and @agrees_with(result)

  Status {
    frame: description.frame,
    size: description.size,
    owner: description.owner.map(seat => @client_at(seat)),
    recipient: description.recipient.map(seat => @client_at(seat)),
    readers: description.readers.map(seat => @client_at(seat)),
    queue: description.queue,
    takes: description.takes,
  }
}

fn Heap.client_at(self, seat: Seat) -> Client {
  Client { key: @region.key, seat, id: @processes[seat].id }
}

// Lists a queue's frames, both waiting and taken, in the order that they were posted.
pub fn Heap.backlog(self, queue: Int) -> List<Frame> fails Problem {
  claim never panics
  claim terminates
  claim succeeds == (0 <= queue < @region.layout.queues)
  claim if succeeds { @region.has_backlog(queue, result) }

  // No queue ever exceeds its limit.
  claim if succeeds { result.size <= @region.layout.queue_limits[queue] }

  @region.backlog(queue)
}

// Checks all of the bookkeeping, and says where every byte of the region is.
pub fn Heap.audit(self) -> Ledger {
  claim never panics
  claim terminates
  claim result.total() == @region.memory.bytes.size
  claim if @has_only_the_living() { result.abandoned == 0 }

  @region.audit(@processes.map(process => process.is_alive))
}

// Kills a client between two of its calls. It does nothing to one that's foreign or already gone.
pub fn Heap.kill(edit self, client: Client) {
  claim @ends_only(old self, client, is_ended: true) and identical(@region, old @region)

  if @is_alive(client) { @processes[client.seat].is_alive = false }
}

// Lets this many more bookkeeping writes through, over any number of calls, and then kills the
// client that tries the next one. It replaces any earlier request, and none just cancels that.
pub fn Heap.kill_after(edit self, writes: Size?) {
  claim @region.memory.stop_at() == writes.map(more => (old self).writes() + more)
  claim @writes() == (old self).writes() and @processes == old @processes and @is_as(old self)

  @region.stop_after(writes)
}

pub fn Heap.is_alive(self, client: Client) -> Bool {
  // The other claims rest on this one, wherever they say that a client is or isn't alive.
  claim if @is_foreign(client) { not result }

  client.key == @region.key
    and @processes.get(client.seat) is some(process)
    and process.id == client.id
    and process.is_alive
}

// Whether a killed client has left an operation for the next one to finish.
pub fn Heap.needs_repair(self) -> Bool { @region.memory.needs_repair() }

// The number of bookkeeping writes so far.
pub fn Heap.writes(self) -> Int { @region.memory.writes() }

// Copies the heap and its processes, so that several futures can be tried from one state.
pub fn Heap.snapshot(self) -> Heap {
  claim identical(result, self)

  Heap { region: @region, processes: @processes, joined: @joined }
}
