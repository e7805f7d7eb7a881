// Queues, which keep a frame until some client has finished with it, or it's dropped for a newer
// one.
//
// A queue is a party that never dies, and its list is that party's inbox. It's the destination of
// each of its frames, and the owner of those that are waiting. Taking a frame changes only its
// owner, so it keeps its place in the list, and the queue inherits it when its taker lets go.
//
// The steps that `post` and `post_latest` share are inline, so that sharing them costs no time.
part of region

const max_takes = 255

pub spec fn Region.is_in_queue(self, frame: Frame, queue: Int) -> Bool {
  @has(frame) and @view().is_in_queue(@run_for(frame), queue)
}

fn Region.check_queue(self, queue: Int) fails Problem {
  if not (0 <= queue < @layout.queues) { fail Problem.no_queue }
}

fn Region.queue_of(self, run: Address) -> Size? {
  proved require @layout.is_record(run)

  claim never panics
  claim (result else nobody) == max(@layout.queue_number(@view().destination[run]), nobody)

  @layout.as_queue(try @destination(run))
}

fn Region.queue_length(self, queue: Size) -> Size {
  proved require queue < @layout.queues

  claim never panics
  claim result == @view().queue_length[queue] and result < 1 << 32

  proof views.reading_a_queue_length(@layout, @memory.settled_words(), queue)

  Int(@memory.word(@layout.length_word(queue)))
}

fn Region.planned_queue_length(self, intent: Intent, queue: Size) -> Size {
  proved require queue < @layout.queues

  claim never panics
  claim result == @planned(intent).queue_length[queue] and result < 1 << 32

  proof views.reading_a_queue_length(@layout, @planned_words(intent), queue)

  Int(@memory.planned_word(intent, @layout.length_word(queue)))
}

fn Region.set_queue_length(self, edit intent: Intent, queue: Size, length: Size) {
  proved require @has_room_in(intent, 1), queue < @layout.queues, length < 1 << 32

  claim never panics
  claim intent.size == old intent.size + 1
  claim @planned(intent) == @planned(old intent).with_queue_length(queue, length)

  intent.set(@layout.length_word(queue), u32(length))
  proof views.writing_a_queue_length(@layout, @planned_words(old intent), queue, u32(length))
}

// A post resets this count, and it means nothing outside a queue.
fn Region.takes(self, run: Address) -> Size {
  proved require @layout.is_record(run), @layout.queues > 0

  claim never panics
  claim result == @view().takes[run]

  proof views.reading_a_record(@layout, @memory.settled_words(), run)

  Int(@memory.word(@layout.takes_word(run)))
}

fn Region.set_takes(self, edit intent: Intent, run: Address, takes: Size) {
  proved require @has_room_in(intent, 1), @layout.is_record(run), @layout.queues > 0
  proved require takes <= max_takes

  claim never panics
  claim intent.size == old intent.size + 1
  claim @planned(intent) == @planned(old intent).with_takes(run, takes)

  intent.set(@layout.takes_word(run), u32(takes))
  proof views.writing_takes(@layout, @planned_words(old intent), run, u32(takes))
}

// Whether the queue exists, and the frame isn't on offer.
spec fn Region.is_postable(self, frame: Frame, queue: Int) -> Bool {
  0 <= queue < @layout.queues and not (0 <= @entry(frame).destination < @layout.seats)
}

pub spec fn Region.can_queue(self, frame: Frame, queue: Int) -> Bool {
  @is_postable(frame, queue) and @view().has_place_for(@run_for(frame), queue)
}

// Whether the queue's limit is all that keeps the frame out of it.
pub spec fn Region.is_full_for(self, frame: Frame, queue: Int) -> Bool {
  @is_postable(frame, queue) and not @can_queue(frame, queue)
}

// Whether a frame now waits at the back of this queue, and nothing else has changed.
pub spec fn Region.has_posted(self, before: Region, frame: Frame, queue: Int) -> Bool {
  @has_set(before, frame, before.entry(frame).posted_to(before.layout.party_of(queue)))
    and has_moved(before.view(), @view(), before.run_for(frame), queue)
}

pub fn Region.post(edit self, seat: Seat, frame: Frame, queue: Int) {
  spec before = (old self).view()
  spec entry = (old self).entry(frame)
  spec is_allowed =
    (old self).has(frame) and entry.owner == seat and (old self).can_queue(frame, queue)

  proved require @is_ready(), before.is_seated(seat)

  claim never panics except [counter_is_full]
  claim @is_intact(old self) and (fails Problem(_)) == not is_allowed
  claim (is_allowed and @has_posted(old self, frame, queue)) or (fails and @view() == before)
  claim (fails Problem.queue_full)
    == ((old self).has(frame) and entry.owner == seat and (old self).is_full_for(frame, queue))
  claim if fails Problem(_) { identical(self, old self) }

  run = @postable_run(seat, frame, queue)
  if not @fits_in_queue(run, queue) { fail Problem.queue_full }
  @post_run(seat, run, queue)
}

// Makes each of a post's refusals, except the one for a full queue.
inline fn Region.postable_run(self, seat: Seat, frame: Frame, queue: Int) -> Address {
  proved require is_sound(@view())

  claim never panics
  claim never fails Problem.queue_full
  claim succeeds == (@has(frame) and @entry(frame).owner == seat and @is_postable(frame, queue))
  claim if succeeds { result == @run_for(frame) and @layout.is_record(result) }

  @check_queue(queue)
  run = @owned_run(seat, frame)
  if @recipient(run) is not none { fail Problem.on_offer }
  run
}

inline fn Region.fits_in_queue(self, run: Address, queue: Size) -> Bool {
  proved require @layout.is_record(run), queue < @layout.queues

  @queue_length(queue) < @layout.queue_limits[queue] or @queue_of(run) == queue
}

// Whether this seat owns the frame, and hasn't offered it.
spec fn owns_unoffered(view: View, seat: Int, run: Int) -> Bool {
  entry = entry_at(view, run)
  view.is_seated(seat) and entry.owner == seat and not (0 <= entry.destination < view.layout.seats)
}

inline fn Region.post_run(edit self, seat: Seat, run: Address, queue: Size) {
  spec before = (old self).view()
  spec posted = entry_at(before, run).posted_to(before.layout.party_of(queue))

  proved require @is_ready(), owns_unoffered(before, seat, run), before.has_place_for(run, queue)

  claim never panics except [counter_is_full]
  claim @is_intact(old self)
  claim (has_changed(before, @view(), run, posted) and has_moved(before, @view(), run, queue))
    or (fails and @view() == before)

  var intent = @memory.new_intent()
  @move_to_back(edit intent, seat, run, queue)
  @memory.commit(intent)
}

// Whether a full queue has a waiting frame, which can be dropped for this one.
pub spec fn Region.can_drop_for(self, frame: Frame, queue: Int) -> Bool {
  @is_full_for(frame, queue) and @view().owner.has(@layout.party_of(queue))
}

// Whether a frame now waits at the back of this queue, the first that was waiting there has left it
// and become `left`, and nothing else has changed.
pub spec fn has_posted_and_dropped(
  before: View,
  after: View,
  run: Int,
  queue: Int,
  dropped: Int,
  left: Entry,
) -> Bool {
  party = before.layout.party_of(queue)
  before.is_in_queue(dropped, queue)
    and entry_at(before, dropped).owner == party
    and is_first_waiting(before, queue, dropped)
    and has_moved_and_dropped(before, after, run, queue, dropped)
    and after.layout == before.layout
    and after.is_occupied == before.is_occupied
    and entry_at(after, run) == entry_at(before, run).posted_to(party)
    and entry_at(after, dropped) == left
    and every other in 0..before.layout.records_end {
      other == run or other == dropped or entry_at(after, other) == entry_at(before, other)
    }
}

// Whether a frame has been posted, and the one dropped for it is freed or has gone to a reader.
pub spec fn Region.has_dropped(
  self,
  before: Region,
  frame: Frame,
  queue: Int,
  dropped: Int,
) -> Bool {
  left = entry_at(before.view(), dropped).dropped()
  has_posted_and_dropped(before.view(), @view(), before.run_for(frame), queue, dropped, left)
}

// The same, except that the dropped frame is still to be freed, and this seat alone holds it.
pub spec fn Region.has_yet_to_free(
  self,
  before: Region,
  frame: Frame,
  queue: Int,
  dropped: Int,
  seat: Int,
) -> Bool {
  left = entry_at(before.view(), dropped).left_with(seat)
  not left.readers.has(true)
    and has_posted_and_dropped(before.view(), @view(), before.run_for(frame), queue, dropped, left)
}

pub fn Region.post_latest(edit self, seat: Seat, frame: Frame, queue: Int) -> Frame? {
  spec before = (old self).view()
  spec is_owner = (old self).has(frame) and (old self).entry(frame).owner == seat
  spec fits = is_owner and (old self).can_queue(frame, queue)
  spec drops = is_owner and (old self).can_drop_for(frame, queue)

  proved require @is_ready(), before.is_seated(seat)

  claim never panics except [counter_is_full]
  claim @is_intact(old self) and (fails Problem(_)) == not (fits or drops)
  claim (fits and @has_posted(old self, frame, queue))
    or (fails and @view() == before)
    or (drops and any run in 0..@layout.records_end {
      @has_dropped(old self, frame, queue, run)
        or @has_yet_to_free(old self, frame, queue, run, seat)
    })

  claim if succeeds { (result is none) == fits }
  claim if succeeds and result is some(dropped) {
    (old self).has(dropped) and @has_dropped(old self, frame, queue, @run_for(dropped))
  }

  run = @postable_run(seat, frame, queue)
  if @fits_in_queue(run, queue) {
    @post_run(seat, run, queue)
    return none
  }

  dropped = @first_waiting(queue) else fail Problem.queue_full
  name = @frame_at(dropped)
  heir = @first_reader(dropped)
  @post_and_drop(seat, run, queue, dropped, heir: heir else seat)

  // Freeing a frame takes up to 14 writes, which don't fit in the same intent. So the caller owns
  // it for a moment, and if it dies just then, a sweep frees it.
  if heir is none {
    proof entries.freeing_a_dropped_frame(entry_at(before, dropped), seat)
    proof soundness.staying_dropped(before, @view(), run, queue, dropped)
    prove @has_yet_to_free(old self, frame, queue, dropped, seat)
    @let_go(dropped, seat)
    prove @has_dropped(old self, frame, queue, dropped)
  }

  name
}

// In one step, gives a full queue's waiting frame to an heir, and posts this seat's frame there.
fn Region.post_and_drop(
  edit self,
  seat: Seat,
  run: Address,
  queue: Size,
  dropped: Address,
  heir: Seat,
) {
  spec before = (old self).view()
  spec inherited = entry_at(before, dropped).left_with(heir)

  proved require @is_ready(), before.is_seated(heir)
  proved require owns_unoffered(before, seat, run), not before.is_in_queue(run, queue)
  proved require before.is_in_queue(dropped, queue), is_first_waiting(before, queue, dropped)
  proved require before.owner[dropped] == @layout.party_of(queue)

  claim never panics except [counter_is_full]
  claim @is_intact(old self) and if succeeds { @is_ready() }
  claim has_posted_and_dropped(before, @view(), run, queue, dropped, inherited)
    or (fails and @view() == before)

  proof soundness.a_queue_length(before, queue)
  var intent = @memory.new_intent()
  @dequeue(edit intent, dropped, queue, owner: heir)
  spec with_room = @planned(intent)
  @move_to_back(edit intent, seat, run, queue)
  proof soundness.dropping_and_moving(before, with_room, @planned(intent), run, queue, dropped)
  prove has_posted_and_dropped(before, @planned(intent), run, queue, dropped, inherited)
  @memory.commit(intent)
}

// Whether this queue's first waiting frame is now this seat's, and nothing else has changed.
pub spec fn has_delivered(before: View, after: View, run: Int, queue: Int, seat: Int) -> Bool {
  entry = entry_at(before, run)
  before.is_in_queue(run, queue)
    and entry.owner == before.layout.party_of(queue)
    and is_first_waiting(before, queue, run)
    and has_changed(before, after, run, Entry {
      ..entry,
      owner: seat,
      takes: min(entry.takes + 1, 255),
    })
}

pub fn Region.take(edit self, seat: Seat, queue: Int) -> Frame? {
  spec before = (old self).view()

  proved require @is_ready(), before.is_seated(seat)

  claim never panics except [counter_is_full]
  claim @is_intact_with_same_queues(old self)
    and (fails Problem(_)) == not (0 <= queue < @layout.queues)
  claim @view() == before
    or any run in 0..@layout.records_end { has_delivered(before, @view(), run, queue, seat) }
  claim if succeeds and result is some(frame) {
    (old self).has(frame) and has_delivered(before, @view(), @run_for(frame), queue, seat)
  }

  claim if succeeds and result is none {
    @view() == before and every owner in before.owner { owner != @layout.party_of(queue) }
  }

  @check_queue(queue)
  run = try @first_waiting(queue)
  var intent = @memory.new_intent()
  @set_parties(edit intent, run, owner: seat, destination: @layout.queue_party(queue))
  @set_takes(edit intent, run, min(@takes(run) + 1, max_takes))
  spec after = @planned(intent)
  prove after.destination == before.destination
  proof soundness.changing_holders(before, after)
  prove has_delivered(before, after, run, queue, seat)
  prove is_sound(after)
  @memory.commit(intent)
  @frame_at(run)
}

// This passes over only frames that are taken.
fn Region.first_waiting(self, queue: Size) -> Address? {
  spec view = @view()
  spec party = @layout.party_of(queue)
  spec runs = backlog_of(view, queue)

  proved require is_sound(view), queue < @layout.queues

  claim never panics
  claim if result is some(run) {
    @layout.is_record(run)
      and view.is_in_queue(run, queue)
      and view.owner[run] == party
      and is_first_waiting(view, queue, run)
  }

  claim if result is none {
    every owner in view.owner { owner != party }
  }

  proof soundness.a_backlog(view, queue)
  head = @layout.queue_head(queue)
  var run = @link(head, :next)
  spec var at = 0
  while run != head {
    decreases runs.size - at
    invariant 0 <= at <= runs.size and run == (runs.get(at) else head)
    invariant every passed in 0..at { view.owner[runs[passed]] != party }

    prove if view.owner[run] == party { is_first_waiting(view, queue, run) } by {
      unfold is_first_waiting(view, queue, run)
    }

    if @owner(run) == @layout.queue_party(queue) { return run }
    run = @link(run, :next)
    spec at += 1
  }

  none
}

// Whether a frame has left its queue, and nothing else has changed.
pub spec fn Region.has_finished(self, before: Region, frame: Frame) -> Bool {
  @has_set(before, frame, Entry { ..before.entry(frame), destination: nobody })
    and has_moved(before.view(), @view(), before.run_for(frame), nobody)
}

pub fn Region.finish(edit self, seat: Seat, frame: Frame) {
  spec before = (old self).view()
  spec entry = (old self).entry(frame)
  spec is_allowed =
    (old self).has(frame) and entry.owner == seat and before.layout.is_queue(entry.destination)

  proved require @is_ready(), before.is_seated(seat)

  claim never panics except [counter_is_full]
  claim @is_intact(old self) and (fails Problem(_)) == not is_allowed
  claim (is_allowed and @has_finished(old self, frame)) or (fails and @view() == before)

  run = @owned_run(seat, frame)
  queue = @queue_of(run) else fail Problem.not_in_queue
  var intent = @memory.new_intent()
  @dequeue(edit intent, run, queue, owner: seat)
  @memory.commit(intent)
}

// Plans to put this seat's frame at the back of a queue. A taken frame first leaves its place.
inline fn Region.move_to_back(self, edit intent: Intent, seat: Seat, run: Address, queue: Size) {
  spec before = @planned(old intent)
  spec posted = entry_at(before, run).posted_to(@layout.party_of(queue))

  proved require @has_room_in(intent, 11), is_sound(before)
  proved require owns_unoffered(before, seat, run), before.has_place_for(run, queue)
  proved require entry_at(before, run) == entry_at(@view(), run)

  claim never panics
  claim is_sound(@planned(intent)) and has_changed(before, @planned(intent), run, posted)
  claim has_moved(before, @planned(intent), run, queue)

  proof soundness.a_run(before, run)
  proof soundness.a_queue_length(before, queue)
  source = @queue_of(run)
  if source is some(left) { @dequeue(edit intent, run, left, owner: seat) }
  spec between = @planned(intent)
  @enqueue(edit intent, run, queue)
  proof if source is not none {
    soundness.moving_onward(before, between, @planned(intent), run, queue)
  }
}

// Plans to add a frame that's in no queue to the back of this one.
inline fn Region.enqueue(self, edit intent: Intent, run: Address, queue: Size) {
  spec before = @planned(old intent)
  spec after = before.enqueued(run, queue)
  spec posted = entry_at(before, run).posted_to(@layout.party_of(queue))

  proved require @has_room_in(intent, 7), is_sound(before), queue < @layout.queues
  proved require before.is_frame(run) and before.destination[run] == nobody
  proved require before.queue_length[queue] < @layout.queue_limits[queue]

  claim never panics
  claim is_sound(@planned(intent)) and has_changed(before, @planned(intent), run, posted)
  claim has_moved(before, @planned(intent), run, queue)

  proof {
    soundness.arrangement(before)
    soundness.a_run(before, run)
    soundness.enqueuing(before, run, queue)
    soundness.enqueuing_in_order(before, run, queue)
  }

  prove has_changed(before, after, run, posted)
  party = @layout.queue_party(queue)
  length = @planned_queue_length(intent, queue)
  @push_node(edit intent, @layout.queue_head(queue), run)
  @set_parties(edit intent, run, owner: party, destination: party)
  @set_queue_length(edit intent, queue, length + 1)
  @set_takes(edit intent, run, 0)
  prove @planned(intent) == after
}

// Plans to remove a frame from its queue, and leave it with this owner.
fn Region.dequeue(self, edit intent: Intent, run: Address, queue: Size, owner: Seat) {
  spec before = @planned(old intent)

  proved require @has_room_in(intent, 4), is_sound(before)
  proved require before.is_in_queue(run, queue) and before.is_seated(owner)

  claim never panics
  claim intent.size == old intent.size + 4
  claim is_sound(@planned(intent)) and has_moved(before, @planned(intent), run, nobody)
  claim @planned(intent).queue_length
    == before.queue_length.with_item_at(queue, before.queue_length[queue] - 1)
  claim has_changed(before, @planned(intent), run, entry_at(before, run).left_with(owner))

  proof {
    soundness.arrangement(before)
    soundness.a_run(before, run)
    soundness.dequeuing(before, run, queue, owner)
    soundness.dequeuing_in_order(before, run, queue, owner)
  }

  length = @planned_queue_length(intent, queue)
  _ = @remove_node(edit intent, run)
  @set_parties(edit intent, run, owner, destination: none)
  @set_queue_length(edit intent, queue, length - 1)

  // The lemmas above are about this plan.
  prove @planned(intent) == before.dequeued(run, queue, owner)
}

// Whether these are just the frames that are in a queue, in its order.
pub spec fn Region.has_backlog(self, queue: Int, frames: [Frame]) -> Bool {
  frames.map(frame => @run_for(frame)) == backlog_of(@view(), queue)
    and every frame: Frame { frames.has(frame) == @is_in_queue(frame, queue) }
}

pub fn Region.backlog(self, queue: Int) -> List<Frame> fails Problem {
  proved require is_sound(@view())

  @check_queue(queue)
  @queued_frames(queue)
}

fn Region.queued_frames(self, queue: Size) -> List<Frame> {
  spec runs = backlog_of(@view(), queue)

  proved require is_sound(@view()), queue < @layout.queues

  claim never panics
  claim result.size == @view().queue_length[queue] <= @layout.queue_limits[queue]
  claim @has_backlog(queue, result)

  proof soundness.a_backlog(@view(), queue)
  head = @layout.queue_head(queue)
  var frames = List<Frame>(), run = @link(head, :next)
  while run != head {
    decreases runs.size - frames.size
    invariant frames.size <= runs.size and run == (runs.get(frames.size) else head)
    invariant every at, frame in frames { @has(frame) and @run_for(frame) == runs[at] }

    frames.push(@frame_at(run))
    run = @link(run, :next)
  }

  prove frames.size == runs.size
  prove every frame: Frame {
    if @is_in_queue(frame, queue) { frames.has(frame) }
  } by {
    prove runs.has(@run_for(frame))
    if runs.find(@run_for(frame)) is some(at) { prove frames[at] == frame }
  }

  frames
}
