// Who holds a frame: always one owner, any number of readers, and at most one destination.
//
// A frame's destination is the party in whose inbox it is. That's either its recipient, a client to
// whom it's on offer, or a queue. An owner can be a queue too, as queues.stet explains.
part of region

// The owner and the destination are the halves of one word. Each is one more than its party's
// number, which leaves 0 for nobody.
fn Region.owner(self, run: Address) -> Party {
  proved require @layout.is_record(run), @view().is_frame(run)

  claim never panics
  claim result == @view().owner[run]

  Int(@field(run, :parties) & 0xffff) - 1
}

fn Region.destination(self, run: Address) -> Party? {
  proved require @layout.is_record(run)

  claim never panics
  claim (result else nobody) == @view().destination[run]

  Party.of(Int(@field(run, :parties) >> 16) - 1)
}

// The destination, if it's a client.
fn Region.recipient(self, run: Address) -> Seat? {
  proved require @layout.is_record(run)

  claim never panics
  claim (result else nobody)
    == if @view().destination[run] < @layout.seats { @view().destination[run] } else { nobody }

  @layout.as_seat(try @destination(run))
}

fn Region.set_parties(self, edit intent: Intent, run: Address, owner: Party, destination: Party?) {
  proved require @has_room_in(intent, 1), @layout.is_record(run)

  claim never panics
  claim intent.size == old intent.size + 1
  claim @planned(intent) == @planned(old intent).with_parties(run, owner, destination else nobody)

  destination_half = if destination is some(party) { party + 1 } else { 0 }
  @set_field(edit intent, run, :parties, (destination_half << 16) | (owner + 1))
}

fn Region.held_run(self, seat: Seat, frame: Frame) -> Address {
  proved require is_sound(@view()), seat < @layout.seats

  claim never panics
  claim succeeds == (@has(frame) and @entry(frame).is_held_by(seat))
  claim if succeeds { result == @run_for(frame) and @layout.is_record(result) }

  run = @run_of(frame)
  if @owner(run) != seat and not @is_reader(run, seat) { fail Problem.not_held }
  run
}

fn Region.owned_run(self, seat: Seat, frame: Frame) -> Address {
  proved require is_sound(@view())

  claim never panics
  claim succeeds == (@has(frame) and @entry(frame).owner == seat)
  claim if succeeds { result == @run_for(frame) and @layout.is_record(result) }

  run = @run_of(frame)
  if @owner(run) != seat { fail Problem.not_owner }
  run
}

fn Region.check_not_offered_or_queued(self, run: Address) {
  proved require @layout.is_record(run)

  claim never panics
  claim succeeds == (@view().destination[run] == nobody)

  if @destination(run) is some(party) {
    fail if party < @layout.seats { Problem.on_offer } else { Problem.in_queue }
  }
}

// Whether a frame has come to have this entry, and nothing else has changed.
pub spec fn Region.has_set(self, before: Region, frame: Frame, entry: Entry) -> Bool {
  has_changed(before.view(), @view(), before.run_for(frame), entry)
}

pub fn Region.hold(edit self, seat: Seat, frame: Frame) {
  spec entry = (old self).entry(frame)
  spec is_allowed = (old self).has(frame)

  proved require @is_ready(), @view().is_seated(seat)

  claim never panics except [counter_is_full]
  claim @is_intact_with_same_queues(old self) and (fails Problem(_)) == not is_allowed
  claim (is_allowed and @has_set(old self, frame, entry.with_reader(seat, true)))
    or (fails and @view() == (old self).view())

  run = @run_of(frame)
  var intent = @memory.new_intent()
  @set_reader(edit intent, run, seat, true)
  proof soundness.changing_holders(@view(), @planned(intent))
  @memory.commit(intent)
}

pub fn Region.release(edit self, seat: Seat, frame: Frame) {
  spec entry = (old self).entry(frame)
  spec is_allowed = (old self).has(frame) and entry.is_held_by(seat)

  proved require @is_ready(), @view().is_seated(seat)

  claim never panics except [counter_is_full]
  claim @is_intact_with_same_queues(old self) and (fails Problem(_)) == not is_allowed
  claim (is_allowed and @has_set(old self, frame, entry.released_by(seat)))
    or (fails and @view() == (old self).view())

  @let_go(@held_run(seat, frame), seat)
}

fn Region.let_go(edit self, run: Address, seat: Seat) {
  spec before = (old self).view()

  proved require @is_ready(), before.is_frame(run), seat < @layout.seats

  claim never panics except [counter_is_full]
  claim @is_intact_with_same_queues(old self) and if succeeds { @is_ready() }
  claim has_changed(before, @view(), run, entry_at(before, run).released_by(seat))
    or (fails and @view() == before)

  proof soundness.a_run(before, run)
  var intent = @memory.new_intent()
  if @is_reader(run, seat) { @set_reader(edit intent, run, seat, false) }
  spec unread = before.with_readers(run, before.readers[run].with_item_at(seat, false))
  prove @planned(intent) == unread
  if @owner(run) == seat {
    // A recipient who inherits the frame still has to find it, so the offer stays in its inbox.
    // In the same way, a taken frame goes back to its queue without losing its place.
    destination = @destination(run)
    if (destination else @first_reader(run, besides: seat)) is some(heir) {
      @set_parties(edit intent, run, owner: heir, destination)
    } else {
      @free_run(edit intent, run)
    }
  }

  spec after = @planned(intent)
  proof if after.is_frame(run) { soundness.changing_holders(before, after) }
  prove has_changed(before, after, run, entry_at(before, run).released_by(seat))
  prove after.destination == before.destination and after.queue_length == before.queue_length
  prove after.readers == unread.readers
    and (after.is_frame(run) or not unread.readers[run].has(true))
  prove is_sound(after)
  @memory.commit(intent)
}

pub fn Region.offer(edit self, seat: Seat, frame: Frame, recipient: Seat) {
  spec entry = (old self).entry(frame)
  spec is_allowed = (old self).has(frame) and entry.owner == seat and entry.destination == nobody

  proved require @is_ready(), @view().is_seated(seat), @view().is_seated(recipient)

  claim never panics except [counter_is_full]
  claim @is_intact_with_same_queues(old self) and (fails Problem(_)) == not is_allowed
  claim (is_allowed and @has_set(old self, frame, Entry { ..entry, destination: recipient }))
    or (fails and @view() == (old self).view())

  run = @owned_run(seat, frame)
  @check_not_offered_or_queued(run)
  var intent = @memory.new_intent()
  proof {
    soundness.setting_a_destination(@view(), run, recipient)
    soundness.recounting(@view(), run, recipient, @view().queue_length)
  }

  @push_node(edit intent, inbox(recipient), run)
  @set_parties(edit intent, run, owner: seat, destination: recipient)
  spec after = @planned(intent)
  prove after
    == @view().pushed(layouts.inbox_head(recipient), run).with_parties(run, seat, recipient)
  prove has_changed(@view(), after, run, Entry { ..entry, destination: recipient })
  prove is_sound(after)
  @memory.commit(intent)
}

// Whether a frame that was on offer to this seat is now its own, and nothing else has changed.
pub spec fn has_accepted(before: View, after: View, run: Int, seat: Int) -> Bool {
  entry = entry_at(before, run)
  entry.destination == seat
    and has_changed(before, after, run, Entry { ..entry, owner: seat, destination: nobody })
}

pub fn Region.accept(edit self, seat: Seat) -> Frame? {
  spec before = (old self).view()

  proved require @is_ready(), before.is_seated(seat)

  claim never panics except [counter_is_full]
  claim @is_intact_with_same_queues(old self)
  claim @view() == before
    or any run in 0..@layout.records_end { has_accepted(before, @view(), run, seat) }
  claim if succeeds and result is some(frame) {
    (old self).has(frame) and has_accepted(before, @view(), @run_for(frame), seat)
  }

  claim if succeeds and result is none { @view() == before }
  claim if succeeds and result is none {
    every destination in before.destination { destination != seat }
  }

  proof soundness.an_inbox(before, seat)

  run = @link(inbox(seat), :next)
  if run == inbox(seat) { return none }
  @end_offer(run, owner: seat)
  @frame_at(run)
}

pub fn Region.withdraw(edit self, seat: Seat, frame: Frame) {
  spec entry = (old self).entry(frame)
  spec is_allowed =
    (old self).has(frame) and entry.owner == seat and 0 <= entry.destination < old @layout.seats

  proved require @is_ready(), @view().is_seated(seat)

  claim never panics except [counter_is_full]
  claim @is_intact_with_same_queues(old self) and (fails Problem(_)) == not is_allowed
  claim (is_allowed and @has_set(old self, frame, Entry { ..entry, destination: nobody }))
    or (fails and @view() == (old self).view())

  run = @owned_run(seat, frame)
  if @recipient(run) is none { fail Problem.not_on_offer }
  @end_offer(run, owner: seat)
}

fn Region.end_offer(edit self, run: Address, owner: Seat) {
  spec before = (old self).view()
  spec entry = entry_at(before, run)

  proved require @is_ready(), before.is_seated(owner), 0 <= entry.destination < @layout.seats

  claim never panics except [counter_is_full]
  claim @is_intact_with_same_queues(old self) and if succeeds { @is_ready() }
  claim has_changed(before, @view(), run, Entry { ..entry, owner, destination: nobody })
    or (fails and @view() == before)

  proof {
    soundness.arrangement(before)
    soundness.a_run(before, run)
    soundness.clearing_a_destination(before, run, owner)
    soundness.recounting(before, run, nobody, before.queue_length)
  }

  var intent = @memory.new_intent()
  _ = @remove_node(edit intent, run)
  @set_parties(edit intent, run, owner, destination: none)
  spec after = @planned(intent)
  prove after == before.removed(run).with_parties(run, owner, nobody)
  prove has_changed(before, after, run, Entry { ..entry, owner, destination: nobody })
  prove is_sound(after)
  @memory.commit(intent)
}
