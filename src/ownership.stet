// Who holds a frame: always one owner, any number of readers, and at most one recipient to whom
// it's on offer. A frame that's on offer is in its recipient's inbox.
part of region

// The owner and the recipient are the halves of one word. Each is one more than its seat's number,
// which leaves 0 for nobody.
fn Region.owner(self, run: Address) -> Seat { Int(@field(run, :parties) & 0xffff) - 1 }

fn Region.recipient(self, run: Address) -> Seat? { Seat.of(Int(@field(run, :parties) >> 16) - 1) }

fn Region.set_parties(self, edit intent: Intent, run: Address, owner: Seat, recipient: Seat?) {
  proved require intent.has_room_for(1)

  claim intent.size == old intent.size + 1

  recipient_half = if recipient is some(seat) { seat + 1 } else { 0 }
  @set_field(edit intent, run, :parties, (recipient_half << 16) | (owner + 1))
}

// The word of a frame's readers that has this seat's bit.
fn reader_word(run: Address, seat: Seat) -> Address { run + Field.readers.offset + seat / 32 }

fn seat_bit(seat: Seat) -> u32 { u32(1) << (seat % 32) }

fn Region.is_reader(self, run: Address, seat: Seat) -> Bool {
  (@memory.word(reader_word(run, seat)) & seat_bit(seat)) != 0
}

// The first of a frame's readers, apart from this seat.
fn Region.other_reader(self, run: Address, seat: Seat) -> Seat? {
  for index in 0..@layout.reader_words {
    var bits = @memory.word(run + Field.readers.offset + index)
    if index == seat / 32 { bits &= ~seat_bit(seat) }
    if bits != 0 { return index * 32 + bits.trailing_zeros() }
  }

  none
}

fn Region.held_run(self, seat: Seat, frame: Frame) -> Address {
  run = @run_of(frame)
  if @owner(run) != seat and not @is_reader(run, seat) { fail Problem.not_held }
  run
}

fn Region.owned_run(self, seat: Seat, frame: Frame) -> Address {
  run = @run_of(frame)
  if @owner(run) != seat { fail Problem.not_owner }
  run
}

pub fn Region.hold(edit self, seat: Seat, frame: Frame) {
  word = reader_word(@run_of(frame), seat)
  @commit_word(word, @memory.word(word) | seat_bit(seat))
}

pub fn Region.release(edit self, seat: Seat, frame: Frame) { @let_go(@held_run(seat, frame), seat) }

fn Region.let_go(edit self, run: Address, seat: Seat) {
  var intent = Intent.new()
  if @is_reader(run, seat) {
    word = reader_word(run, seat)
    intent.set(word, @memory.word(word) & ~seat_bit(seat))
  }

  if @owner(run) == seat {
    // A recipient who inherits the frame still has to find it, so the offer stays in its inbox.
    recipient = @recipient(run)
    if (recipient else @other_reader(run, seat)) is some(heir) {
      @set_parties(edit intent, run, owner: heir, recipient)
    } else {
      @free_run(edit intent, run)
    }
  }

  @memory.commit(intent)
}

pub fn Region.offer(edit self, seat: Seat, frame: Frame, recipient: Seat) {
  run = @owned_run(seat, frame)
  if @recipient(run) is not none { fail Problem.on_offer }
  var intent = Intent.new()
  @push_node(edit intent, inbox(recipient), run)
  @set_parties(edit intent, run, owner: seat, recipient)
  @memory.commit(intent)
}

pub fn Region.accept(edit self, seat: Seat) -> Frame? {
  run = @link(inbox(seat), :next)
  if run == inbox(seat) { return none }
  @end_offer(run, owner: seat)
  @frame_at(run)
}

pub fn Region.withdraw(edit self, seat: Seat, frame: Frame) {
  run = @owned_run(seat, frame)
  if @recipient(run) is none { fail Problem.not_on_offer }
  @end_offer(run, owner: seat)
}

fn Region.end_offer(edit self, run: Address, owner: Seat) {
  var intent = Intent.new()
  _ = @remove_node(edit intent, run)
  @set_parties(edit intent, run, owner, recipient: none)
  @memory.commit(intent)
}
