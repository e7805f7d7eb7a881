// A frame's readers. Its record has a bit for each seat, 32 to a word, which is set if that seat's
// client is one of them.
part of region

fn reader_word(run: Address, index: Size) -> Address { run + Field.readers.offset + index }

// A seat's bit is this one, in the word whose index is `seat / 32`.
fn seat_bit(seat: Seat) -> u32 { u32(1) << (seat % 32) }

fn Region.is_reader(self, run: Address, seat: Seat) -> Bool {
  proved require @layout.is_record(run), seat < @layout.seats

  claim never panics
  claim seat < @view().readers[run].size and result == @view().readers[run][seat]

  proof a_reader_bit(self, run, seat, true)

  (@memory.word(reader_word(run, seat / 32)) & seat_bit(seat)) != 0
}

// Plans to set or clear a seat's bit, as the first write of an intent.
inline fn Region.set_reader(self, edit intent: Intent, run: Address, seat: Seat, is_reader: Bool) {
  spec view = @view()

  proved require @has_room_in(intent, 1), @planned_words(intent) == @memory.settled_words()
  proved require @layout.is_record(run), seat < @layout.seats

  claim never panics
  claim intent.size == old intent.size + 1 and seat < view.readers[run].size
  claim @planned(intent) == view.with_readers(run, views.put(view.readers[run], seat, is_reader))

  proof a_reader_bit(self, run, seat, is_reader)
  word = reader_word(run, seat / 32)
  bits = @memory.word(word)
  intent.set(word, if is_reader { bits | seat_bit(seat) } else { bits & ~seat_bit(seat) })
}

// The reader in the lowest seat, leaving out `besides`. It's inline because most releases call it.
inline fn Region.first_reader(self, run: Address, besides: Seat? = none) -> Seat? {
  proved require is_sound(@view()), @layout.is_record(run), (besides else nobody) < @layout.seats

  spec others = views.put(@view().readers[run], besides else nobody, false)

  claim never panics
  claim result == others.find(true)

  proof views.reading_readers(@layout, @memory.settled_words(), run, 0)
  for index in 0..@layout.reader_words {
    invariant every passed in 0..index * 32 { not others[passed] }

    var bits = @memory.word(reader_word(run, index))
    proof views.reading_readers(@layout, @memory.settled_words(), run, index)
    if besides is some(seat) and index == seat / 32 {
      proof views.changing_a_bit(@view().readers[run], seat, bits, false)
      bits &= ~seat_bit(seat)
    }

    proof views.the_next_bit(others, index * 32, bits)
    if bits != 0 { return index * 32 + bits.trailing_zeros() }
  }

  none
}

fn Region.readers(self, run: Address) -> List<Seat> {
  proved require is_sound(@view()), @layout.is_record(run)

  claim never panics
  claim every seat in result { @view().readers[run].get(seat) == true }
  claim every seat, is_reader in @view().readers[run] {
    not is_reader or result.any(each => each == seat)
  }

  claim @view().is_frame(run) or result.is_empty()

  proof views.reading_readers(@layout, @memory.settled_words(), run, 0)
  var readers = List<Seat>()
  for index in 0..@layout.reader_words {
    invariant every seat in readers { @view().readers[run].get(seat) == true }
    invariant readers.size <= index * 32
    invariant every seat in 0..index * 32 {
      if @view().readers[run].get(seat) == true { readers.any(each => each == seat) }
    }

    var bits = @memory.word(reader_word(run, index))
    proof views.reading_readers(@layout, @memory.settled_words(), run, index)
    while bits != 0 {
      invariant every seat in readers { @view().readers[run].get(seat) == true }
      invariant readers.size <= index * 32 + bits.trailing_zeros()
      invariant every bit in 0..32 {
        if has_bit32(bits, bit) { @view().readers[run][index * 32 + bit] }
      }

      invariant every seat in 0..index * 32 + 32 {
        if @view().readers[run].get(seat) == true {
          readers.any(each => each == seat)
            or (seat >= index * 32 and has_bit32(bits, seat - index * 32))
        }
      }

      proof views.clearing_the_lowest_bit(bits, 0)
      seat = index * 32 + bits.trailing_zeros()

      // So it fits a Seat, although the last word has more bits than there are seats.
      prove @view().readers[run][seat] and @view().is_seated(seat) and seat < 0xffff
      readers.push(seat)
      bits &= bits - 1
    }
  }

  prove readers.is_empty() or @view().readers[run][readers[0]]
  readers
}

// Clears the bits of the seats that are gone, in one word of a frame's readers.
fn Region.sweep_readers(edit self, run: Address, index: Size, gone: [Bool]) {
  spec before = (old self).view()
  spec entry = entry_at(before, run)
  spec cleared = without_gone(entry.readers, gone, index * 32 + 32)

  proved require @is_ready(),
    gone.size == @layout.seats,
    before.is_frame(run),
    index < @layout.reader_words
  proved require every seat in 0..index * 32 { not (is_in(gone, seat) and entry.has_reader(seat)) }

  claim never panics except [counter_is_full]
  claim @is_intact_with_same_queues(old self) and if succeeds { @is_ready() }
  claim has_changed(before, @view(), run, Entry { ..entry, readers: cleared })
    or (fails and @view() == before)

  proof {
    soundness.a_run(before, run)
    views.reading_readers(@layout, @memory.settled_words(), run, index)
  }

  word = reader_word(run, index)
  readers = @memory.word(word)
  var unchecked = readers, remaining = readers
  while unchecked != 0 {
    invariant every bit in 0..32 {
      if has_bit32(unchecked, bit) {
        has_bit32(readers, bit) and has_bit32(remaining, bit)
      } else {
        has_bit32(remaining, bit) == cleared[index * 32 + bit]
      }
    }

    seat = index * 32 + unchecked.trailing_zeros()
    proof views.clearing_the_lowest_bit(unchecked, remaining)

    // So it's a real seat. Without the first step, the prover needs a long search.
    proof views.reading_a_bit(entry.readers, index, readers, unchecked.trailing_zeros())
    prove entry.has_reader(seat) and before.is_seated(seat) and seat < gone.size
    if gone[seat] { remaining &= ~seat_bit(seat) }
    unchecked &= unchecked - 1
  }

  spec after = before.with_readers(run, cleared)
  prove views.with_word(entry.readers, index, remaining) == cleared
  prove remaining != readers or cleared == entry.readers
  proof {
    views.writing_readers(@layout, @memory.settled_words(), run, index, remaining)
    soundness.changing_holders(before, after)
  }

  prove is_sound(after) and has_changed(before, after, run, Entry { ..entry, readers: cleared })
  if remaining != readers { @commit_word(word, remaining) }
}

// What reading a seat's bit gives, and what setting or clearing it does.
proof fn a_reader_bit(region: Region, run: Address, seat: Seat, is_set: Bool) {
  require region.layout.is_record(run), seat < region.layout.seats

  spec (view, words) = (region.view(), region.memory.settled_words())
  spec address = run + views.readers_at + seat / 32
  spec mask = u32(1) << (seat % 32)
  spec changed = if is_set { words[address] | mask } else { words[address] & ~mask }

  claim seat < view.readers[run].size and view.readers[run][seat] == ((words[address] & mask) != 0)
  claim View.of(region.layout, words.with_item_at(address, changed))
    == view.with_readers(run, view.readers[run].with_item_at(seat, is_set))

  views.reading_readers(region.layout, words, run, seat / 32)
  views.changing_a_bit(view.readers[run], seat, words[address], is_set)
  views.writing_readers(region.layout, words, run, seat / 32, changed)
}
