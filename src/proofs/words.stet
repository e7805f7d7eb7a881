// What a write of each kind of word does to the View.
part of view

pub proof fn writing_a_field(layout: Layout, words: [u32], run: Int, field: Field, value: u32) {
  require words.size == layout.records_end, layout.is_record(run), field != :readers

  claim View.of(layout, words.with_item_at(run + field.offset, value))
    == View.of(layout, words).with_field(run, field, value)

  after = words.with_item_at(run + field.offset, value)
  writing_in_a_record(layout, words, run, field.offset, value)
  unfold View.of(layout, words)
  unfold View.of(layout, after)
  cases field
}

proof fn writing_in_a_record(layout: Layout, words: [u32], run: Int, offset: Int, value: u32) {
  require words.size == layout.records_end, layout.is_record(run)
  require 0 <= offset < layout.words_per_record

  spec after = words.with_item_at(run + offset, value)

  claim occupied_seats(layout, after) == occupied_seats(layout, words)
  claim queue_lengths(layout, after) == queue_lengths(layout, words)
  claim class_bits(layout, after) == class_bits(layout, words)
  claim every other in next_at..=previous_at {
    other == offset or links(layout, after, other) == links(layout, words, other)
  }

  claim every other in 0..readers_at {
    column(layout, after, other)
      == if other == offset {
        column(layout, words, other).with_item_at(run, Int(value))
      } else {
        column(layout, words, other)
      }
  }

  claim readers_at <= offset < takes_at(layout)
    or reader_bits(layout, after) == reader_bits(layout, words)
  claim take_counts(layout, after)
    == if offset == takes_at(layout) {
      take_counts(layout, words).with_item_at(run, Int(value))
    } else {
      take_counts(layout, words)
    }

  records_keep_away(layout, run)
}

pub proof fn writing_readers(layout: Layout, words: [u32], run: Int, index: Int, value: u32) {
  require words.size == layout.records_end, layout.is_record(run), 0 <= index < layout.reader_words

  spec before = View.of(layout, words)

  claim View.of(layout, words.with_item_at(run + readers_at + index, value))
    == before.with_readers(run, with_word(before.readers[run], index, value))

  after = words.with_item_at(run + readers_at + index, value)
  writing_in_a_record(layout, words, run, readers_at + index, value)
  records_keep_away(layout, run)
  prove bits_at(after, run + readers_at, layout.reader_words)
    == with_word(bits_at(words, run + readers_at, layout.reader_words), index, value)
  prove reader_bits(layout, after) == reader_bits(layout, words)
    .with_item_at(run, bits_at(after, run + readers_at, layout.reader_words))
  unfold View.of(layout, words)
  unfold View.of(layout, after)
}

pub proof fn writing_takes(layout: Layout, words: [u32], run: Int, value: u32) {
  require words.size == layout.records_end, layout.is_record(run), layout.queues > 0

  spec after = words.with_item_at(run + takes_at(layout), value)

  claim View.of(layout, after) == View.of(layout, words).with_takes(run, value)

  writing_in_a_record(layout, words, run, takes_at(layout), value)
}

proof fn records_keep_away(layout: Layout, run: Int) {
  require layout.is_record(run)

  claim every other in 0..layout.records_end {
    if layout.is_record(other) {
      run == other or (run - other).abs() >= layout.words_per_record
    }
  }
}

pub proof fn writing_a_link(layout: Layout, words: [u32], node: Int, offset: Int, value: u32) {
  require words.size == layout.records_end, layout.is_node(node), next_at <= offset <= previous_at

  spec before = View.of(layout, words)

  claim View.of(layout, words.with_item_at(node + offset, value))
    == if offset == next_at {
      View { ..before, next: before.next.with_item_at(node, target(value, node)) }
    } else {
      View { ..before, previous: before.previous.with_item_at(node, target(value, node)) }
    }

  after = words.with_item_at(node + offset, value)
  if layout.is_record(node) {
    writing_in_a_record(layout, words, node, offset, value)
    records_keep_away(layout, node)
  } else {
    writing_before_the_records(layout, words, node + offset, value)
  }

  prove links(layout, after, offset)
    == links(layout, words, offset).with_item_at(node, target(value, node))
  prove links(layout, after, 1 - offset) == links(layout, words, 1 - offset)
  prove queue_lengths(layout, after) == queue_lengths(layout, words)
  prove occupied_seats(layout, after) == occupied_seats(layout, words)
  prove class_bits(layout, after) == class_bits(layout, words)
  unfold View.of(layout, words)
  unfold View.of(layout, after)
}

proof fn writing_before_the_records(layout: Layout, words: [u32], address: Int, value: u32) {
  require words.size == layout.records_end, 0 <= address < layout.first_record

  spec after = words.with_item_at(address, value)

  claim every offset in 0..readers_at {
    column(layout, after, offset) == column(layout, words, offset)
  }

  claim reader_bits(layout, after) == reader_bits(layout, words)
  claim take_counts(layout, after) == take_counts(layout, words)
}

pub proof fn writing_a_seat(layout: Layout, words: [u32], seat: Int, value: u32) {
  require words.size == layout.records_end, 0 <= seat < layout.seats

  spec before = View.of(layout, words)

  claim View.of(layout, words.with_item_at(party_word(seat), value))
    == View { ..before, is_occupied: before.is_occupied.with_item_at(seat, value != 0) }

  after = words.with_item_at(party_word(seat), value)
  writing_before_the_records(layout, words, party_word(seat), value)
  prove every offset in next_at..=previous_at {
    links(layout, after, offset) == links(layout, words, offset)
  }

  prove occupied_seats(layout, after)
    == occupied_seats(layout, words).with_item_at(seat, value != 0)
  prove queue_lengths(layout, after) == queue_lengths(layout, words)
  prove class_bits(layout, after) == class_bits(layout, words)
  unfold View.of(layout, words)
  unfold View.of(layout, after)
}

pub proof fn writing_a_queue_length(layout: Layout, words: [u32], queue: Int, value: u32) {
  require words.size == layout.records_end, 0 <= queue < layout.queues

  spec address = party_word(layout.party_of(queue))
  spec after = words.with_item_at(address, value)

  claim View.of(layout, after) == View.of(layout, words).with_queue_length(queue, value)

  writing_before_the_records(layout, words, address, value)
  prove every offset in next_at..=previous_at {
    links(layout, after, offset) == links(layout, words, offset)
  }

  prove occupied_seats(layout, after) == occupied_seats(layout, words)
  prove queue_lengths(layout, after) == queue_lengths(layout, words).with_item_at(queue, Int(value))
  prove class_bits(layout, after) == class_bits(layout, words)
}

pub proof fn writing_class_bits(layout: Layout, words: [u32], index: Int, value: u32) {
  require words.size == layout.records_end, 0 <= index < layout.classes.ceil_div(32)

  spec before = View.of(layout, words)

  claim View.of(layout, words.with_item_at(layout.class_bits + index, value))
    == View { ..before, has_runs: with_word(before.has_runs, index, value) }

  after = words.with_item_at(layout.class_bits + index, value)
  writing_before_the_records(layout, words, layout.class_bits + index, value)
  prove every offset in next_at..=previous_at {
    links(layout, after, offset) == links(layout, words, offset)
  }

  prove occupied_seats(layout, after) == occupied_seats(layout, words)
  prove queue_lengths(layout, after) == queue_lengths(layout, words)
  prove class_bits(layout, after) == with_word(class_bits(layout, words), index, value)
  unfold View.of(layout, words)
  unfold View.of(layout, after)
}

// These go the other way, from a word that the code reads to its place in the View.

pub proof fn reading_a_record(layout: Layout, words: [u32], run: Int) {
  require words.size == layout.records_end, layout.is_record(run)

  spec view = View.of(layout, words)

  claim view.pages[run] == words[run + pages_at]
    and view.run_before[run] == words[run + run_before_at]
  claim view.owner[run] == words[run + parties_at] % 0x1_0000 - 1
  claim view.destination[run] == words[run + parties_at] / 0x1_0000 - 1
  claim view.padding[run] == words[run + padding_at]
  claim view.generation_low[run] == words[run + generation_low_at]
    and view.generation_high[run] == words[run + generation_high_at]
  claim if layout.queues > 0 { view.takes[run] == words[run + takes_at(layout)] }

  unfold View.of(layout, words)
}

pub proof fn reading_readers(layout: Layout, words: [u32], run: Int, index: Int) {
  require words.size == layout.records_end, layout.is_record(run), 0 <= index < layout.reader_words

  spec readers = View.of(layout, words).readers[run]

  claim readers.size == layout.reader_words * 32
    and has_word(readers, index, words[run + readers_at + index])

  unfold View.of(layout, words)
}

pub proof fn reading_links(layout: Layout, words: [u32], node: Int) {
  require words.size == layout.records_end, layout.is_node(node)

  claim View.of(layout, words).next[node] == target(words[node + next_at], node)
  claim View.of(layout, words).previous[node] == target(words[node + previous_at], node)

  unfold View.of(layout, words)
}

pub proof fn reading_a_seat(layout: Layout, words: [u32], seat: Int) {
  require words.size == layout.records_end, 0 <= seat < layout.seats

  claim View.of(layout, words).is_occupied[seat] == (words[party_word(seat)] != 0)
}

pub proof fn reading_a_queue_length(layout: Layout, words: [u32], queue: Int) {
  require words.size == layout.records_end, 0 <= queue < layout.queues

  claim View.of(layout, words).queue_length[queue] == words[party_word(layout.party_of(queue))]

  unfold View.of(layout, words)
}

pub proof fn reading_class_bits(layout: Layout, words: [u32], index: Int) {
  require words.size == layout.records_end, 0 <= index < layout.classes.ceil_div(32)

  claim has_word(View.of(layout, words).has_runs, index, words[layout.class_bits + index])

  unfold View.of(layout, words)
}

pub proof fn reading_zeros(layout: Layout, words: [u32]) {
  require words.size == layout.records_end, every word in words { word == 0 }

  claim View.of(layout, words).is_blank()

  unfold View.of(layout, words)
}

pub proof fn reading_a_bit(bits: [Bool], index: Int, word: u32, bit: Int) {
  require has_word(bits, index, word), 0 <= bit < 32, has_bit32(word, bit)

  claim index * 32 + bit < bits.size and bits[index * 32 + bit]
}

// Setting or clearing one bit of a word leaves the others alone.
pub proof fn changing_a_bit(bits: [Bool], index: Int, word: u32, is_set: Bool) {
  require 0 <= index < bits.size, has_word(bits, index / 32, word)

  spec mask = u32(1) << (index % 32)
  spec changed = if is_set { word | mask } else { word & ~mask }

  claim with_word(bits, index / 32, changed) == bits.with_item_at(index, is_set)
  claim bits[index] == ((word & mask) != 0) and (changed == word) == (bits[index] == is_set)
}

// Finds the first set bit from `from` to the end of its word.
pub proof fn the_next_bit(bits: [Bool], from: Int, word: u32) {
  require from >= 0, has_word(bits, from / 32, word)

  spec rest = word >> (from % 32)
  spec word_end = from / 32 * 32 + 32
  spec found = if rest == 0 { word_end } else { from + rest.trailing_zeros() }

  claim rest == 0 or (found < word_end and bits[found])
  claim every bit in from..found { not bits[bit] }
}

pub proof fn clearing_the_lowest_bit(word: u32, other: u32) {
  require word != 0

  spec lowest = word.trailing_zeros()

  claim lowest < 32 and has_bit32(word, lowest) by bits
  claim lowest < (word & u32(word - 1)).trailing_zeros() <= 32 by bits
  claim every bit in 0..32 {
    has_bit32(word & u32(word - 1), bit) == (has_bit32(word, bit) and bit != lowest)
  } by bits

  claim every bit in 0..32 {
    has_bit32(other & ~(u32(1) << (lowest % 32)), bit) == (has_bit32(other, bit) and bit != lowest)
  } by bits
}
