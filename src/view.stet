// The bookkeeping as claims see it. A View takes the region's words apart into a list for each
// field, so that a claim can say which one a write changes. None of this module is compiled.
//
// The offsets here and in proofs/words.stet repeat those of layout.stet on purpose. If they were
// shared, a slip in one would move the claims along with the code, and no proof would notice.
import ./journal { intent_words }
import ./layout { Field, Layout, inbox_head }

part proofs/words

// Apart from the first three, each list is indexed by the address of a node or a record.
pub spec data View {
  layout: Layout,
  is_occupied: [Bool],  // By seat.
  queue_length: [Int],  // By queue.
  has_runs: [Bool],     // By size class.
  next: [Int],
  previous: [Int],
  pages: [Int],
  run_before: [Int],
  owner: [Int],  // This is a party or `nobody`, and so is the next.
  destination: [Int],
  padding: [Int],
  generation_low: [Int],
  generation_high: [Int],
  readers: [[Bool]],  // By record, and then by seat.
  takes: [Int],
}
  where is_occupied.size == layout.seats
    and queue_length.size == layout.queues
    and has_runs.size == layout.classes.ceil_div(32) * 32
    and next.size == previous.size == pages.size == run_before.size == layout.records_end
    and owner.size == destination.size == padding.size == readers.size == layout.records_end
    and generation_low.size == generation_high.size == takes.size == layout.records_end

pub const nobody = -1

// The offsets in a page's record. A list's head starts with the first two as well.
const next_at = 0
const previous_at = 1
const pages_at = 2
const run_before_at = 3
const parties_at = 4  // Its halves are each one more than the owner and the destination.
const padding_at = 5
const generation_low_at = 6
const generation_high_at = 7
pub const readers_at = 8

spec fn takes_at(layout: Layout) -> Int { readers_at + layout.reader_words }

// Each party has three words: its inbox's two links, and then this one. It says whether a seat is
// occupied, or how long a queue is.
spec fn party_word(party: Int) -> Int { intent_words + party * 3 + 2 }

pub spec fn View.of(layout: Layout, words: [u32]) -> View {
  opaque

  require words.size == layout.records_end

  claim result.layout == layout

  View {
    layout,
    is_occupied: occupied_seats(layout, words),
    queue_length: queue_lengths(layout, words),
    has_runs: class_bits(layout, words),
    next: links(layout, words, next_at),
    previous: links(layout, words, previous_at),
    pages: column(layout, words, pages_at),
    run_before: column(layout, words, run_before_at),
    owner: column(layout, words, parties_at).map(parties => parties % 0x1_0000 - 1),
    destination: column(layout, words, parties_at).map(parties => parties / 0x1_0000 - 1),
    padding: column(layout, words, padding_at),
    generation_low: column(layout, words, generation_low_at),
    generation_high: column(layout, words, generation_high_at),
    readers: reader_bits(layout, words),
    takes: take_counts(layout, words),
  }
}

pub spec fn View.is_frame(self, run: Int) -> Bool {
  0 <= run < @owner.size and @owner[run] != nobody
}

pub spec fn View.is_seated(self, seat: Int) -> Bool {
  0 <= seat < @layout.seats and @is_occupied[seat]
}

pub spec fn View.is_in_queue(self, run: Int, queue: Int) -> Bool {
  0 <= queue < @layout.queues
    and 0 <= run < @destination.size
    and @destination[run] == @layout.party_of(queue)
}

// Whether the queue is below its limit, or has this frame already.
pub spec fn View.has_place_for(self, run: Int, queue: Int) -> Bool {
  0 <= queue < @layout.queues
    and (@queue_length[queue] < @layout.queue_limits[queue] or @is_in_queue(run, queue))
}

spec fn queue_lengths(layout: Layout, words: [u32]) -> [Int] {
  require words.size == layout.records_end

  range_list(0, layout.queues).map(queue => Int(words[party_word(layout.party_of(queue))]))
}

spec fn take_counts(layout: Layout, words: [u32]) -> [Int] {
  require words.size == layout.records_end

  range_list(0, words.size).map(run => if layout.is_record(run) and layout.queues > 0 {
    Int(words[run + takes_at(layout)])
  } else {
    0
  })
}

spec fn occupied_seats(layout: Layout, words: [u32]) -> [Bool] {
  require words.size == layout.records_end

  range_list(0, layout.seats).map(seat => words[party_word(seat)] != 0)
}

spec fn class_bits(layout: Layout, words: [u32]) -> [Bool] {
  require words.size == layout.records_end

  bits_at(words, layout.class_bits, layout.classes.ceil_div(32))
}

spec fn links(layout: Layout, words: [u32], offset: Int) -> [Int] {
  require words.size == layout.records_end, next_at <= offset <= previous_at

  range_list(0, words.size)
    .map(node => if layout.is_node(node) { target(words[node + offset], node) } else { 0 })
}

pub spec fn target(link: u32, node: Int) -> Int {
  require 0 <= node < 1 << 32

  Int(link ^ u32(node))
}

spec fn column(layout: Layout, words: [u32], offset: Int) -> [Int] {
  require words.size == layout.records_end, 0 <= offset < readers_at

  range_list(0, words.size)
    .map(run => if layout.is_record(run) { Int(words[run + offset]) } else { 0 })
}

spec fn reader_bits(layout: Layout, words: [u32]) -> [[Bool]] {
  require words.size == layout.records_end

  range_list(0, words.size).map(run => if layout.is_record(run) {
    bits_at(words, run + readers_at, layout.reader_words)
  } else {
    []
  })
}

pub spec fn bits_at(words: [u32], from: Int, count: Int) -> [Bool] {
  require 0 <= from, 0 <= count, from + count <= words.size

  range_list(0, count * 32).map(bit => has_bit32(words[from + bit / 32], bit % 32))
}

// Whether the 32 bits at this index are those of this word.
pub spec fn has_word(bits: [Bool], index: Int, word: u32) -> Bool {
  0 <= index
    and index * 32 + 32 <= bits.size
    and every bit in index * 32..index * 32 + 32 { bits[bit] == has_bit32(word, bit - index * 32) }
}

// Returns the bits after one of their words has been replaced.
pub spec fn with_word(bits: [Bool], index: Int, word: u32) -> [Bool] {
  range_list(0, bits.size)
    .map(bit => if bit / 32 == index { has_bit32(word, bit % 32) } else { bits[bit] })
}

pub spec fn View.has_field(self, run: Int, field: Field, value: Int) -> Bool {
  require 0 <= run < @layout.records_end

  match field {
    :pages => @pages[run] == value
    :run_before => @run_before[run] == value
    :parties => @owner[run] == value % 0x1_0000 - 1 and @destination[run] == value / 0x1_0000 - 1
    :padding => @padding[run] == value
    :generation_low => @generation_low[run] == value
    :generation_high => @generation_high[run] == value
    :readers => true
  }
}

pub spec fn View.with_field(self, run: Int, field: Field, value: Int) -> View {
  require 0 <= run < @layout.records_end

  match field {
    :pages => View { ..self, pages: @pages.with_item_at(run, value) }
    :run_before => View { ..self, run_before: @run_before.with_item_at(run, value) }
    :parties => @with_parties(run, value % 0x1_0000 - 1, value / 0x1_0000 - 1)
    :padding => View { ..self, padding: @padding.with_item_at(run, value) }
    :generation_low => View { ..self, generation_low: @generation_low.with_item_at(run, value) }
    :generation_high => View { ..self, generation_high: @generation_high.with_item_at(run, value) }
    :readers => self
  }
}

pub spec fn View.with_parties(self, run: Int, owner: Int, destination: Int) -> View {
  require 0 <= run < @layout.records_end

  View {
    ..self,
    owner: @owner.with_item_at(run, owner),
    destination: @destination.with_item_at(run, destination),
  }
}

pub spec fn View.with_readers(self, run: Int, readers: [Bool]) -> View {
  require 0 <= run < @layout.records_end

  View { ..self, readers: @readers.with_item_at(run, readers) }
}

pub spec fn View.with_takes(self, run: Int, takes: Int) -> View {
  View { ..self, takes: put(@takes, run, takes) }
}

pub spec fn View.with_queue_length(self, queue: Int, length: Int) -> View {
  View { ..self, queue_length: put(@queue_length, queue, length) }
}

// What each of the plans that change a list does.

pub spec fn View.joined(self, first: Int, second: Int) -> View {
  View { ..self, next: put(@next, first, second), previous: put(@previous, second, first) }
}

pub spec fn View.pushed(self, head: Int, node: Int) -> View {
  require 0 <= head < @layout.records_end

  @joined(@previous[head], node).joined(node, head)
}

pub spec fn View.removed(self, node: Int) -> View {
  require 0 <= node < @layout.records_end

  @joined(@previous[node], @next[node])
}

pub spec fn View.enqueued(self, run: Int, queue: Int) -> View {
  require 0 <= run < @layout.records_end, 0 <= queue < @layout.queues

  party = @layout.party_of(queue)
  @pushed(inbox_head(party), run)
    .with_parties(run, party, party)
    .with_queue_length(queue, @queue_length[queue] + 1)
    .with_takes(run, 0)
}

pub spec fn View.dequeued(self, run: Int, queue: Int, owner: Int) -> View {
  require 0 <= run < @layout.records_end, 0 <= queue < @layout.queues

  @removed(run).with_parties(run, owner, nobody).with_queue_length(queue, @queue_length[queue] - 1)
}

pub spec fn View.marked(self, class: Int, has_runs: Bool) -> View {
  View { ..self, has_runs: put(@has_runs, class, has_runs) }
}

pub spec fn View.listed(self, run: Int, class: Int) -> View {
  opaque

  require 0 <= class < @layout.classes

  claim result.layout == @layout and result == @with_lists_of(result)

  @marked(class, true).pushed(@layout.class_head(class), run)
}

pub spec fn View.unlisted(self, run: Int, class: Int) -> View {
  opaque

  require 0 <= run < @layout.records_end

  claim result.layout == @layout and result == @with_lists_of(result)

  if @previous[run] == @next[run] { @removed(run).marked(class, false) } else { @removed(run) }
}

pub spec fn View.with_lists_of(self, other: View) -> View {
  require other.layout == @layout

  View { ..self, has_runs: other.has_runs, next: other.next, previous: other.previous }
}

pub spec fn View.added(self, run: Int, pages: Int) -> View {
  View { ..@listed(run, @layout.class_of(pages)), pages: put(@pages, run, pages) }
}

pub spec fn View.resized(self, run: Int, pages: Int) -> View {
  require 0 <= run < @layout.records_end

  old_class = @layout.class_of(@pages[run])
  if @layout.class_of(pages) == old_class {
    @with_field(run, :pages, pages)
  } else {
    @unlisted(run, old_class).added(run, pages)
  }
}

pub spec fn View.with_run_before(self, run: Int, before: Int) -> View {
  View { ..self, run_before: put(@run_before, run, before) }
}

// Replaces an item, if the list is that long.
pub spec fn put<T: Exact>(items: [T], index: Int, item: T) -> [T] {
  if 0 <= index < items.size { items.with_item_at(index, item) } else { items }
}

// How a region of zeros looks. Each node is linked to itself, and nobody holds anything.
pub spec fn View.is_blank(self) -> Bool {
  every is_set in @is_occupied { not is_set }
    and every length in @queue_length { length == 0 }
    and every is_set in @has_runs { not is_set }
    and every node in 0..@layout.records_end {
      if @layout.is_node(node) { @next[node] == node == @previous[node] }
    }
    and every run in 0..@layout.records_end {
      @owner[run] == nobody == @destination[run]
        and every is_reader in @readers[run] { not is_reader }
    }
}
