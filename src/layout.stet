// Where everything is in the region. In order, it has:
//
//   the intent record
//   a seat for each client
//   the head and the length of each queue
//   a bit for each size class, which is set if the class has a free run
//   the head of each size class's list of free runs
//   a record for each page
//   the pages, starting at a multiple of the page size
//
// No bookkeeping is kept in the pages, so nothing that a client puts in a frame can damage the
// heap.
import ./journal { Address, intent_words }

// A frame's unused bytes, which are at most a page, are counted in one word.
pub type PageSize = Int where 1 <= it <= 1 << 31 and it.is_power_of_two()

// A frame's owner and destination share one word, and 0 stands for nobody.
pub type ClientCount = Int where 1 <= it <= 0xffff

// A client's position in the table of seats.
pub type Seat = Int where 0 <= it < 0xffff

// A frame's owner or destination, which is a seat or a queue. The queues come after the last seat.
pub type Party = Int where 0 <= it < 0xffff

// A queue's length is counted in one word.
pub type QueueLimit = Int where 1 <= it <= 0xffff_ffff

pub type SizeProblem = too_small | too_many_pages | too_many_queues

SizeProblem is Shown {
  fn text(self) -> Text {
    match self {
      :too_small => "the region is too small for its bookkeeping and one page"
      :too_many_pages => "the region's bookkeeping would exceed 16 GiB, so raise page_size"
      :too_many_queues => "there are more than 65,535 seats and queues, so lower max_clients"
    }
  }
}

// A list's head, like each of its members, starts with the next and previous links.
const link_words = 2

// A seat has the head of its inbox, and then a word that says whether it's occupied. A queue is
// laid out in the same way, with its length in that word.
const seat_words = link_words + 1

// A page's record has its links, then these fields, and last, in a heap with queues, its frame's
// count of takes. That has no fixed offset, since it follows the readers, so takes_word finds it.
// Only the first page of a run uses its record, except that every page remembers its generation.
pub table Field   | offset: Size {
  pages           | 2  // The length of the run.
  run_before      | 3  // The address of the run that ends where this one starts.
  parties         | 4  // The owner and the destination. It's 0 unless a frame starts here.
  padding         | 5  // The bytes at the end of the last page that aren't part of the frame.
  generation_low  | 6  // These two count the frames that have started at this page.
  generation_high | 7
  readers         | 8  // A bit for each seat, in as many words as that takes.
}

pub type Layout {
  pub readonly page_size: PageSize,
  pub readonly seats: ClientCount,
  pub readonly queues: Size,
  pub readonly queue_limits: List<QueueLimit>,
  pub readonly classes: Size,
  pub readonly pages: Size,
  pub readonly reader_words: Size,
  pub readonly words_per_record: Size,
  pub readonly class_bits: Address,
  pub readonly free_lists: Address,
  // The page records are at the addresses from first_record up to records_end.
  pub readonly first_record: Address,
  pub readonly records_end: Address,
  // This one is in bytes.
  pub readonly pages_offset: Size,
}
  claim @queues == @queue_limits.size and @seats + @queues <= 0xffff
  // Each part starts where the one before it ends, and has room for all that it holds.
  claim @class_bits == intent_words + (@seats + @queues) * seat_words
  claim @free_lists == @class_bits + @classes.ceil_div(32)
  claim @first_record == @free_lists + @classes * link_words
  claim @records_end == @first_record + @pages * @words_per_record
  claim @pages_offset >= @records_end * 4
  claim @reader_words == @seats.ceil_div(32)
  claim @words_per_record == 8 + @reader_words + Int(@queues > 0)
  claim @pages >= 1 and size_class(@pages) < @classes

// Fits as many pages as it can into a region of this many bytes.
pub fn Layout.new(
  size: Size,
  page_size: PageSize,
  seats: ClientCount,
  queue_limits: [QueueLimit] = [],
) -> Layout fails SizeProblem {
  claim if succeeds { result.page_size == page_size and result.seats == seats }
  claim if succeeds { result.queue_limits == queue_limits }
  claim if succeeds {
    result.pages_offset + result.pages * page_size <= size and result.fills(size)
  }

  queues = queue_limits.size
  if seats + queues > 0xffff { fail :too_many_queues }
  reader_words = seats.ceil_div(32)
  words_per_record = Field.readers.offset + reader_words + Int(queues > 0)
  classes = size_class(size / page_size) + 1
  class_bits = intent_words + (seats + queues) * seat_words
  free_lists = class_bits + classes.ceil_div(32)
  first_record = free_lists + classes * link_words

  // The pages have to be aligned, so a part of a page at the region's end can't be used.
  usable = size.round_down(page_size)
  pages = (usable - first_record * 4) / (page_size + words_per_record * 4)
  if pages < 1 { fail :too_small }
  records_end = Address.of(first_record + pages * words_per_record) else fail :too_many_pages
  pages_offset = (records_end * 4).round_up(page_size)
  proof higher_class_is_longer(size / page_size, pages)

  // Without these steps the prover needs a long search, which fails in an importer's release.
  proof {
    prove records_end * 4 + pages * page_size <= usable
    aligned_pages_fit(pages_offset, pages, page_size, usable)
  }

  Layout {
    page_size,
    seats,
    queues,
    queue_limits,
    classes,
    pages,
    reader_words,
    words_per_record,
    class_bits,
    free_lists,
    first_record,
    records_end,
    pages_offset,
  }
}

pub fn inbox(party: Party) -> Address { intent_words + party * seat_words }

pub fn occupied_flag(seat: Seat) -> Address { inbox(seat) + link_words }

pub fn Layout.queue_party(self, queue: Size) -> Party { @seats + queue }

pub fn Layout.as_seat(self, party: Party) -> Seat? {
  if party < @seats { party } else { none }
}

pub fn Layout.as_queue(self, party: Party) -> Size? { Size.of(party - @seats) }

pub fn Layout.queue_head(self, queue: Size) -> Address { inbox(@queue_party(queue)) }

pub fn Layout.length_word(self, queue: Size) -> Address { @queue_head(queue) + link_words }

// A heap with no queues has no such word.
pub fn Layout.takes_word(self, record: Address) -> Address {
  record + Field.readers.offset + @reader_words
}

pub fn Layout.free_list(self, class: Size) -> Address { @free_lists + class * link_words }

pub fn Layout.record_of(self, page: Size) -> Address { @first_record + page * @words_per_record }

pub fn Layout.page_of(self, record: Address) -> Size {
  (record - @first_record) / @words_per_record
}

// Where a page starts in the region, in bytes.
pub fn Layout.offset_of(self, page: Size) -> Size {
  claim result == @pages_offset + page * @page_size

  @pages_offset + page * @page_size
}

// Free runs are listed by length. Each length up to 15 has a class of its own, and after that
// there are eight classes for each doubling.
pub fn size_class(pages: Size) -> Size {
  dropped_bits = max(pages.bit_width() - 4, 0)
  dropped_bits * 8 + (pages >> dropped_bits)
}

// The allocator relies on this when it picks a run from a higher class without reading its length.
pub proof fn higher_class_is_longer(pages: Size, other: Size) {
  claim if size_class(other) > size_class(pages) { other > pages }
}

// The definitions from here on are only for claims.

// Whether a region of this size has no room for one more page, with its record.
pub spec fn Layout.fills(self, size: Int) -> Bool {
  (@records_end + @words_per_record) * 4 + (@pages + 1) * @page_size > size - size % @page_size
}

// Aligned pages can't overrun an aligned end by less than a page.
proof fn aligned_pages_fit(start: Int, pages: Int, page_size: Int, end: Int) {
  require page_size >= 1, start % page_size == 0, end % page_size == 0
  require start + pages * page_size < end + page_size

  claim start + pages * page_size <= end

  // Both ends are a whole number of pages, so it's enough to compare those numbers.
  scaling_keeps_order(end / page_size, start / page_size + pages, page_size)
}

pub spec fn Layout.is_record(self, address: Int) -> Bool {
  opaque

  claim if result {
    @first_record <= address and address + @words_per_record <= @records_end
  }

  @first_record <= address <= @records_end - @words_per_record
    and (address - @first_record) % @words_per_record == 0
}

// Whether this is the head of an inbox, a queue or a list of free runs.
pub spec fn Layout.is_head(self, address: Int) -> Bool {
  (intent_words <= address < @class_bits and (address - intent_words) % seat_words == 0)
    or (@free_lists <= address < @first_record and (address - @free_lists) % link_words == 0)
}

// Whether a pair of links starts here.
pub spec fn Layout.is_node(self, address: Int) -> Bool { @is_head(address) or @is_record(address) }

pub spec fn Layout.class_head(self, class: Int) -> Int { @free_lists + class * link_words }

pub spec fn inbox_head(party: Int) -> Int { intent_words + party * seat_words }

// The party that stands for a queue. The code has queue_party, and the proofs check that they
// agree.
pub spec fn Layout.party_of(self, queue: Int) -> Int { @seats + queue }

// The queue that a party stands for. It's negative for a seat.
pub spec fn Layout.queue_number(self, party: Int) -> Int { party - @seats }

pub spec fn Layout.is_queue(self, party: Int) -> Bool { @seats <= party < @seats + @queues }

pub spec fn Layout.skip(self, record: Int, pages: Int) -> Int { record + pages * @words_per_record }

// The records of a run's pages are evenly spaced.
pub proof fn skipping_pages(layout: Layout, record: Int, pages: Int) {
  require layout.is_record(record), pages >= 0

  spec end = layout.skip(record, pages)

  claim if pages > 0 { end > record } else { end == record }
  claim if end < layout.records_end { layout.is_record(end) }
  claim if end <= layout.records_end { pages <= layout.pages }

  page = (record - layout.first_record) / layout.words_per_record
  index_splits(page + pages, 0, layout.words_per_record)
}

pub proof fn first_is_a_record(layout: Layout) { claim layout.is_record(layout.first_record) }

// The size class of a run that fits in the heap.
pub spec fn Layout.class_of(self, pages: Int) -> Int {
  opaque

  claim 0 <= result < @classes
  claim if 0 <= pages <= @pages { result == size_class(pages) }

  if not (0 <= pages <= @pages) { return 0 }
  proof higher_class_is_longer(@pages, pages)
  size_class(pages)
}

pub proof fn a_class_has_a_list(layout: Layout, pages: Size) {
  require pages <= layout.pages

  claim size_class(pages) == layout.class_of(pages) and size_class(pages) < layout.classes
  claim layout.is_head(layout.class_head(size_class(pages)))
}
