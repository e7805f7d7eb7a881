// Making frames, finding them by name, and lending their bytes.
part of region

// Names a frame. Once the frame is freed it names nothing, even if its pages are used again.
pub type Frame { key: u32, page: u32, generation: u64 }

pub Frame is Equal

pub Frame is Shown {
  fn text(self) -> Text { "k{@key}p{@page}g{@generation}" }
}

// So a log never takes one frame for another.
pub proof fn names_print_apart(frame: Frame, other: Frame) {
  claim ("{frame}" == "{other}") == (frame == other)
}

// Whether this frame came from another heap.
pub spec fn Region.is_foreign(self, frame: Frame) -> Bool { frame.key != @key }

pub fn Region.check_key(self, frame: Frame) fails Problem {
  if frame.key != @key { fail Problem.wrong_heap }
}

// The address of the record of a frame's first page.
pub spec fn Region.run_for(self, frame: Frame) -> Int {
  @layout.skip(@layout.first_record, frame.page)
}

pub spec fn Region.entry(self, frame: Frame) -> Entry { entry_at(@view(), @run_for(frame)) }

pub spec fn Region.has(self, frame: Frame) -> Bool {
  not @is_foreign(frame)
    and @view().is_frame(@run_for(frame))
    and @entry(frame).generation == frame.generation
}

// Whether this frame was made, and has since been freed.
pub spec fn Region.has_freed(self, frame: Frame) -> Bool {
  frame.generation <= @entry(frame).generation and not @has(frame)
}

// Where a frame's bytes start and end in the region.
pub spec fn Region.start_of(self, frame: Frame) -> Int {
  @layout.pages_offset + frame.page * @layout.page_size
}

pub spec fn Region.end_of(self, frame: Frame) -> Int {
  @start_of(frame) + @entry(frame).pages * @layout.page_size - @entry(frame).padding
}

pub spec fn Region.bytes_of(self, frame: Frame) -> [u8] {
  skipped = @memory.word_count * 4
  @memory.bytes[skipped..].slice(@start_of(frame) - skipped, @end_of(frame) - skipped) else []
}

fn Region.generation(self, run: Address) -> u64 {
  proved require @layout.is_record(run)

  claim never panics
  claim result == entry_at(@view(), run).generation

  (u64(@field(run, :generation_high)) << 32) | u64(@field(run, :generation_low))
}

fn Region.frame_at(self, run: Address) -> Frame {
  proved require @layout.is_record(run)

  claim never panics
  claim @run_for(result) == run and result.generation == entry_at(@view(), run).generation
  claim not @is_foreign(result)

  Frame { key: @key, page: u32(@layout.page_of(run)), generation: @generation(run) }
}

fn Region.frame_size(self, run: Address) -> Size {
  proved require is_sound(@view()), @view().is_frame(run)

  claim never panics
  claim result == @view().pages[run] * @layout.page_size - @view().padding[run]

  proof { soundness.a_run(@view(), run) }

  @run_pages(run) * @layout.page_size - Int(@field(run, :padding))
}

fn Region.run_of(self, frame: Frame) -> Address {
  proved require is_sound(@view())

  claim never panics
  claim succeeds == @has(frame)
  claim if succeeds { result == @run_for(frame) and @layout.is_record(result) }

  proof {
    scaling_keeps_order(frame.page, @layout.pages, @layout.words_per_record)
  }

  @check_key(frame)
  if frame.page >= @layout.pages { fail Problem.frame_gone }
  run = @layout.record_of(frame.page)
  if @is_free(run) or @generation(run) != frame.generation { fail Problem.frame_gone }
  run
}

// Whether a page that started no frame now starts a new one, and nothing else has changed.
pub spec fn has_allocated(before: View, after: View, run: Int, seat: Int, size: Int) -> Bool {
  entry = entry_at(after, run)
  not before.is_frame(run)
    and has_changed(before, after, run, entry)
    and entry.generation == entry_at(before, run).generation + 1
    and entry.pages == pages_for(before.layout, size)
    and entry.pages * before.layout.page_size - entry.padding == size
    and entry.owner == seat
    and entry.destination == nobody
    and not entry.readers.has(true)
}

pub spec fn pages_for(layout: Layout, size: Int) -> Int {
  opaque

  max((size + layout.page_size - 1) / layout.page_size, 1)
}

pub fn Region.allocate(edit self, seat: Seat, size: Size) -> Frame {
  spec before = (old self).view()

  proved require @is_ready(), before.is_seated(seat)

  claim never panics except [counter_is_full]
  claim @is_intact_with_same_queues(old self)
  claim @view() == before
    or any run in 0..@layout.records_end { has_allocated(before, @view(), run, seat, size) }
  claim if succeeds {
    @has(result) and has_allocated(before, @view(), @run_for(result), seat, size)
  }

  claim never fails :killed
  claim (fails Problem(_)) == not has_room(before, pages_for(@layout, size))

  // Even an empty frame takes a page, since its record is that page's.
  pages = max((size + @layout.page_size - 1) >> @layout.page_size.trailing_zeros(), 1)
  prove pages == pages_for(@layout, size)
  var intent = @memory.new_intent()
  run = @reserve_run(edit intent, pages) else fail Problem.no_room
  spec reserved = @planned(intent)
  @set_parties(edit intent, run, owner: seat, destination: none)
  @set_field(edit intent, run, :padding, pages * @layout.page_size - size)

  generation = @generation(run).checked_add(1) else counter_is_full()
  low_half = u32.wrap(generation)
  @set_field(edit intent, run, :generation_low, low_half)
  if low_half == 0 {
    @set_field(edit intent, run, :generation_high, Int(generation >> 32))
  }

  spec after = @planned(intent)
  proof soundness.changing_holders(reserved.with_parties(run, 0, nobody), after)
  prove entry_at(after, run).generation == generation by {
    views.reading_a_record(@layout, @memory.settled_words(), run)
  }

  prove has_allocated(before, after, run, seat, size)
  prove after.destination == before.destination and after.queue_length == before.queue_length
  prove is_sound(after)
  @memory.commit(intent)
  @frame_at(run)
}

// The size of a frame, if this seat may read it.
pub fn Region.readable_size(self, seat: Seat, frame: Frame) -> Size fails Problem {
  proved require is_sound(@view()), seat < @layout.seats

  claim never panics
  claim succeeds == (@has(frame) and @entry(frame).is_held_by(seat))
  claim if succeeds { result == @end_of(frame) - @start_of(frame) }

  @frame_size(@held_run(seat, frame))
}

pub fn Region.contents(self, frame: Frame, size: Size) -> edit [u8] {
  @memory.contents(@layout.offset_of(frame.page), size)
}

// The size of a frame, if this seat may write to it.
pub fn Region.writable_size(self, seat: Seat, frame: Frame) -> Size fails Problem {
  proved require @is_ready(), seat < @layout.seats

  claim never panics
  claim succeeds == (@has(frame) and @entry(frame).is_only_for(seat))
  claim if succeeds { result == @end_of(frame) - @start_of(frame) }

  run = @owned_run(seat, frame)
  @check_not_offered_or_queued(run)
  if @first_reader(run, besides: seat) is not none { fail Problem.being_read }
  @frame_size(run)
}
