// Making frames, finding them by name, and lending their bytes.
part of region

// Names a frame. Once the frame is freed it names nothing, even if its pages are used again.
pub type Frame { page: u32, generation: u64 }

pub Frame is Equal

fn Region.generation(self, run: Address) -> u64 {
  (u64(@field(run, :generation_high)) << 32) | u64(@field(run, :generation_low))
}

fn Region.frame_at(self, run: Address) -> Frame {
  Frame { page: u32(@layout.page_of(run)), generation: @generation(run) }
}

fn Region.frame_size(self, run: Address) -> Size {
  @run_pages(run) * @layout.page_size - Int(@field(run, :padding))
}

fn Region.run_of(self, frame: Frame) -> Address {
  if frame.page >= @layout.pages { fail Problem.frame_gone }
  run = @layout.record_of(frame.page)
  if @is_free(run) or @generation(run) != frame.generation { fail Problem.frame_gone }
  run
}

pub fn Region.allocate(edit self, seat: Seat, size: Size) -> Frame {
  // Even an empty frame takes a page, since its record is that page's.
  pages = max((size + @layout.page_size - 1) >> @layout.page_size.trailing_zeros(), 1)
  var intent = Intent.new()
  run = @take_run(edit intent, pages) else fail Problem.no_room
  @set_parties(edit intent, run, owner: seat, recipient: none)
  @set_field(edit intent, run, :padding, pages * @layout.page_size - size)

  generation = @generation(run) + 1
  low_half = u32.wrap(generation)
  @set_field(edit intent, run, :generation_low, low_half)
  if low_half == 0 {
    @set_field(edit intent, run, :generation_high, Int(generation >> 32))
  }

  @memory.commit(intent)
  @frame_at(run)
}

pub fn Region.readable(self, seat: Seat, frame: Frame) -> [u8] {
  size = @frame_size(@held_run(seat, frame))
  @memory.contents(@layout.offset_of(frame.page), size)
}

pub fn Region.writable(edit self, seat: Seat, frame: Frame) -> edit [u8] fails Problem {
  run = @owned_run(seat, frame)
  if @recipient(run) is not none { fail Problem.on_offer }
  if @other_reader(run, seat) is not none { fail Problem.being_read }
  size = @frame_size(run)
  @memory.contents(@layout.offset_of(frame.page), size)
}
