// Where frames are among the region's bytes.
part of region

pub proof fn a_frame_is_in_the_pages(region: Region, frame: Frame) {
  require is_sound(region.view()), region.has(frame)

  spec layout = region.layout
  spec end = frame.page + region.entry(frame).pages

  claim end <= layout.pages
  claim layout.pages_offset <= region.start_of(frame) <= region.end_of(frame)
  claim region.end_of(frame)
    <= layout.pages_offset + end * layout.page_size
    <= region.memory.bytes.size

  soundness.a_run(region.view(), region.run_for(frame))
  scaling_keeps_order(end, layout.pages, layout.words_per_record)
  scaling_keeps_order(end, layout.pages, layout.page_size)
  scaling_keeps_order(0, region.entry(frame).pages, layout.page_size)
}

pub proof fn frames_are_apart(region: Region, frame: Frame, other: Frame) {
  require is_sound(region.view()), region.has(frame), region.has(other), frame != other

  claim region.end_of(frame) <= region.start_of(other)
    or region.end_of(other) <= region.start_of(frame)

  // A page starts at most one frame, so one of the two comes first.
  if frame.page < other.page {
    a_later_frame(region, frame, other)
  } else {
    a_later_frame(region, other, frame)
  }
}

proof fn a_later_frame(region: Region, frame: Frame, later: Frame) {
  require is_sound(region.view()), region.has(frame), region.has(later), frame.page < later.page

  claim region.end_of(frame) <= region.start_of(later)

  end = frame.page + region.entry(frame).pages
  soundness.a_run(region.view(), region.run_for(frame))
  scaling_keeps_order(frame.page, later.page, region.layout.words_per_record)
  scaling_keeps_order(end, later.page, region.layout.words_per_record)
  scaling_keeps_order(end, later.page, region.layout.page_size)
}

// Whether the bookkeeping is the same, and so is each byte of the pages that's outside this frame.
pub spec fn Region.differs_only_in(self, before: Region, frame: Frame) -> Bool {
  @layout == before.layout
    and @view() == before.view()
    and @memory.bytes.size == before.memory.bytes.size
    and every at in @memory.word_count * 4..@memory.bytes.size {
      before.start_of(frame) <= at < before.end_of(frame)
        or @memory.bytes[at] == before.memory.bytes[at]
    }
}

pub proof fn other_frames_keep_their_bytes(
  before: Region,
  after: Region,
  frame: Frame,
  other: Frame,
) {
  require is_sound(before.view()), before.has(frame), before.has(other), frame != other
  require after.differs_only_in(before, frame)

  claim after.bytes_of(other) == before.bytes_of(other)

  frames_are_apart(before, frame, other)
}
