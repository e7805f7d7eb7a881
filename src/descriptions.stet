// Describes frames, for `status` and `frames`.
part of region

// A frame as the region knows it, with seats where a Status has clients.
pub data Description {
  frame: Frame,
  size: Size,
  owner: Seat?,
  recipient: Seat?,
  readers: List<Seat>,
  queue: Size? = none,
  takes: Size = 0,
}

pub spec fn Region.agrees_with(self, description: Description) -> Bool {
  entry = @entry(description.frame)
  is_queued = entry.destination >= @layout.seats
  @has(description.frame)
    and description.size == @end_of(description.frame) - @start_of(description.frame)
    and (description.owner else nobody)
      == (if entry.owner < @layout.seats { entry.owner } else { nobody })
    and (description.recipient else nobody) == (if is_queued { nobody } else { entry.destination })
    and (description.queue else nobody)
      == (if is_queued { @layout.queue_number(entry.destination) } else { nobody })
    and description.takes == (if is_queued { entry.takes } else { 0 })
    and every seat: Seat { description.readers.has(seat) == entry.has_reader(seat) }
}

pub spec fn are_all_frames(region: Region, frames: [Frame]) -> Bool {
  every at in 1..frames.size { frames[at - 1].page < frames[at].page }
    and every frame: Frame { frames.has(frame) == region.has(frame) }
}

pub fn Region.describe(self, frame: Frame) -> Description {
  proved require is_sound(@view())

  claim never panics
  claim succeeds == @has(frame)
  claim if succeeds { result.frame == frame and @agrees_with(result) }

  @describe_run(@run_of(frame))
}

// Lists the frames in the order of their pages.
pub fn Region.describe_all(self) -> List<Description> {
  proved require is_sound(@view())

  claim never panics
  claim every description in result { @agrees_with(description) }
  claim are_all_frames(self, result.map(description => description.frame))

  proof soundness.the_first_run(@view())

  var described = List<Description>(), run = @frame_from(@layout.first_record)
  while run < @layout.records_end {
    decreases @layout.records_end - run
    invariant run == @layout.records_end or @view().is_frame(run)
    invariant every description in described {
      @agrees_with(description) and @run_for(description.frame) < run
    }

    invariant every at in 1..described.size {
      described[at - 1].frame.page < described[at].frame.page
    }

    invariant every frame: Frame {
      if @has(frame) and @run_for(frame) < run {
        described.any(description => description.frame == frame)
      }
    }

    proof soundness.a_run(@view(), run)
    described.push(@describe_run(run))
    run = @frame_from(@run_after(run))
  }

  described
}

fn Region.describe_run(self, run: Address) -> Description {
  proved require is_sound(@view()), @layout.is_record(run), @view().is_frame(run)

  claim never panics
  claim @run_for(result.frame) == run and @agrees_with(result)

  queue = @queue_of(run)
  Description {
    frame: @frame_at(run),
    size: @frame_size(run),
    owner: @layout.as_seat(@owner(run)),
    recipient: @recipient(run),
    readers: @readers(run),
    queue,
    takes: if queue is none { 0 } else { @takes(run) },
  }
}
