// Takes back what clients that are gone were holding.
//
// A sweep has no record of its own. It's a series of small commits, each of which leaves a sound
// heap, so one that's interrupted is simply started again.
part of region

// The clients whose seats a sweep vacated, the frames that it freed, with their total size, and the
// taken frames that it set waiting again.
pub data Swept { clients: Size = 0, frames: Size = 0, bytes: Size = 0, returned: Size = 0 }

// `gone` says, for each seat, whether to sweep it.
pub fn Region.sweep(edit self, gone: [Bool]) -> Swept {
  spec before = (old self).view()

  proved require @is_ready(), gone.size == @layout.seats

  claim never panics except [counter_is_full]
  claim @is_intact_with_same_queues(old self) and is_partly_swept(before, @view(), gone)
  claim every seat in 0..gone.size {
    gone[seat] or @view().is_seated(seat) == before.is_seated(seat)
  }

  claim if succeeds {
    @is_ready() and is_swept_below(@view(), gone, @layout.records_end)
  }

  claim if succeeds {
    every seat in 0..gone.size { not (gone[seat] and @view().is_seated(seat)) }
  }

  var swept = Swept {}
  for seat in 0..@layout.seats {
    invariant swept.clients > 0
      or every passed in 0..seat { not (gone[passed] and before.is_seated(passed)) }

    swept.clients += Int(@is_occupied(seat) and gone[seat])
  }

  if swept.clients == 0 { return swept }

  proof soundness.the_first_run(before)
  proof soundness.arrangement(before)
  var run = @frame_from(@layout.first_record)
  spec var pages = 0  // Of the frames that have been passed.
  while run < @layout.records_end {
    decreases @layout.records_end - run
    invariant @is_ready()
      and @is_intact_with_same_queues(old self)
      and @view().is_occupied == before.is_occupied
    invariant is_partly_swept(before, @view(), gone) and is_swept_below(@view(), gone, run)
    invariant run == @layout.records_end or @view().is_frame(run)
    invariant 0 <= pages and @layout.skip(@layout.first_record, pages) <= run
    invariant swept.frames + swept.returned <= pages and swept.bytes <= pages * @layout.page_size

    // Freeing this frame may merge it with the run after it, but can't move the next frame.
    proof soundness.a_run(@view(), run)
    next = @frame_from(@run_after(run))
    size = @frame_size(run)
    spec pages += @view().pages[run]
    proof scaling_keeps_order(pages, @layout.pages, @layout.words_per_record)
    prove swept.bytes + size <= pages * @layout.page_size <= @memory.bytes.size
    owner = @owner(run)
    @sweep_frame(run, gone)
    if @is_free(run) {
      swept.frames += 1
      swept.bytes += size
    } else if @queue_of(run) is not none and @owner(run) != owner {
      swept.returned += 1
    }

    run = next
  }

  // This has to come last, or a newcomer could get a seat that some frame still names.
  spec cleared = @view()
  for seat in 0..@layout.seats {
    invariant @is_ready()
      and @is_intact_with_same_queues(old self)
      and has_same_entries(cleared, @view())
    invariant every other in 0..gone.size {
      @view().is_seated(other) == (before.is_seated(other) and not (other < seat and gone[other]))
    }

    if @is_occupied(seat) and gone[seat] { @set_occupied(seat, false) }
  }

  swept
}

pub spec fn is_partly_swept(before: View, after: View, gone: [Bool]) -> Bool {
  every run in 0..before.layout.records_end {
    entry_at(after, run).is_partly_swept(entry_at(before, run), gone)
  }
}

pub spec fn is_swept_below(view: View, gone: [Bool], end: Int) -> Bool {
  every run in 0..end { entry_at(view, run).names_none_of(gone) }
}

// The first frame at or after this run, or else records_end. Two free runs never touch.
fn Region.frame_from(self, run: Address) -> Address {
  spec view = @view()

  proved require is_sound(view), run == @layout.records_end or starts_run(view, run)

  claim never panics
  claim run <= result and (result == @layout.records_end or view.is_frame(result))
  claim every passed in run..result { not view.is_frame(passed) }

  proof if run < @layout.records_end { soundness.a_run(view, run) }

  if run < @layout.records_end and @is_free(run) { @run_after(run) } else { run }
}

fn Region.sweep_frame(edit self, run: Address, gone: [Bool]) {
  spec before = (old self).view()

  proved require @is_ready(), gone.size == @layout.seats, before.is_frame(run)

  claim never panics except [counter_is_full]
  claim @is_intact_with_same_queues(old self) and @has_partly_swept(before, run, gone)
  claim if succeeds { @is_ready() and entry_at(@view(), run).names_none_of(gone) }

  proof soundness.a_run(before, run)
  if @recipient(run) is some(recipient) and gone[recipient] {
    proof entries.ending_a_gone_offer(entry_at(before, run), gone)
    @end_offer(run, @owner(run))
  }

  spec unoffered = entry_at(@view(), run)
  prove unoffered.is_partly_swept(entry_at(before, run), gone)
    and not is_in(gone, unoffered.destination)
  proof views.reading_readers(@layout, @memory.settled_words(), run, 0)
  prove without_gone(unoffered.readers, gone, 0) == unoffered.readers
  for index in 0..@layout.reader_words {
    invariant @is_ready()
      and @is_intact_with_same_queues(old self)
      and @has_partly_swept(before, run, gone)
    invariant entry_at(@view(), run)
      == Entry { ..unoffered, readers: without_gone(unoffered.readers, gone, index * 32) }

    proof entries.clearing_gone_readers(unoffered, gone, index * 32 + 32)
    @sweep_readers(run, index, gone)
  }

  // The owner goes last, so that its heir is one of the clients that remain.
  if @layout.as_seat(@owner(run)) is some(owner) and gone[owner] {
    proof entries.releasing_for_a_gone_owner(entry_at(@view(), run), gone)
    @let_go(run, owner)
  }
}

spec fn Region.has_partly_swept(self, before: View, run: Int, gone: [Bool]) -> Bool {
  entry = entry_at(@view(), run)
  has_changed(before, @view(), run, entry) and entry.is_partly_swept(entry_at(before, run), gone)
}
