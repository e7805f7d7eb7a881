// Reserving, splitting and merging runs all leave the pages covered once.
part of soundness

pub proof fn a_run_is_a_tile(runs: Runs, starts: [Bool], run: Int) {
  require runs.are_tiles(starts), 0 <= run < starts.size, starts[run]

  claim starts.size == runs.layout.records_end and runs.meets_neighbors(starts, run)
  claim every inner in run + 1..runs.end(run) { not starts[inner] and not runs.is_frame[inner] }
  claim every earlier in 0..run {
    if starts[earlier] { runs.end(earlier) <= run }
  }

  claim runs.pages[run] <= runs.layout.pages
}

pub proof fn frames_start_runs(runs: Runs, starts: [Bool]) {
  require runs.are_tiles(starts)

  claim starts.size == runs.layout.records_end and starts[runs.layout.first_record]
  claim every run in 0..starts.size {
    if runs.is_frame[run] { starts[run] }
  }
}

// There's only one way to read the records as runs.
proof fn starts_are_unique(runs: Runs, starts: [Bool]) {
  require runs.are_tiles(starts)

  claim runs.starts() == starts

  // The first run and the frames are starts, and each other start comes straight after a frame.
  frames_start_runs(runs, starts)
}

proof fn reserving_a_tile(runs: Runs, starts: [Bool], run: Int, after: Runs) {
  require runs.are_tiles(starts),
    starts.size == runs.pages.size,
    0 <= run < starts.size,
    starts[run]
  require after == Runs { ..runs, is_frame: runs.is_frame.with_item_at(run, true) }

  claim after.are_tiles(starts)

  unfold runs.are_tiles(starts)
}

// The run at `free` keeps `rest` pages, and those after them become a frame.
proof fn splitting_a_tile(runs: Runs, starts: [Bool], free: Int, rest: Int, after: Runs) {
  spec reserved = runs.layout.skip(free, rest)

  require runs.are_tiles(starts), starts.size == runs.pages.size, 0 <= free < starts.size
  require starts[free], 0 < rest < runs.pages[free]
  require after == Runs {
    layout: runs.layout,
    is_frame: put(runs.is_frame, reserved, true),
    pages: put(put(runs.pages, free, rest), reserved, runs.pages[free] - rest),
    before: put(put(runs.before, reserved, free), runs.end(free), reserved),
  }

  claim after.are_tiles(put(starts, reserved, true))

  a_split_is_inside(runs, starts, free, rest)
  new_starts = put(starts, reserved, true)
  prove after.end(free) == reserved and after.end(reserved) == runs.end(free)
  prove every run in 0..starts.size {
    run == free or run == reserved or after.end(run) == runs.end(run)
  }

  prove every run in 0..starts.size {
    if new_starts[run] { after.meets_neighbors(new_starts, run) }
  }
}

pub proof fn a_split_is_inside(runs: Runs, starts: [Bool], free: Int, rest: Int) {
  require runs.are_tiles(starts), starts.size == runs.pages.size, 0 <= free < starts.size
  require starts[free], 0 < rest < runs.pages[free]

  spec reserved = runs.layout.skip(free, rest)

  claim free < reserved < runs.end(free) <= starts.size and runs.layout.is_record(reserved)
  claim not starts[reserved] and not runs.is_frame[reserved]
}

// Where the free run starts that a frame's pages will be part of, and how long it is.
pub spec fn Runs.merged_start(self, run: Int) -> Int {
  require 0 <= run < @pages.size

  if run != @layout.first_record and @is_frame.get(@before[run]) == false {
    @before[run]
  } else {
    run
  }
}

pub spec fn Runs.merged_pages(self, run: Int) -> Int {
  require 0 <= run < @pages.size

  start = @merged_start(run)
  (if start == run { 0 } else { @pages[start] })
    + @pages[run]
    + if @is_frame.get(@end(run)) == false { @pages[@end(run)] } else { 0 }
}

spec fn Runs.merged_starts(self, starts: [Bool], run: Int) -> [Bool] {
  require 0 <= run < @pages.size

  kept = if @is_frame.get(@end(run)) == false { put(starts, @end(run), false) } else { starts }
  put(kept, run, @merged_start(run) == run)
}

proof fn merging_tiles(runs: Runs, starts: [Bool], run: Int, after: Runs) {
  spec start = runs.merged_start(run)
  spec end = runs.layout.skip(start, runs.merged_pages(run))

  require runs.are_tiles(starts), starts.size == runs.pages.size, 0 <= run < starts.size
  require runs.is_frame[run]
  require after == Runs {
    layout: runs.layout,
    is_frame: put(runs.is_frame, run, false),
    pages: put(runs.pages, start, runs.merged_pages(run)),
    before: put(runs.before, end, start),
  }

  claim after.are_tiles(runs.merged_starts(starts, run))

  a_run_is_a_tile(runs, starts, run)
  a_run_is_a_tile(runs, starts, start)
  last = if runs.is_frame.get(runs.end(run)) == false { runs.end(run) } else { run }
  a_run_is_a_tile(runs, starts, last)
  new_starts = runs.merged_starts(starts, run)
  prove after.end(start) == end == runs.end(last)
  prove every other in 0..starts.size { other == start or after.end(other) == runs.end(other) }

  // Only the starts inside the merged run are lost, so every run still meets its neighbors.
  prove every other in 0..starts.size {
    new_starts[other] == (starts[other] and not (start < other < end))
  }

  // The merged run meets its neighbors.
  prove after.meets_neighbors(new_starts, start)

  // So does each of the others.
  prove every other in 0..starts.size {
    if new_starts[other] { after.meets_neighbors(new_starts, other) }
  } by {
    a_run_is_a_tile(runs, starts, other)
  }

  prove every other in 0..starts.size {
    every later in other + 1..starts.size {
      if new_starts[other] and new_starts[later] { after.end(other) <= later }
    }
  } by {
    a_run_is_a_tile(runs, starts, other)
  }
}
