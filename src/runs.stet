// The allocator. The pages are divided into runs, each of which is free or is one frame. Free runs
// are listed by size class, and are merged as soon as they touch. Reserving or freeing a run
// changes only it and its two neighbors, which is what keeps the intent record short.
part of region

fn Region.run_pages(self, run: Address) -> Size {
  proved require @layout.is_record(run)

  claim never panics
  claim result == @view().pages[run]

  Int(@field(run, :pages))
}

fn Region.is_free(self, run: Address) -> Bool {
  proved require @layout.is_record(run)

  claim never panics
  claim result == (@view().owner[run] == nobody and @view().destination[run] == nobody)

  @field(run, :parties) == 0
}

// For the last run, this is the layout's records_end.
fn Region.run_after(self, run: Address) -> Address {
  proved require @layout.is_record(run), runs_of(@view()).end(run) <= @layout.records_end

  claim never panics
  claim result == runs_of(@view()).end(run)

  @skip_pages(run, @run_pages(run))
}

fn Region.skip_pages(self, run: Address, pages: Size) -> Address {
  run + pages * @layout.words_per_record
}

// Plans to reserve a run of exactly this many pages. The caller has to set its parties, which marks
// it as used.
fn Region.reserve_run(self, edit intent: Intent, pages: Size) -> Address? {
  proved require @has_room_in(intent, 12), @planned(intent) == @view()
  proved require is_sound(@view()), pages >= 1

  claim never panics
  claim intent.size <= old intent.size + 12
  claim if result is some(run) { has_reserved(@view(), @planned(intent), run, pages) }
  claim (result is none) == not has_room(@view(), pages)

  free = try @find_free_run(pages)
  proof soundness.a_run(@view(), free)
  proof soundness.arrangement(@view())
  free_pages = @run_pages(free)
  if free_pages == pages {
    @unlist_free_run(edit intent, free, free_pages)
    proof soundness.reserving_a_whole_run(@view(), free)
    return free
  }

  // Reserving the end of the run leaves the rest where it is, and often in the same list.
  reserved = @skip_pages(free, free_pages - pages)
  proof soundness.splitting_a_run(@view(), free, pages)
  proof if runs_of(@view()).end(free) < @layout.records_end {
    soundness.a_run(@view(), runs_of(@view()).end(free))
  }

  @resize_free_run(edit intent, free, free_pages - pages)
  @set_field(edit intent, reserved, :pages, pages)
  @set_field(edit intent, reserved, :run_before, free)
  @set_run_before(edit intent, @skip_pages(reserved, pages), reserved)
  reserved
}

// Returns none only if no free run is long enough.
fn Region.find_free_run(self, pages: Size) -> Address? {
  spec view = @view()

  proved require is_sound(view)

  claim never panics
  claim if result is some(free) { is_free_run(view, free) and view.pages[free] >= pages }
  claim if result is none { not has_room(view, pages) }

  proof soundness.every_free_run(view)
  if pages > @layout.pages { return none }

  // A camera's frames are all one size, so the hole that the last one left is tried first.
  class = size_class(pages)
  head = @layout.free_list(class)
  proof soundness.a_class(view, @layout.class_of(pages))
  proof soundness.a_member(view, head)
  var run = @link(head, :previous)
  if run != head and @run_pages(run) >= pages { return run }

  // Any run of a higher class is long enough. Cutting the oldest keeps small frames together. The
  // newest is often a large frame's hole, and each small frame would spoil another of those.
  if @first_class_with_runs(class + 1) is some(higher) {
    proof soundness.finding_a_higher_class(view, pages, higher)

    return @link(@layout.free_list(higher), :next)
  }

  // No higher class has a run, because the heap is nearly full or its free pages are scattered.
  // An older run of this class may still fit, so the whole list is read before refusing.
  spec var passed = List<Int>()
  while run != head {
    decreases @layout.records_end - passed.size
    invariant home_of(view, run) == head and soundness.has_walked_back(view, head, passed, run)
    invariant every node in passed { view.pages[node] < pages }

    // Only one node comes after each, so the walk can't meet any of them twice.
    invariant passed.all_distinct(node => node) and view.next[run] == (passed.last() else head)
    invariant every node in passed { view.next[node] != (passed.last() else head) }

    proof soundness.a_member(view, run)
    proof pigeonhole_in_range(passed + [run], node => node, 0, @layout.records_end)
    if @run_pages(run) >= pages { return run }
    spec passed = passed + [run]
    run = @link(run, :previous)
  }

  proof soundness.finding_no_room(view, pages, passed)
  none
}

fn Region.first_class_with_runs(self, from: Size) -> Size? {
  claim never panics

  claim if result is some(first) {
    from <= first < @view().has_runs.size and @view().has_runs[first]
  }

  claim every class in from..(result else @layout.classes) { not @view().has_runs[class] }

  var class = from
  while class < @layout.classes {
    invariant from <= class
      and every passed in from..min(class, @view().has_runs.size) { not @view().has_runs[passed] }

    bits = @memory.word(@layout.class_bits + class / 32) >> (class % 32)
    proof {
      views.reading_class_bits(@layout, @memory.settled_words(), class / 32)
      views.the_next_bit(
        @view().has_runs,
        class,
        @memory.settled_words()[@layout.class_bits + class / 32],
      )
    }

    if bits != 0 { return class + bits.trailing_zeros() }
    class = (class / 32 + 1) * 32
  }

  none
}

// Plans to free a run and merge it with its free neighbors.
fn Region.free_run(self, edit intent: Intent, run: Address) {
  proved require @has_room_in(intent, 14), is_sound(@view())
  proved require @view().is_frame(run) and @view().destination[run] == nobody
  proved require @planned(intent) == View { ..@view(), readers: @planned(intent).readers }

  claim never panics
  claim intent.size <= old intent.size + 14
  claim is_arranged(@planned(intent))
  claim has_same_backlogs(@view(), @planned(intent))
  claim has_same_frames(@planned(old intent).with_parties(run, nobody, nobody), @planned(intent))

  spec view = @planned(intent)
  proof {
    soundness.changing_holders(@view(), view)
    soundness.a_run(view, run)
    soundness.freeing(view, run)
  }

  @set_field(edit intent, run, :parties, 0)
  var pages = @run_pages(run), end = @run_after(run)
  proof if end < @layout.records_end { soundness.a_run(view, end) }
  merges_forward = end < @layout.records_end and @is_free(end)
  if merges_forward {
    @unlist_free_run(edit intent, end, @run_pages(end))
    pages += @run_pages(end)
    end = @run_after(end)
  }

  prove @planned(intent) == soundness.without_next_run(view, run)
  before = Int(@field(run, :run_before))
  proof if end < @layout.records_end { soundness.a_run(view, end) }
  proof if run != @layout.first_record { soundness.a_run(view, before) }
  spec (start, total) = (runs_of(view).merged_start(run), runs_of(view).merged_pages(run))
  prove end == @layout.skip(start, total)
  if run != @layout.first_record and @is_free(before) {
    prove start == before and total == view.pages[before] + pages
    @resize_free_run(edit intent, before, @run_pages(before) + pages)
    @set_run_before(edit intent, end, before)
  } else {
    prove start == run and total == pages
    @add_free_run(edit intent, run, pages)
    if merges_forward { @set_run_before(edit intent, end, run) }
  }

  prove @planned(intent) == soundness.freed(view, run)
}

fn Region.set_run_before(self, edit intent: Intent, run: Address, before: Address) {
  proved require @has_room_in(intent, 1), run >= @layout.records_end or @layout.is_record(run)

  claim never panics
  claim intent.size <= old intent.size + 1
  claim @planned(intent) == @planned(old intent).with_run_before(run, before)

  if run < @layout.records_end { @set_field(edit intent, run, :run_before, before) }
}

fn Region.resize_free_run(self, edit intent: Intent, run: Address, pages: Size) {
  proved require @has_room_in(intent, 9), @has_nodes(intent)
  proved require @layout.is_record(run), pages <= @layout.pages
  proved require @planned(intent).pages[run] == @view().pages[run] <= @layout.pages

  claim never panics
  claim intent.size <= old intent.size + 9
  claim @planned(intent) == @planned(old intent).resized(run, pages)

  old_pages = @run_pages(run)
  if size_class(pages) == size_class(old_pages) {
    @set_field(edit intent, run, :pages, pages)
  } else {
    @unlist_free_run(edit intent, run, old_pages)
    @add_free_run(edit intent, run, pages)
  }
}

fn Region.add_free_run(self, edit intent: Intent, run: Address, pages: Size) {
  proved require @has_room_in(intent, 6), @has_nodes(intent)
  proved require @layout.is_record(run), pages <= @layout.pages

  claim never panics
  claim intent.size <= old intent.size + 6
  claim @planned(intent) == @planned(old intent).added(run, pages)

  class = size_class(pages)
  proof layouts.a_class_has_a_list(@layout, pages)
  @mark_class(edit intent, class, has_runs: true)
  @push_node(edit intent, @layout.free_list(class), run)
  @set_field(edit intent, run, :pages, pages)
}

fn Region.unlist_free_run(self, edit intent: Intent, run: Address, pages: Size) {
  proved require @has_room_in(intent, 3), @has_nodes(intent)
  proved require @layout.is_record(run), pages <= @layout.pages

  claim never panics
  claim intent.size <= old intent.size + 3
  claim @planned(intent) == @planned(old intent).unlisted(run, @layout.class_of(pages))
  claim @has_nodes(intent)

  proof layouts.a_class_has_a_list(@layout, pages)
  if @remove_node(edit intent, run) { @mark_class(edit intent, size_class(pages), has_runs: false) }
}

fn Region.mark_class(self, edit intent: Intent, class: Size, has_runs: Bool) {
  proved require @has_room_in(intent, 1), class < @layout.classes

  claim never panics
  claim intent.size <= old intent.size + 1
  claim @planned(intent) == @planned(old intent).marked(class, has_runs)

  address = @layout.class_bits + class / 32
  bit = u32(1) << (class % 32)
  bits = @memory.planned_word(intent, address)
  marked = if has_runs { bits | bit } else { bits & ~bit }
  proof {
    views.reading_class_bits(@layout, @planned_words(intent), class / 32)
    views.changing_a_bit(@planned(intent).has_runs, class, bits, has_runs)
    views.writing_class_bits(@layout, @planned_words(intent), class / 32, marked)
  }

  if marked != bits { intent.set(address, marked) }
}
