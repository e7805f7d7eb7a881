// The allocator. The pages are divided into runs, each of which is free or is one frame. Free runs
// are listed by size class, and are merged as soon as they touch. Taking or freeing a run changes
// only it and its two neighbors, which is what keeps the intent record short.
part of region

fn Region.run_pages(self, run: Address) -> Size { Int(@field(run, :pages)) }

fn Region.is_free(self, run: Address) -> Bool { @field(run, :parties) == 0 }

// For the last run, this is the layout's records_end.
fn Region.run_after(self, run: Address) -> Address { @skip_pages(run, @run_pages(run)) }

fn Region.skip_pages(self, run: Address, pages: Size) -> Address {
  run + pages * @layout.words_per_record
}

// Plans to take a run of exactly this many pages. The caller has to set its
// parties, which marks it as used.
fn Region.take_run(self, edit intent: Intent, pages: Size) -> Address? {
  proved require intent.has_room_for(12)

  claim intent.size <= old intent.size + 12

  free = try @find_free_run(pages)
  free_pages = @run_pages(free)
  if free_pages == pages {
    @unlist_free_run(edit intent, free, free_pages)
    return free
  }

  // Taking the end of the run leaves the rest where it is, and often in the same list.
  taken = @skip_pages(free, free_pages - pages)
  @resize_free_run(edit intent, free, free_pages - pages)
  set_field(edit intent, taken, :pages, pages)
  set_field(edit intent, taken, :run_before, free)
  @set_run_before(edit intent, @skip_pages(taken, pages), taken)
  taken
}

// Returns none only if no free run is long enough.
fn Region.find_free_run(self, pages: Size) -> Address? {
  if pages > @layout.pages { return none }

  // A camera's frames are all one size, so the hole that the last one left is tried first.
  class = size_class(pages)
  head = @layout.free_list(class)
  var run = @link(head, :previous)
  if run != head and @run_pages(run) >= pages { return run }

  // Any run of a higher class is long enough.
  if @first_class_with_runs(class + 1) is some(higher) {
    return @link(@layout.free_list(higher), :previous)
  }

  // The heap is nearly full, so it's worth reading the whole list.
  while run != head {
    if @run_pages(run) >= pages { return run }
    run = @link(run, :previous)
  }

  none
}

fn Region.first_class_with_runs(self, from: Size) -> Size? {
  var class = from
  while class < @layout.classes {
    bits = @memory.word(@layout.class_bits + class / 32) >> (class % 32)
    if bits != 0 { return class + bits.trailing_zeros() }
    class = (class / 32 + 1) * 32
  }

  none
}

// Plans to free a run and merge it with its free neighbors.
fn Region.free_run(self, edit intent: Intent, run: Address) {
  proved require intent.has_room_for(14)

  claim intent.size <= old intent.size + 14

  set_field(edit intent, run, :parties, 0)
  var pages = @run_pages(run), end = @run_after(run)
  merges_forward = end < @layout.records_end and @is_free(end)
  if merges_forward {
    @unlist_free_run(edit intent, end, @run_pages(end))
    pages += @run_pages(end)
    end = @run_after(end)
  }

  before = Int(@field(run, :run_before))
  if run != @layout.first_record and @is_free(before) {
    @resize_free_run(edit intent, before, @run_pages(before) + pages)
    @set_run_before(edit intent, end, before)
  } else {
    @add_free_run(edit intent, run, pages)
    if merges_forward { @set_run_before(edit intent, end, run) }
  }
}

fn Region.set_run_before(self, edit intent: Intent, run: Address, before: Address) {
  proved require intent.has_room_for(1)

  claim intent.size <= old intent.size + 1

  if run < @layout.records_end { set_field(edit intent, run, :run_before, before) }
}

fn Region.resize_free_run(self, edit intent: Intent, run: Address, pages: Size) {
  proved require intent.has_room_for(9)

  claim intent.size <= old intent.size + 9

  old_pages = @run_pages(run)
  if size_class(pages) == size_class(old_pages) {
    set_field(edit intent, run, :pages, pages)
  } else {
    @unlist_free_run(edit intent, run, old_pages)
    @add_free_run(edit intent, run, pages)
  }
}

fn Region.add_free_run(self, edit intent: Intent, run: Address, pages: Size) {
  proved require intent.has_room_for(6)

  claim intent.size <= old intent.size + 6

  class = size_class(pages)
  @mark_class(edit intent, class, has_runs: true)
  @push_node(edit intent, @layout.free_list(class), run)
  set_field(edit intent, run, :pages, pages)
}

fn Region.unlist_free_run(self, edit intent: Intent, run: Address, pages: Size) {
  proved require intent.has_room_for(3)

  claim intent.size <= old intent.size + 3

  if @remove_node(edit intent, run) { @mark_class(edit intent, size_class(pages), has_runs: false) }
}

fn Region.mark_class(self, edit intent: Intent, class: Size, has_runs: Bool) {
  proved require intent.has_room_for(1)

  claim intent.size <= old intent.size + 1

  address = @layout.class_bits + class / 32
  bit = u32(1) << (class % 32)
  bits = @memory.planned_word(intent, address)
  marked = if has_runs { bits | bit } else { bits & ~bit }
  if marked != bits { intent.set(address, marked) }
}
