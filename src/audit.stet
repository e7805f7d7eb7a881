// Reads the whole heap, to check its bookkeeping and to account for its bytes.
part of region

// Where the region's bytes are. Each byte is in exactly one of these.
pub data Ledger {
  // Everything before the first page.
  bookkeeping: Size = 0,
  // In frames that are in a queue, whether they're waiting or taken.
  queued: Size = 0,
  // In other frames that a living client owns, reads or has been offered.
  held: Size = 0,
  // In the remaining frames, which the next sweep will free.
  abandoned: Size = 0,
  // The rest of each frame's last page, and anything after the region's last page.
  padding: Size = 0,
  free: Size = 0,
}

pub fn Ledger.total(self) -> Size {
  @bookkeeping + @queued + @held + @abandoned + @padding + @free
}

// Frames are counted by walking the pages, and free bytes by walking the free lists, so the total
// is right only if the two agree. Any flaw is a panic, which a sound heap never reaches.
pub fn Region.audit(self, is_alive: [Bool]) -> Ledger {
  spec view = @view()

  proved require is_sound(view), is_alive.size == @layout.seats

  claim never panics
  claim result.total() == @memory.bytes.size
  claim if is_owned_by(view, is_alive) { result.abandoned == 0 }

  // These are the runs that should be in some list, and haven't yet been found there.
  var unlisted = Set<Address>()
  var ledger = @count_runs(edit unlisted, is_alive)
  @count_free_runs(edit ledger, edit unlisted)
  for party in 0..@layout.seats + @layout.queues {
    invariant has_lists_between(view, unlisted, layouts.inbox_head(party), @layout.class_bits)

    runs = @check_list(inbox(party), edit unlisted)
    prove every run in runs { view.destination[run] == party }
    check(runs.all(run => @destination(run) == party), "a run is in the wrong inbox or queue")
  }

  for queue in 0..@layout.queues {
    check(@queued_frames(queue).size == @queue_length(queue), "a queue's length is wrong")
  }

  prove unlisted.is_empty() or unlisted.has(unlisted.keys()[0])
  prove unlisted.is_empty()
  prove ledger.total() == @memory.bytes.size
  check(unlisted.is_empty(), "a run is missing from its list")
  check(ledger.total() == @memory.bytes.size, "the bytes don't add up")
  ledger
}

// Counts everything but the free runs.
fn Region.count_runs(self, edit unlisted: Set<Address>, is_alive: [Bool]) -> Ledger {
  spec view = @view()

  proved require is_sound(view), is_alive.size == @layout.seats, unlisted.is_empty()

  claim never panics
  claim has_lists_between(view, unlisted, 1, @layout.first_record)
  claim result.total() + free_bytes(view, unlisted.keys()) == @memory.bytes.size
  claim if is_owned_by(view, is_alive) { result.abandoned == 0 }

  prove 0 <= @layout.pages * @layout.page_size <= @memory.bytes.size - @layout.pages_offset
  var ledger = Ledger {
    bookkeeping: @layout.pages_offset,
    padding: @memory.bytes.size - @layout.offset_of(@layout.pages),
  }

  var run = @layout.first_record, before: Address? = none
  spec var page = 0
  proof soundness.the_first_run(view)
  while run < @layout.records_end {
    decreases @layout.records_end - run
    invariant run == @layout.records_end or starts_run(view, run)
    invariant run == @layout.skip(@layout.first_record, page) and 0 <= page <= @layout.pages
    invariant if before is some(neighbor) {
      starts_run(view, neighbor) and runs_of(view).end(neighbor) == run
    }

    invariant unlisted.size <= run
      and every node in unlisted { node < run and is_listed(view, node) }
    invariant every node in 0..run {
      if is_listed(view, node) { unlisted.has(node) }
    }

    invariant sum_of(ledger)
        + free_bytes(view, unlisted.keys())
        + (@layout.pages - page) * @layout.page_size
      == @memory.bytes.size
    invariant if is_owned_by(view, is_alive) { ledger.abandoned == 0 }

    spec pages = view.pages[run]
    proof {
      soundness.a_run(view, run)
      soundness.arrangement(view)
      scaling_keeps_order(page + pages, @layout.pages, @layout.words_per_record)
      scaling_keeps_order(page + pages, @layout.pages, @layout.page_size)
    }

    // So the run's bytes fit in what's left. Without this step, the prover needs a long search.
    proof {
      scaling_keeps_order(pages, @layout.pages - page, @layout.page_size)
      prove pages * @layout.page_size <= (@layout.pages - page) * @layout.page_size
      prove sum_of(ledger) + pages * @layout.page_size <= @memory.bytes.size
    }

    @check_run(run, before)
    if @is_free(run) or @destination(run) is not none { unlisted.add(run) }
    if not @is_free(run) { @count_frame(edit ledger, run, is_alive) }
    before = run
    spec page += pages
    run = @run_after(run)
  }

  proof scaling_keeps_order(page, @layout.pages, @layout.words_per_record)
  ledger
}

fn Region.count_free_runs(self, edit ledger: Ledger, edit unlisted: Set<Address>) {
  spec view = @view()

  proved require is_sound(view), has_lists_between(view, unlisted, 1, @layout.first_record)
  proved require sum_of(ledger) + free_bytes(view, unlisted.keys()) == @memory.bytes.size

  claim never panics
  claim has_lists_between(view, unlisted, 1, @layout.class_bits)
  claim sum_of(ledger) == @memory.bytes.size and ledger.abandoned == old ledger.abandoned

  for class in 0..@layout.classes {
    invariant every node in unlisted { is_listed(view, node) }
    invariant every node in 0..@layout.records_end {
      if is_listed(view, node) {
        unlisted.has(node)
          == not (@layout.free_lists <= home_of(view, node) < @layout.class_head(class))
      }
    }

    invariant sum_of(ledger) + free_bytes(view, unlisted.keys()) == @memory.bytes.size
    invariant ledger.abandoned == old ledger.abandoned

    proof soundness.a_class(view, class)
    runs = @check_list(@layout.free_list(class), edit unlisted)
    check((@first_class_with_runs(class) == class) == (runs.size > 0), "a class's bit is wrong")
    for index, free in runs {
      invariant sum_of(ledger) + free_bytes(view, runs[index..]) + free_bytes(view, unlisted.keys())
        == @memory.bytes.size
      invariant ledger.abandoned == old ledger.abandoned

      proof soundness.a_run(view, free)
      check(@is_free(free) and size_class(@run_pages(free)) == class, "a run is in the wrong list")
      ledger.free += @run_pages(free) * @layout.page_size
    }
  }

  prove every node in unlisted.keys() { not is_free_run(view, node) }
}

fn Region.check_run(self, run: Address, before: Address?) {
  spec view = @view()

  proved require is_sound(view), starts_run(view, run)
  proved require if before is some(neighbor) {
    starts_run(view, neighbor) and runs_of(view).end(neighbor) == run
  }

  claim never panics

  proof soundness.a_run(view, run)
  proof if before is some(neighbor) { soundness.a_run(view, neighbor) }

  check(run < @run_after(run) <= @layout.records_end, "a run is empty, or ends past the last page")
  if before is some(neighbor) {
    check(@field(run, :run_before) == neighbor, "a run has lost the one before it")
    check(not (@is_free(run) and @is_free(neighbor)), "two free runs weren't merged")
  }

  // A stale name could still match a page inside a run, if that page claimed to start a frame.
  first_unused = if @is_free(run) { run } else { @skip_pages(run, 1) }
  var page = first_unused
  proof layouts.skipping_pages(@layout, run, 1)
  while page < @run_after(run) {
    proof layouts.skipping_pages(@layout, page, 1)
    check(@is_free(page) and @readers(page).is_empty(), "a page that starts no frame is held")
    page = @skip_pages(page, 1)
  }
}

fn Region.count_frame(self, edit ledger: Ledger, run: Address, is_alive: [Bool]) {
  spec view = @view()

  proved require is_sound(view), view.is_frame(run), is_alive.size == @layout.seats
  proved require sum_of(ledger) + view.pages[run] * @layout.page_size <= @memory.bytes.size

  claim never panics
  claim sum_of(ledger) == sum_of(old ledger) + view.pages[run] * @layout.page_size
  claim if is_owned_by(view, is_alive) { ledger.abandoned == old ledger.abandoned }

  proof soundness.a_run(view, run)

  var seats = @readers(run)
  if @layout.as_seat(@owner(run)) is some(owner) {
    seats.push(owner)
  } else {
    check(@destination(run) == @owner(run), "a queue owns a frame that isn't in it")
  }

  if @recipient(run) is some(recipient) { seats.push(recipient) }
  check(
    seats.all(seat => seat < @layout.seats and @is_occupied(seat)),
    "a frame names a vacant seat",
  )
  edit account = if @queue_of(run) is not none {
    ledger.queued
  } else if seats.any(seat => is_alive[seat]) {
    ledger.held
  } else {
    ledger.abandoned
  }

  account += @frame_size(run)
  ledger.padding += Int(@field(run, :padding))
}

// Returns a list's members, and crosses each one off.
fn Region.check_list(self, head: Address, edit unlisted: Set<Address>) -> List<Address> {
  spec view = @view()

  proved require is_sound(view), @layout.is_head(head)
  proved require every node in 0..@layout.records_end {
    if is_listed(view, node) and home_of(view, node) == head { unlisted.has(node) }
  }

  claim never panics
  claim every member in result { is_listed(view, member) and home_of(view, member) == head }
  claim (result.size > 0) == (view.previous[head] != head)
  claim every node: Address {
    unlisted.has(node)
      == ((old unlisted).has(node) and not (is_listed(view, node) and home_of(view, node) == head))
  }

  claim free_bytes(view, (old unlisted).keys())
    == free_bytes(view, unlisted.keys()) + free_bytes(view, result)

  var members = List<Address>(), node = head
  proof soundness.arrangement(view)
  loop {
    decreases unlisted.size
    invariant node == (members.last() else head) and home_of(view, node) == head
    invariant every member in members { is_listed(view, member) and home_of(view, member) == head }
    invariant every member in members {
      view.previous[member] != node
        and (view.previous[member] == head or members.has(view.previous[member]))
    }

    invariant every passed in members + [head] { passed == node or members.has(view.next[passed]) }
    invariant every other: Address {
      unlisted.has(other) == ((old unlisted).has(other) and not members.has(other))
    }

    invariant free_bytes(view, (old unlisted).keys())
      == free_bytes(view, unlisted.keys()) + free_bytes(view, members)
    invariant members.size + unlisted.size == (old unlisted).size

    proof soundness.a_node_is_linked(view, soundness.homes_of(view), node)
    next = @link(node, :next)
    check(@link(next, :previous) == node, "a list's links disagree")
    proof if next == head { soundness.walking_back(view, head, members) }
    if next == head { return members }
    check(unlisted.swap_remove(next), "a run is listed twice, or shouldn't be listed")
    members.push(next)
    node = next
  }
}

fn check(is_sound: Bool, flaw: Str) {
  if not is_sound { panic("the heap is damaged: {flaw}") }
}

spec fn sum_of(ledger: Ledger) -> Int {
  ledger.bookkeeping + ledger.queued + ledger.held + ledger.abandoned + ledger.padding + ledger.free
}

// Whether each frame's owner is a queue or one of these seats.
pub spec fn is_owned_by(view: View, seats: [Bool]) -> Bool {
  every owner in view.owner {
    owner == nobody or view.layout.is_queue(owner) or is_in(seats, owner)
  }
}

// Whether this is a run that belongs in a list.
spec fn is_listed(view: View, node: Int) -> Bool {
  view.layout.is_record(node) and home_of(view, node) != 0
}

// Whether these are exactly the members of the lists whose heads are in a range.
spec fn has_lists_between(view: View, runs: Set<Address>, from: Int, to: Int) -> Bool {
  every node: Address {
    runs.has(node) == (is_listed(view, node) and from <= home_of(view, node) < to)
  }
}

// The total size of those of these runs that are free.
spec fn free_bytes(view: View, runs: [Int]) -> Int {
  claim result >= 0

  runs.sum(run => free_size(view, run))
}

spec fn free_size(view: View, run: Int) -> Int {
  claim result >= 0

  if is_free_run(view, run) { max(view.pages[run], 0) * view.layout.page_size } else { 0 }
}
