// Reads the whole heap, to list its frames or to account for its bytes.
part of region

// What the region records about a frame.
pub data Record { frame: Frame, size: Size, owner: Seat, recipient: Seat?, readers: List<Seat> }

pub fn Region.record(self, frame: Frame) -> Record {
  proved require is_sound(@view())

  @record_at(@run_of(frame))
}

// Lists the frames in the order of their pages.
pub fn Region.records(self) -> List<Record> {
  proved require is_sound(@view())

  proof soundness.the_first_run(@view())

  var records = List<Record>(), run = @frame_from(@layout.first_record)
  while run < @layout.records_end {
    invariant run == @layout.records_end or @view().is_frame(run)

    records.push(@record_at(run))
    proof soundness.a_run(@view(), run)
    run = @frame_from(@run_after(run))
  }

  records
}

fn Region.record_at(self, run: Address) -> Record {
  Record {
    frame: @frame_at(run),
    size: @frame_size(run),
    owner: @owner(run),
    recipient: @recipient(run),
    readers: @readers(run),
  }
}

fn Region.readers(self, run: Address) -> List<Seat> {
  var readers = List<Seat>()
  for index in 0..@layout.reader_words {
    var bits = @memory.word(run + Field.readers.offset + index)
    while bits != 0 {
      readers.push(index * 32 + bits.trailing_zeros())
      bits &= bits - 1
    }
  }

  readers
}

// Where the region's bytes are. Each byte is in exactly one of these.
pub data Ledger {
  // Everything before the first page.
  bookkeeping: Size = 0,
  // In frames that a living client owns, reads or has been offered.
  held: Size = 0,
  // In the other frames, which the next sweep will free.
  abandoned: Size = 0,
  // The rest of each frame's last page, and anything after the region's last page.
  padding: Size = 0,
  free: Size = 0,
}

pub fn Ledger.total(self) -> Size { @bookkeeping + @held + @abandoned + @padding + @free }

// Frames are counted by walking the pages, and free bytes by walking the free lists, so the total
// is right only if the two agree. No call can make them disagree, so any flaw is a panic.
pub fn Region.audit(self, is_alive: fn(Seat) -> Bool) -> Ledger {
  var ledger = Ledger {
    bookkeeping: @layout.pages_offset,
    padding: @memory.bytes.size - @layout.offset_of(@layout.pages),
  }

  // These are the runs that should be in some list, and haven't yet been found there.
  var unlisted = Set<Address>(), run = @layout.first_record, before: Address? = none
  while run < @layout.records_end {
    @check_run(run, before)
    if @is_free(run) or @recipient(run) is not none { unlisted.add(run) }
    if not @is_free(run) { @count_frame(edit ledger, run, is_alive) }
    before = run
    run = @run_after(run)
  }

  for class in 0..@layout.classes {
    runs = @check_list(@layout.free_list(class), edit unlisted)
    check((@first_class_with_runs(class) == class) == (runs.size > 0), "a class's bit is wrong")
    for free in runs {
      check(@is_free(free) and size_class(@run_pages(free)) == class, "a run is in the wrong list")
      ledger.free += @run_pages(free) * @layout.page_size
    }
  }

  for seat in 0..@layout.seats {
    offers = @check_list(inbox(seat), edit unlisted)
    check(offers.all(offer => @recipient(offer) == seat), "a run is in the wrong inbox")
  }

  check(unlisted.is_empty(), "a run is missing from its list")
  check(ledger.total() == @memory.bytes.size, "the bytes don't add up")
  ledger
}

fn Region.check_run(self, run: Address, before: Address?) {
  check(run < @run_after(run) <= @layout.records_end, "a run is empty, or ends past the last page")
  if before is some(neighbor) {
    check(@field(run, :run_before) == neighbor, "a run has lost the one before it")
    check(not (@is_free(run) and @is_free(neighbor)), "two free runs weren't merged")
  }

  // A stale name could still match a page inside a run, if that page claimed to start a frame.
  first_unused = if @is_free(run) { run } else { @skip_pages(run, 1) }
  var page = first_unused
  while page < @run_after(run) {
    check(@is_free(page) and @readers(page).is_empty(), "a page that starts no frame is held")
    page = @skip_pages(page, 1)
  }
}

fn Region.count_frame(self, edit ledger: Ledger, run: Address, is_alive: fn(Seat) -> Bool) {
  var seats = @readers(run)
  seats.push(@owner(run))
  if @recipient(run) is some(recipient) { seats.push(recipient) }
  check(seats.all(seat => seat < @layout.seats and @is_taken(seat)), "a frame names a vacant seat")
  edit account = if seats.any(seat => is_alive(seat)) { ledger.held } else { ledger.abandoned }
  account += @frame_size(run)
  ledger.padding += Int(@field(run, :padding))
}

// Returns a list's members, and crosses each one off.
fn Region.check_list(self, head: Address, edit unlisted: Set<Address>) -> List<Address> {
  var members = List<Address>(), node = head
  loop {
    next = @link(node, :next)
    check(@link(next, :previous) == node, "a list's links disagree")
    if next == head { return members }
    check(unlisted.swap_remove(next), "a run is listed twice, or shouldn't be listed")
    members.push(next)
    node = next
  }
}

fn check(is_sound: Bool, flaw: Str) {
  if not is_sound { panic("the heap is damaged: {flaw}") }
}
