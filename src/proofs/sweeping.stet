// Each of the steps that a sweep takes on a frame brings it nearer to the same outcome.
part of entry

pub proof fn ending_a_gone_offer(entry: Entry, gone: [Bool]) {
  require is_in(gone, entry.destination)

  spec after = Entry { ..entry, destination: nobody }

  claim after.is_partly_swept(entry, gone)
}

pub proof fn clearing_gone_readers(entry: Entry, gone: [Bool], end: Int) {
  spec after = Entry { ..entry, readers: without_gone(entry.readers, gone, end) }

  claim after.is_partly_swept(entry, gone)
}

pub proof fn releasing_for_a_gone_owner(entry: Entry, gone: [Bool]) {
  require is_in(gone, entry.owner), not is_in(gone, entry.destination)
  require every seat in 0..gone.size { not (gone[seat] and entry.has_reader(seat)) }

  spec after = entry.released_by(entry.owner)

  claim after.is_partly_swept(entry, gone) and after.names_none_of(gone)
}

pub proof fn nothing_is_left_to_sweep(entry: Entry, gone: [Bool]) {
  require entry.names_none_of(gone)

  claim entry.swept(gone) == entry
}

// Sweeping some seats first makes no difference to a sweep of those and more.
pub proof fn sweeping_more(entry: Entry, gone: [Bool], later: [Bool]) {
  require every seat in 0..gone.size { not gone[seat] or is_in(later, seat) }

  claim entry.swept(gone).swept(later) == entry.swept(later)

  unfold entry.swept(gone)
  unfold entry.swept(later)
}

pub proof fn a_queue_is_never_swept(entry: Entry, after: Entry, gone: [Bool]) {
  require after.is_partly_swept(entry, gone), entry.destination >= gone.size

  claim after.destination == entry.destination
    and after.pages == entry.pages
    and after.padding == entry.padding
}
