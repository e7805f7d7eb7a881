// What a page's record says of its frame, as claims see it. None of this module is compiled.
import ./view { View, nobody, put }

part proofs/sweeping

// A page that starts no frame has only a generation.
pub spec data Entry {
  generation: Int,
  pages: Int = 0,
  padding: Int = 0,
  owner: Int = nobody,
  destination: Int = nobody,
  readers: [Bool] = [],
  takes: Int = 0,
}

pub spec fn entry_at(view: View, run: Int) -> Entry {
  if not (0 <= run < view.layout.records_end) { return Entry { generation: 0 } }
  generation = view.generation_high[run] * 0x1_0000_0000 + view.generation_low[run]
  if not view.is_frame(run) { return Entry { generation } }
  Entry {
    generation,
    pages: view.pages[run],
    padding: view.padding[run],
    owner: view.owner[run],
    destination: view.destination[run],
    readers: view.readers[run],
    takes: view.takes[run],
  }
}

pub spec fn Entry.has_reader(self, seat: Int) -> Bool {
  0 <= seat < @readers.size and @readers[seat]
}

pub spec fn Entry.is_held_by(self, seat: Int) -> Bool { @owner == seat or @has_reader(seat) }

// Whether this seat is the owner, and no other has a part in the frame.
pub spec fn Entry.is_only_for(self, seat: Int) -> Bool {
  @owner == seat and @destination == nobody and not put(@readers, seat, false).has(true)
}

pub spec fn Entry.with_reader(self, seat: Int, is_reader: Bool) -> Entry {
  Entry { ..self, readers: put(@readers, seat, is_reader) }
}

pub spec fn Entry.posted_to(self, party: Int) -> Entry {
  Entry { ..self, owner: party, destination: party, takes: 0 }
}

pub spec fn Entry.left_with(self, owner: Int) -> Entry {
  Entry { ..self, owner, destination: nobody }
}

// A dropped frame goes to the reader in the lowest seat, or else is freed.
pub spec fn Entry.dropped(self) -> Entry {
  heir = @readers.find(true) else return Entry { generation: @generation }
  @left_with(heir)
}

// An owner's heir is the frame's destination, or else the reader in the lowest seat.
pub spec fn Entry.released_by(self, seat: Int) -> Entry {
  rest = @with_reader(seat, false)
  if @owner != seat { return rest }
  if @destination != nobody { return Entry { ..rest, owner: @destination } }
  heir = rest.readers.find(true) else return Entry { generation: @generation }
  Entry { ..rest, owner: heir }
}

// Whether this page has come to have this entry, and no other frame or seat has changed.
pub spec fn has_changed(before: View, after: View, run: Int, entry: Entry) -> Bool {
  after.layout == before.layout
    and after.is_occupied == before.is_occupied
    and entry_at(after, run) == entry
    and every other in 0..before.layout.records_end {
      other == run or entry_at(after, other) == entry_at(before, other)
    }
}

pub spec fn has_same_entries(before: View, after: View) -> Bool {
  every run in 0..before.layout.records_end { entry_at(after, run) == entry_at(before, run) }
}

pub spec fn Entry.names(self, seat: Int) -> Bool { @is_held_by(seat) or @destination == seat }

// Whether this is the same frame as before, and the seat has lost none of its part in it.
pub spec fn Entry.keeps(self, before: Entry, seat: Int) -> Bool {
  not before.names(seat)
    or (@generation == before.generation
      and @pages == before.pages
      and @padding == before.padding
      and (before.owner != seat or @owner == seat)
      and (before.destination != seat or @destination == seat)
      and (not before.has_reader(seat) or @has_reader(seat)))
}

// What a sweep makes of a frame. `gone` says which seats it sweeps.
pub spec fn Entry.swept(self, gone: [Bool]) -> Entry {
  opaque

  rest = Entry {
    ..self,
    destination: if is_in(gone, @destination) { nobody } else { @destination },
    readers: without_gone(@readers, gone, @readers.size),
  }

  if is_in(gone, @owner) { rest.released_by(@owner) } else { rest }
}

pub spec fn is_in(seats: [Bool], seat: Int) -> Bool { 0 <= seat < seats.size and seats[seat] }

// Clears the readers that are gone, of those in the seats below `end`.
pub spec fn without_gone(readers: [Bool], gone: [Bool], end: Int) -> [Bool] {
  range_list(0, readers.size).map(seat => readers[seat] and not (seat < end and is_in(gone, seat)))
}

// Whether a sweep may have been stopped here. It has made no frame, it has taken nothing from the
// seats that remain, and starting it again will give what it would have.
pub spec fn Entry.is_partly_swept(self, before: Entry, gone: [Bool]) -> Bool {
  @generation == before.generation
    and (@owner == nobody or before.owner != nobody)
    and @swept(gone) == before.swept(gone)
    and every seat in 0..gone.size { gone[seat] or @keeps(before, seat) }
}

pub spec fn Entry.names_none_of(self, gone: [Bool]) -> Bool {
  every seat in 0..gone.size { not (gone[seat] and @names(seat)) }
}

pub proof fn freeing_a_dropped_frame(entry: Entry, seat: Int) {
  require entry.readers.find(true) is none

  claim entry.left_with(seat).released_by(seat) == entry.dropped() and not entry.readers.has(true)
}
