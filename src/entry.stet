// What a page's record says of its frame, as claims see it. None of this module is compiled.
import ./view { View, nobody, put }

// A page that starts no frame has only a generation.
pub spec data Entry {
  generation: Int,
  pages: Int = 0,
  padding: Int = 0,
  owner: Int = nobody,
  recipient: Int = nobody,
  readers: [Bool] = [],
}

pub spec fn entry_at(view: View, run: Int) -> Entry {
  if not (0 <= run < view.layout.records_end) { return Entry { generation: 0 } }
  generation = view.generation_high[run] * 0x1_0000_0000 + view.generation_low[run]
  if not view.is_frame(run) { return Entry { generation } }
  Entry {
    generation,
    pages: view.pages[run],
    padding: view.padding[run],
    owner: view.owner[run],
    recipient: view.recipient[run],
    readers: view.readers[run],
  }
}

pub spec fn Entry.has_reader(self, seat: Int) -> Bool {
  0 <= seat < @readers.size and @readers[seat]
}

pub spec fn Entry.is_held_by(self, seat: Int) -> Bool { @owner == seat or @has_reader(seat) }

pub spec fn Entry.with_reader(self, seat: Int, is_reader: Bool) -> Entry {
  Entry { ..self, readers: put(@readers, seat, is_reader) }
}

// An owner's heir is the recipient, or else the reader in the lowest seat.
pub spec fn Entry.released_by(self, seat: Int) -> Entry {
  rest = @with_reader(seat, false)
  if @owner != seat { return rest }
  if @recipient != nobody { return Entry { ..rest, owner: @recipient } }
  heir = rest.readers.find(true) else return Entry { generation: @generation }
  Entry { ..rest, owner: heir }
}

// Whether this page has come to have this entry, and no other frame or seat has changed.
pub spec fn has_changed(before: View, after: View, run: Int, entry: Entry) -> Bool {
  after.layout == before.layout
    and after.is_taken == before.is_taken
    and entry_at(after, run) == entry
    and every other in 0..before.layout.records_end {
      other == run or entry_at(after, other) == entry_at(before, other)
    }
}
