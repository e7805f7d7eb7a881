// The table of seats. Everything else in the region refers to a client by its seat.
part of region

pub fn Region.is_occupied(self, seat: Seat) -> Bool {
  proved require seat < @layout.seats

  claim never panics
  claim result == @view().is_seated(seat)

  proof views.reading_a_seat(@layout, @memory.settled_words(), seat)

  @memory.word(occupied_flag(seat)) != 0
}

// Occupies the first vacant seat, if there is one.
pub fn Region.occupy_seat(edit self) -> Seat? {
  spec before = (old self).view()

  proved require @is_ready()

  claim never panics except [counter_is_full]
  claim @is_intact_with_same_queues(old self) and has_same_entries(before, @view())
  claim every seat in 0..@layout.seats {
    if before.is_seated(seat) { @view().is_seated(seat) }
  }

  claim if succeeds { @is_ready() }
  claim if succeeds and result is some(seat) {
    not before.is_seated(seat) and @view().is_seated(seat)
  }

  claim if succeeds and result is none {
    every seat in 0..@layout.seats { before.is_seated(seat) }
  }

  for seat in 0..@layout.seats {
    invariant identical(self, old self) and every passed in 0..seat { before.is_seated(passed) }

    if not @is_occupied(seat) {
      @set_occupied(seat, true)
      return seat
    }
  }

  none
}

fn Region.set_occupied(edit self, seat: Seat, is_occupied: Bool) {
  spec before = (old self).view()
  spec after = View { ..before, is_occupied: views.put(before.is_occupied, seat, is_occupied) }

  proved require @is_ready(), seat < @layout.seats

  // A seat can't be vacated while a frame names it, or its next client would be given that frame.
  proved require is_occupied
    or every run in 0..@layout.records_end { not entry_at(before, run).names(seat) }

  claim never panics except [counter_is_full]
  claim @is_intact_with_same_queues(old self) and has_same_entries(before, @view())
  claim @view() == after or (fails and @view() == before)
  claim if succeeds { @is_ready() }

  proof {
    views.writing_a_seat(@layout, @memory.settled_words(), seat, u32(Int(is_occupied)))
    soundness.changing_holders(before, after)
  }

  prove is_sound(after)
  @commit_word(occupied_flag(seat), u32(Int(is_occupied)))
}
