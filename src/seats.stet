// The table of seats. Everything else in the region refers to a client by its seat.
part of region

pub fn Region.is_taken(self, seat: Seat) -> Bool { @memory.word(taken_flag(seat)) != 0 }

// Takes the first vacant seat, if there is one.
pub fn Region.take_seat(edit self) -> Seat? {
  for seat in 0..@layout.seats {
    if not @is_taken(seat) {
      @commit_word(taken_flag(seat), 1)
      return seat
    }
  }

  none
}
