// Takes back what clients that are gone were holding.
//
// A sweep has no record of its own. It's a series of small commits, each of which leaves a sound
// heap, so one that's interrupted is simply started again.
part of region

// The clients whose seats a sweep vacated, and the frames that it freed, with their total size.
pub data Swept { clients: Size = 0, frames: Size = 0, bytes: Size = 0 }

pub fn Region.sweep(edit self, is_gone: fn(Seat) -> Bool) -> Swept {
  var swept = Swept {}
  for seat in 0..@layout.seats { swept.clients += Int(@is_taken(seat) and is_gone(seat)) }
  if swept.clients == 0 { return swept }

  var run = @frame_from(@layout.first_record)
  while run < @layout.records_end {
    // Freeing this frame may merge it with the run after it, but can't move the next frame.
    next = @frame_from(@run_after(run))
    size = @frame_size(run)
    @sweep_frame(run, is_gone)
    if @is_free(run) {
      swept.frames += 1
      swept.bytes += size
    }

    run = next
  }

  // This has to come last, or a newcomer could get a seat that some frame still names.
  for seat in 0..@layout.seats {
    if @is_taken(seat) and is_gone(seat) { @commit_word(taken_flag(seat), 0) }
  }

  swept
}

// The first frame at or after this run, or else records_end. Two free runs never touch.
fn Region.frame_from(self, run: Address) -> Address {
  if run < @layout.records_end and @is_free(run) { @run_after(run) } else { run }
}

fn Region.sweep_frame(edit self, run: Address, is_gone: fn(Seat) -> Bool) {
  if @recipient(run) is some(recipient) and is_gone(recipient) { @end_offer(run, @owner(run)) }
  for index in 0..@layout.reader_words {
    word = run + Field.readers.offset + index
    var unchecked = @memory.word(word), gone: u32 = 0
    while unchecked != 0 {
      seat = index * 32 + unchecked.trailing_zeros()
      if is_gone(seat) { gone |= seat_bit(seat) }
      unchecked &= unchecked - 1
    }

    if gone != 0 { @commit_word(word, @memory.word(word) & ~gone) }
  }

  // The owner goes last, so that its heir is one of the clients that remain.
  if is_gone(@owner(run)) { @let_go(run, @owner(run)) }
}
