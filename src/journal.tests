// With only a few words, an intent often writes one of them twice.
const word_count = 6

type Word = Int where 0 <= it < word_count
type Writes = List<(Word, u32)> where it.size <= max_intent_writes
type Stop = Int where 0 <= it <= max_intent_writes + 1

fn new_memory() -> Memory {
  Memory.new((intent_words + word_count) * 4, intent_words + word_count)
}

fn intent_of(writes: [(Word, u32)]) -> Intent {
  var intent = new_memory().new_intent()
  for (word, value) in writes { intent.set(intent_words + word, value) }
  intent
}

fn Memory.words(self) -> List<u32> { List.filled_by(word_count, i => @word(intent_words + i)) }

fn after_writes(take words: List<u32>, writes: [(Word, u32)]) -> List<u32> {
  for (word, value) in writes { words[word] = value }
  words
}

test "a plan reads its own writes, and changes nothing" (first: Writes, second: Writes) {
  var memory = new_memory()
  memory.commit(intent_of(first))
  planned =
    List.filled_by(word_count, i => memory.planned_word(intent_of(second), intent_words + i))
  expect memory.words() == after_writes(List.filled(word_count, u32(0)), first)
  expect planned == after_writes(memory.words(), second)
}

test "a commit is all or nothing, however often it and its repair are stopped" (
  first: Writes,
  second: Writes,
  repair_stops: List<Stop>,
) {
  for stop in 0..=2 * max_intent_writes + 2 {
    var memory = new_memory()
    memory.commit(intent_of(first))  // This leaves stale entries in the record.
    before = memory.words()
    memory.stop_after(stop)
    memory.commit(intent_of(second)) catch _ {}
    seen_before_repair = memory.words()
    for repair_stop in repair_stops {
      memory.stop_after(repair_stop)
      memory.repair() catch _ {}
    }

    memory.stop_after(none)
    memory.repair()
    writes_to_commit = if second.size == 1 { 1 } else { second.size + 1 }
    expect memory.words()
      == if stop < writes_to_commit { before } else { after_writes(before, second) }
    expect memory.words() == seen_before_repair and not memory.needs_repair()
  }
}

test "repairing the longest intent takes 17 writes, and repairing again takes none" {
  var memory = new_memory()
  memory.stop_after(17)
  expect memory.commit(intent_of(List.filled(16, (Word(0), u32(7))))) fails Stopped {}
  expect memory.writes() == 17 and memory.needs_repair()
  memory.repair()
  expect memory.writes() == 17 + 17 and memory.words()[0] == 7
  memory.repair()
  expect memory.writes() == 17 + 17
}

// How many writes it takes to get from one region to the other. An entry of the intent record is
// one write, and so is any other word.
fn writes_between(before: [u8], after: [u8]) -> Size {
  var changed = Set<Int>()
  for at, byte in after {
    width = if 8 <= at < intent_words * 4 { 8 } else { 4 }
    if byte != before[at] { changed.add(at.round_down(width)) }
  }

  changed.size
}

// Stops a job before each of its writes. It looks at the bytes themselves, since `word` hides how
// far a job has got.
fn expect_one_write_at_a_time(start: Memory, job: fn(edit Memory) fails Stopped) {
  var finished = copy start, bytes = copy start.bytes
  job(edit finished)
  writes = finished.writes() - start.writes()
  for stop in 0..=writes {
    var memory = copy start
    memory.stop_after(stop)
    if stop < writes { expect job(edit memory) fails Stopped {} } else { job(edit memory) }
    expect memory.writes() == start.writes() + stop
    expect writes_between(bytes, memory.bytes) <= min(stop, 1)
    bytes = memory.bytes
  }

  expect bytes == finished.bytes
}

test "a commit and a repair can each be stopped between any two of their writes" (
  first: Writes,
  second: Writes,
) {
  var memory = new_memory()
  memory.commit(intent_of(first))
  expect_one_write_at_a_time(memory, (edit twin) => twin.commit(intent_of(second)))

  // This leaves a full record, none of whose writes have been made.
  memory.stop_after(second.size + 1)
  memory.commit(intent_of(second)) catch _ {}
  memory.stop_after(none)
  expect memory.needs_repair() == (second.size > 1)
  expect_one_write_at_a_time(memory, (edit twin) => twin.repair())
}
