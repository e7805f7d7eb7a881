// The region's bytes, and the intent record that makes a change to them all-or-nothing.
//
// Bookkeeping is kept in 32-bit words. A client plans a change as an Intent, which only lists the
// words that it would write, and then commits it in four stages:
//
//   1. It copies each write to the intent record.
//   2. It stores their count. From this write on, the change is certain to happen.
//   3. It makes the writes.
//   4. It clears the count.
//
// Repair is stages 3 and 4 again. The record holds final values, and not differences, so it doesn't
// matter how many of the writes were already made, or how often.

// The position of a word in the region, counted in words.
pub type Address = Int where 0 <= it < 1 << 32

// The longest operation is an allocation that splits a run, which can need all of these.
pub const max_intent_writes = 16

// The intent record is at the start of the region: the count, a word of padding, and the entries.
// Names call it the intent, and keep "record" for a page's.
const count_address = 0
const first_entry_offset = 8
const entry_size = 8
pub const intent_words = (first_entry_offset + max_intent_writes * entry_size) / 4

// The simulator stopped the client just before a write.
pub data Stopped {}

// Each entry has an address in its high half and a value in its low half, so that recording it
// takes one write.
pub type Intent {
  entries: [u64; max_intent_writes],
  pub readonly size: Size,
  word_count: ProofOnly<Address>,  // That of the Memory that it's for.
} where size <= max_intent_writes
  claim every entry in @entries[..@size] { intent_words <= address_of(entry) < @word_count }

pub fn Memory.new_intent(self) -> Intent {
  claim result.size == 0 and result.is_for(self)
  claim every words: List<u32> { result.applied_to(words) == words }

  Intent { entries: [0; max_intent_writes], size: 0, word_count: proof_only(@word_count) }
}

pub fn Intent.set(edit self, address: Address, value: u32) {
  require address >= intent_words, @size < max_intent_writes
  proved require @size < max_intent_writes  // So no plan can outgrow the record.
  proved require address < @word_count

  claim every words: List<u32> {
    if address < words.size {
      @applied_to(words) == (old self).applied_to(words).with_item_at(address, value)
    }
  }

  claim @size == old @size + 1 and @entries[..old @size] == (old self).listed()
  claim @entries[old @size] >> 32 == address and u32.wrap(@entries[old @size]) == value

  @entries[@size] = (u64(address) << 32) | u64(value)
  @size += 1
}

pub spec fn Intent.is_for(self, memory: Memory) -> Bool { @word_count == memory.word_count }

fn address_of(entry: u64) -> Address { Int(entry >> 32) }

fn value_of(entry: u64) -> u32 { u32.wrap(entry) }

// Counts of writes, of clients and of a page's frames have at least 63 bits, which would take
// centuries to use up. That's the only panic that a call can reach.
pub fn counter_is_full() -> never { panic("a counter has overflowed") }

// Counts the bookkeeping writes, and says where the simulator stops them. It isn't in the region.
type Meter { writes: Int = 0, stop_at: Int? = none }
  claim @writes >= 0
  claim if @stop_at is some(limit) { @writes <= limit }

// Returns how many of the next few writes are allowed. If that isn't all of them, the caller has to
// stop after those.
fn Meter.allow(edit self, wanted: Size) -> Size {
  var allowed = wanted
  if @stop_at is some(limit) and limit - @writes < wanted {
    allowed = limit - @writes
    @stop_at = none
  }

  @writes = @writes.checked_add(allowed) else counter_is_full()
  allowed
}

fn Meter.allow_one(edit self) fails Stopped {
  if @allow(1) == 0 { fail Stopped {} }
}

// The bookkeeping is the first `word_count` words. Commits and repairs reach nothing after it.
pub type Memory { pub readonly bytes: List<u8>, pub readonly word_count: Address, meter: Meter }
  where intent_words <= word_count and word_count * 4 <= bytes.size
  claim is_sound(@bookkeeping())

pub fn Memory.new(size: Size, word_count: Address) -> Memory {
  require intent_words <= word_count and word_count * 4 <= size

  claim result.bytes.size == size and result.word_count == word_count and not result.needs_repair()
  claim every word in result.settled_words() { word == 0 }

  Memory { bytes: List.filled(size, u8(0)), word_count, meter: Meter {} }
}

fn Memory.bookkeeping(self) -> edit [u8] { @bytes[..@word_count * 4] }

pub fn Memory.writes(self) -> Int { @meter.writes }

// The count of writes at which the simulator has asked to stop, if it has.
pub spec fn Memory.stop_at(self) -> Int? { @meter.stop_at }

// Whether a job was stopped just where the simulator asked, or else has left that request standing.
// A Meter never passes its limit, so a job can't slip past one.
pub spec fn Memory.has_obeyed(self, before: Memory, was_stopped: Bool) -> Bool {
  if was_stopped {
    before.stop_at() == @meter.writes and @stop_at() is none
  } else {
    @stop_at() == before.stop_at()
  }
}

// Lets this many more writes through, and stops the one after them. With none, it stops nothing.
pub fn Memory.stop_after(edit self, writes: Size?) {
  @meter.stop_at = writes.map(more => @meter.writes.checked_add(more) else counter_is_full())
}

// The value that a word has, or will have after repair. So a reader never sees half of an
// operation, and doesn't have to repair anything first.
pub fn Memory.word(self, address: Address) -> u32 {
  proved require intent_words <= address < @word_count

  claim never panics
  claim result == settled(@bookkeeping(), address) and result == @settled_words()[address]

  var index = Int(load(@bytes, count_address))
  while index != 0 {
    invariant settled(@bookkeeping(), address)
      == overlay(pending(@bookkeeping())[..index], address, stored(@bookkeeping(), address))

    index -= 1
    entry = @bytes.load_le64(entry_offset(index))
    if address_of(entry) == address { return value_of(entry) }
  }

  load(@bytes, address)
}

// The value that a word would have if the intent were committed.
pub fn Memory.planned_word(self, intent: Intent, address: Address) -> u32 {
  proved require intent_words <= address < @word_count

  claim never panics
  claim result == overlay(intent.listed(), address, settled(@bookkeeping(), address))
  claim result == intent.applied_to(@settled_words())[address]

  for index, entry in reverse intent.entries[..intent.size] {
    invariant overlay(intent.listed(), address, settled(@bookkeeping(), address))
      == overlay(intent.listed()[..index], address, settled(@bookkeeping(), address))

    if address_of(entry) == address { return value_of(entry) }
  }

  @word(address)
}

// A frame's contents. They aren't bookkeeping, so writes to them aren't recorded or counted.
pub fn Memory.contents(self, offset: Size, size: Size) -> edit [u8] {
  require offset >= @word_count * 4

  @bytes[offset..offset + size]
}

pub fn Memory.needs_repair(self) -> Bool {
  claim result == (pending(@bookkeeping()).size > 0)

  load(@bytes, count_address) != 0
}

pub fn Memory.commit(edit self, intent: Intent) fails Stopped {
  require not @needs_repair()
  proved require intent.is_for(self)

  claim never panics except [counter_is_full]

  // Wherever it's stopped, the words are all as the intent has them, or all as they were.
  claim @settled_words() == intent.applied_to((old self).settled_words())
    or (fails and @settled_words() == (old self).settled_words())
  claim @has_same_contents(old self)
  claim if succeeds { not @needs_repair() }
  claim @has_obeyed(old self, was_stopped: fails)

  // One write can't be interrupted, so it needs no record.
  if intent.size == 1 {
    @meter.allow_one()
    return apply(edit @bookkeeping(), intent.entries[0])
  }

  allowed = @meter.allow(intent.size)
  store_entries(edit @bookkeeping(), intent.entries[..allowed])
  if allowed < intent.size { fail Stopped {} }
  @meter.allow_one()
  store_count(edit @bookkeeping(), intent.size)
  proof change_shows_in_words((old self).bookkeeping(), @bookkeeping(), intent)
  @replay()
}

// Finishes the operation in the intent record, if there is one.
pub inline fn Memory.repair(edit self) fails Stopped {
  claim never panics except [counter_is_full]

  // However far it gets, the words that it will leave stay the same, so it can be repeated.
  claim @settled_words() == (old self).settled_words() and @has_same_contents(old self)
  claim @meter.writes - old @meter.writes <= 17
  claim if succeeds { not @needs_repair() }
  claim @has_obeyed(old self, was_stopped: fails)

  if @needs_repair() { @replay() }
}

fn Memory.replay(edit self) fails Stopped {
  claim never panics except [counter_is_full]
  claim @settled_words() == (old self).settled_words() and @has_same_contents(old self)
  claim @meter.writes - old @meter.writes <= 17
  claim if succeeds { not @needs_repair() }
  claim @has_obeyed(old self, was_stopped: fails)

  count = Int(load(@bookkeeping(), count_address))
  allowed = @meter.allow(count)
  apply_entries(edit @bookkeeping(), allowed)
  proof partial_replay_is_harmless((old self).bookkeeping(), @bookkeeping(), allowed)
  if allowed < count { fail Stopped {} }
  @meter.allow_one()
  store_count(edit @bookkeeping(), 0)
}

fn store_entries(edit bytes: [u8], entries: [u64]) {
  proved require entries.size <= max_intent_writes and bytes.size >= intent_words * 4

  claim stored(bytes, count_address) == stored(old bytes, count_address)
  claim every index, entry in entries { entry_at(bytes, index) == entry }
  claim every address in intent_words..bytes.size / 4 {
    stored(bytes, address) == stored(old bytes, address)
  }

  for index, entry in entries {
    invariant every done in 0..index { entry_at(bytes, done) == entries[done] }

    bytes.store_le64(entry_offset(index), entry)
  }
}

fn store_count(edit bytes: [u8], count: Size) {
  proved require count <= max_intent_writes and bytes.size >= intent_words * 4

  claim stored(bytes, count_address) == count
  claim every index in 0..max_intent_writes { entry_at(bytes, index) == entry_at(old bytes, index) }
  claim every address in intent_words..bytes.size / 4 {
    stored(bytes, address) == stored(old bytes, address)
  }

  bytes.store_le32(count_address * 4, u32(count))
}

// Makes the first `count` writes in the record.
fn apply_entries(edit bytes: [u8], count: Size) {
  proved require is_sound(bytes) and count <= stored(bytes, count_address)

  claim never panics
  claim has_same_intent(old bytes, bytes)
  claim every address in intent_words..bytes.size / 4 {
    stored(bytes, address)
      == overlay(pending(old bytes)[..count], address, stored(old bytes, address))
  }

  for index in 0..count { apply(edit bytes, bytes.load_le64(entry_offset(index))) }
}

fn apply(edit bytes: [u8], entry: u64) {
  proved require intent_words <= address_of(entry) < bytes.size / 4

  claim never panics
  claim has_same_intent(old bytes, bytes)
  claim every address in intent_words..bytes.size / 4 {
    stored(bytes, address)
      == if address == address_of(entry) { value_of(entry) } else { stored(old bytes, address) }
  }

  bytes.store_le32(address_of(entry) * 4, value_of(entry))
}

fn load(bytes: [u8], address: Address) -> u32 { bytes.load_le32(address * 4) }

fn entry_offset(index: Size) -> Size { first_entry_offset + index * entry_size }

// The claims above are written in terms of these definitions, which are never compiled.

// The bookkeeping as repair will leave it, with zeros in place of the intent record.
pub spec fn Memory.settled_words(self) -> [u32] {
  claim result.size == @word_count

  settled_words(@bookkeeping())
}

spec fn settled_words(bytes: [u8]) -> [u32] {
  range_list(0, bytes.size / 4).map(at => if at < intent_words { 0 } else { settled(bytes, at) })
}

// Whether the bytes after the bookkeeping are the same.
pub spec fn Memory.has_same_contents(self, other: Memory) -> Bool {
  @word_count == other.word_count and @bytes[@word_count * 4..] == other.bytes[@word_count * 4..]
}

pub spec fn Intent.applied_to(self, words: [u32]) -> [u32] {
  claim result.size == words.size

  range_list(0, words.size).map(address => overlay(@listed(), address, words[address]))
}

// Whether the words that repair would leave differ by exactly these writes.
spec fn has_changed_by(before: [u8], after: [u8], entries: [u64]) -> Bool {
  after.size == before.size and every address in intent_words..after.size / 4 {
    settled(after, address) == overlay(entries, address, settled(before, address))
  }
}

// The value that a word will have after repair.
spec fn settled(bytes: [u8], address: Int) -> u32 {
  overlay(pending(bytes), address, stored(bytes, address))
}

// The value of a word after these writes, if it starts as `value`.
spec fn overlay(entries: [u64], address: Int, value: u32) -> u32 {
  last = entries.last() else return value
  if last >> 32 == address {
    u32.wrap(last)
  } else {
    overlay(entries[..entries.size - 1], address, value)
  }
}

spec fn stored(bytes: [u8], address: Int) -> u32 {
  if 0 <= address and address * 4 + 4 <= bytes.size { bytes.load_le32(address * 4) } else { 0 }
}

spec fn entry_at(bytes: [u8], index: Int) -> u64 {
  if 0 <= index and index * 8 + 16 <= bytes.size { bytes.load_le64(8 + index * 8) } else { 0 }
}

spec fn pending(bytes: [u8]) -> [u64] {
  range_list(0, stored(bytes, count_address)).map(index => entry_at(bytes, index))
}

spec fn Intent.listed(self) -> [u64] { @entries[..@size] }

// The record isn't overfull, and each of its writes is to a word of the bookkeeping after it.
spec fn is_sound(bytes: [u8]) -> Bool {
  bytes.size >= intent_words * 4
    and stored(bytes, count_address) <= max_intent_writes
    and every index in 0..Int(stored(bytes, count_address)) {
      intent_words <= entry_at(bytes, index) >> 32 < bytes.size / 4
    }
}

spec fn has_same_intent(before: [u8], after: [u8]) -> Bool {
  stored(after, count_address) == stored(before, count_address)
    and every index in 0..max_intent_writes { entry_at(after, index) == entry_at(before, index) }
}

proof fn partial_replay_is_harmless(before: [u8], after: [u8], done: Int) {
  require is_sound(before), after.size == before.size, has_same_intent(before, after)
  require 0 <= done <= stored(before, count_address)
  require every address in intent_words..after.size / 4 {
    stored(after, address) == overlay(pending(before)[..done], address, stored(before, address))
  }

  claim has_changed_by(before, after, [])

  prove every address in intent_words..after.size / 4 {
    settled(after, address) == settled(before, address)
  } by {
    replay_twice(pending(before), done, address, stored(before, address))
  }
}

proof fn replay_twice(entries: [u64], done: Int, address: Int, value: u32) {
  require 0 <= done <= entries.size

  claim overlay(entries, address, overlay(entries[..done], address, value))
    == overlay(entries, address, value)
}

proof fn change_shows_in_words(before: [u8], after: [u8], intent: Intent) {
  require has_changed_by(before, after, intent.listed())

  claim settled_words(after) == intent.applied_to(settled_words(before))
}
