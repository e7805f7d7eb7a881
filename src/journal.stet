// The region's bytes, and the intent record that makes a change to them all-or-nothing.
//
// Bookkeeping is kept in 32-bit words. A client plans a change as an Intent, which only lists the
// words that it would write, and then commits it in four stages:
//
//   1. It copies each write to the intent record.
//   2. It stores their count. From this write on, the change is certain to happen.
//   3. It makes the writes.
//   4. It clears the count.
//
// Repair is stages 3 and 4 again. The record holds final values, and not differences, so it doesn't
// matter how many of the writes were already made, or how often.

import hint

// The position of a word in the region, counted in words.
pub type Address = Int where 0 <= it < 1 << 32

// The longest operations are an allocation that splits a run, and a release that merges three.
pub const max_intent_writes = 16

// The intent record is at the start of the region: the count, a word of padding, and the entries.
const count_address = 0
const first_entry_offset = 8
const entry_size = 8
pub const record_words = (first_entry_offset + max_intent_writes * entry_size) / 4

// The simulator stopped the client just before a write.
pub data Stopped {}

// Each entry has an address in its high half and a value in its low half, so that recording it
// takes one write.
pub type Intent { entries: [u64; max_intent_writes], pub readonly size: Size }
  where size <= max_intent_writes

pub fn Intent.new() -> Intent { Intent { entries: [0; max_intent_writes], size: 0 } }

pub fn Intent.set(edit self, address: Address, value: u32) {
  require address >= record_words, @size < max_intent_writes

  @entries[@size] = (u64(address) << 32) | u64(value)
  @size += 1
}

fn address_of(entry: u64) -> Address { Int(entry >> 32) }

fn value_of(entry: u64) -> u32 { u32.wrap(entry) }

pub type Memory {
  pub readonly bytes: List<u8>,
  // These two belong to the simulator, and aren't part of the region.
  pub readonly writes: Int = 0,
  stop_at: Int? = none,
} where bytes.size >= record_words * 4

pub fn Memory.new(size: Size) -> Memory {
  require size >= record_words * 4

  Memory { bytes: List.filled(size, u8(0)) }
}

// Lets this many more writes through, and stops the one after them. With none, it stops nothing.
pub fn Memory.stop_after(edit self, writes: Size?) { @stop_at = writes.map(n => @writes + n) }

// The value that a word has, or will have after repair. So a reader never sees half of an
// operation, and doesn't have to repair anything first.
pub fn Memory.word(self, address: Address) -> u32 {
  if @needs_repair() { @word_after_repair(address) } else { @load(address) }
}

fn Memory.word_after_repair(self, address: Address) -> u32 {
  hint.no_inline()
  for index in reverse 0..Int(@load(count_address)) {
    entry = @recorded_entry(index)
    if address_of(entry) == address { return value_of(entry) }
  }

  @load(address)
}

// The value that a word would have if the intent were committed.
pub fn Memory.planned_word(self, intent: Intent, address: Address) -> u32 {
  for entry in reverse intent.entries[..intent.size] {
    if address_of(entry) == address { return value_of(entry) }
  }

  @word(address)
}

// A frame's contents. They aren't bookkeeping, so writes to them aren't recorded or counted.
pub fn Memory.contents(self, offset: Size, size: Size) -> edit [u8] {
  require offset >= record_words * 4

  @bytes[offset..offset + size]
}

pub fn Memory.needs_repair(self) -> Bool { @load(count_address) != 0 }

pub fn Memory.commit(edit self, intent: Intent) fails Stopped {
  require not @needs_repair()

  // One write can't be interrupted, so it needs no record.
  if intent.size == 1 {
    return @store(address_of(intent.entries[0]), value_of(intent.entries[0]))
  }

  allowed = @allow_writes(intent.size)
  for index in 0..allowed {
    @bytes.store_le64(first_entry_offset + index * entry_size, intent.entries[index])
  }

  if allowed < intent.size { fail Stopped {} }
  @store(count_address, u32(intent.size))
  @replay()
}

// Finishes the operation in the intent record, if there is one.
pub inline fn Memory.repair(edit self) fails Stopped {
  if @needs_repair() { @replay() }
}

fn Memory.replay(edit self) fails Stopped {
  count = Int(@load(count_address))
  allowed = @allow_writes(count)
  for index in 0..allowed {
    entry = @recorded_entry(index)
    @bytes.store_le32(address_of(entry) * 4, value_of(entry))
  }

  if allowed < count { fail Stopped {} }
  @store(count_address, 0)
}

fn Memory.recorded_entry(self, index: Size) -> u64 {
  @bytes.load_le64(first_entry_offset + index * entry_size)
}

fn Memory.load(self, address: Address) -> u32 { @bytes.load_le32(address * 4) }

fn Memory.store(edit self, address: Address, value: u32) fails Stopped {
  if @allow_writes(1) == 0 { fail Stopped {} }
  @bytes.store_le32(address * 4, value)
}

// Every bookkeeping write is counted here first. Returns how many of the next few the simulator
// allows, and if that isn't all of them, the caller has to stop after those.
fn Memory.allow_writes(edit self, wanted: Size) -> Size {
  var allowed = wanted
  if @stop_at is some(limit) and limit - @writes < wanted {
    allowed = limit - @writes
    @stop_at = none
  }

  @writes += allowed
  allowed
}
