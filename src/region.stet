// The heap as it's kept in the shared region. Each operation reads the region, plans its writes in
// one Intent and commits that, so an operation that's refused writes nothing.
import ./entry as entries { Entry, entry_at, has_changed, has_same_entries, is_in, without_gone }
import ./journal {
  Address, Intent, Memory, Stopped, counter_is_full, intent_words, max_intent_writes,
}
import ./layout as layouts { Field, Layout, Party, Seat, inbox, occupied_flag, size_class }
import ./problem { Problem }
import ./soundness {
  backlog_of, has_moved, has_moved_and_dropped, has_reserved, has_room, has_same_backlogs,
  has_same_frames, home_of, is_arranged, is_first_waiting, is_free_run, is_sound, runs_of,
  starts_run,
}
import ./view as views { View, nobody }

part lists
part runs
part seats
part frames
part readers
part ownership
part queues
part sweep
part descriptions
part audit
part proofs/bytes

// The key says which heap this is. It never changes, so it takes none of the region's bytes.
pub type Region { pub readonly memory: Memory, pub readonly layout: Layout, pub readonly key: u32 }
  claim @memory.word_count == @layout.records_end
  claim @layout.pages_offset + @layout.pages * @layout.page_size <= @memory.bytes.size
  // An operation is stopped only where the simulator asks, and otherwise leaves nothing to repair.
  claim every method except [stop_after, contents] {
    (if succeeds { not @memory.needs_repair() })
      and @memory.has_obeyed(old @memory, was_stopped: fails Stopped(_))
  }

// What each operation needs of the region.
pub spec fn Region.is_ready(self) -> Bool { is_sound(@view()) and not @memory.needs_repair() }

// What every operation leaves, wherever it's stopped: a sound heap whose pages have the same bytes.
pub spec fn Region.is_intact(self, before: Region) -> Bool {
  is_sound(@view())
    and @layout == before.layout
    and @key == before.key
    and @memory.has_same_contents(before.memory)
}

// What an operation leaves unless it's a post, a drop or a finish.
pub spec fn Region.is_intact_with_same_queues(self, before: Region) -> Bool {
  @is_intact(before) and has_same_backlogs(before.view(), @view())
}

// The bookkeeping as it is, or will be after repair.
pub spec fn Region.view(self) -> View { View.of(@layout, @memory.settled_words()) }

// The bookkeeping as it would be if the intent were committed.
spec fn Region.planned(self, intent: Intent) -> View { View.of(@layout, @planned_words(intent)) }

// Whether the intent is for this region, and can take this many more writes.
spec fn Region.has_room_in(self, intent: Intent, writes: Int) -> Bool {
  intent.is_for(@memory) and intent.size + writes <= max_intent_writes
}

spec fn Region.planned_words(self, intent: Intent) -> [u32] {
  intent.applied_to(@memory.settled_words())
}

// Makes a region whose pages are one free run. Zeros stand for everything else that's empty.
pub fn Region.new(size: Size, take layout: Layout, key: u32) -> Region {
  proved require layout.pages_offset + layout.pages * layout.page_size <= size

  claim result.is_ready() and result.layout == layout and result.memory.bytes.size == size
  claim has_room(result.view(), layout.pages) and result.key == key

  var region = Region { memory: Memory.new(size, layout.records_end), layout, key }
  var intent = region.memory.new_intent()
  proof {
    views.reading_zeros(layout, region.memory.settled_words())
    soundness.starting(region.view())
  }

  region.add_free_run(edit intent, layout.first_record, layout.pages)
  region.memory.commit(intent) catch _ { panic("nothing can stop a write to a new region") }
  region
}

pub inline fn Region.repair(edit self) fails Stopped { @memory.repair() }

pub fn Region.stop_after(edit self, writes: Size?) { @memory.stop_after(writes) }

// A run is named by the address of its first page's record.
fn Region.field(self, run: Address, field: Field) -> u32 {
  proved require @layout.is_record(run)

  claim never panics
  claim @view().has_field(run, field, result)

  proof views.reading_a_record(@layout, @memory.settled_words(), run)

  @memory.word(run + field.offset)
}

fn Region.set_field(self, edit intent: Intent, run: Address, field: Field, value: Int) {
  proved require @has_room_in(intent, 1), @layout.is_record(run), field != :readers
  proved require 0 <= value < 1 << 32

  claim never panics
  claim intent.size == old intent.size + 1
  claim @planned(intent) == @planned(old intent).with_field(run, field, value)

  intent.set(run + field.offset, u32(value))
  proof views.writing_a_field(@layout, @planned_words(old intent), run, field, u32(value))
}

fn Region.commit_word(edit self, address: Address, value: u32) {
  proved require intent_words <= address < @layout.records_end and not @memory.needs_repair()

  spec words = (old self).memory.settled_words()

  claim never panics except [counter_is_full]
  claim @memory.settled_words() == words.with_item_at(address, value)
    or (fails and @memory.settled_words() == words)
  claim @layout == old @layout and @memory.has_same_contents(old @memory)
  claim if succeeds { not @memory.needs_repair() }

  var intent = @memory.new_intent()
  intent.set(address, value)
  @memory.commit(intent)
}
