// The heap as it's kept in the shared region. Each operation reads the region, plans its writes in
// one Intent and commits that, so an operation that's refused writes nothing.
import ./journal { Address, Intent, Memory }
import ./layout { Field, Layout, Seat, inbox, size_class, taken_flag }
import ./problem { Problem }
import ./view { View }

part lists, runs, seats, frames, ownership, sweep, audit

pub type Region { pub memory: Memory, pub readonly layout: Layout }

// Makes a region whose pages are one free run. Zeros stand for everything else that's empty.
pub fn Region.new(size: Size, take layout: Layout) -> Region {
  var region = Region { memory: Memory.new(size, layout.records_end), layout }
  var intent = Intent.new()
  region.add_free_run(edit intent, layout.first_record, layout.pages)
  region.memory.commit(intent) catch _ { panic("nothing can stop a write to a new region") }
  region
}

// A run is named by the address of its first page's record.
fn Region.field(self, run: Address, field: Field) -> u32 { @memory.word(run + field.offset) }

fn set_field(edit intent: Intent, run: Address, field: Field, value: Int) {
  proved require intent.has_room_for(1)

  claim intent.size == old intent.size + 1

  intent.set(run + field.offset, u32(value))
}

fn Region.commit_word(edit self, address: Address, value: u32) {
  var intent = Intent.new()
  intent.set(address, value)
  @memory.commit(intent)
}
