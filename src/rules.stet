// The words in which Heap's claims are written, and the rules that hold of any heap. None of this
// is compiled.
part of mortalheap

pub spec type Role = owner | reader | recipient

// Whether a living client has this part in a frame.
pub spec fn Heap.has(self, client: Client, frame: Frame, role: Role) -> Bool {
  entry = @region.entry(frame)
  @is_alive(client) and @region.has(frame) and match role {
    :owner => entry.owner == client.seat
    :reader => entry.has_reader(client.seat)
    :recipient => entry.recipient == client.seat
  }
}

pub spec fn Heap.holds(self, client: Client, frame: Frame) -> Bool {
  @has(client, frame, :owner) or @has(client, frame, :reader)
}

pub spec fn Heap.bytes_of(self, frame: Frame) -> [u8] { @region.bytes_of(frame) }

// Whether a client that had this part in a frame, and is still alive, has it still. The frame has
// to be in the same place, with the same bytes.
pub spec fn Heap.keeps(self, before: Heap, client: Client, frame: Frame, role: Role) -> Bool {
  not (before.has(client, frame, role) and @is_alive(client))
    or (@has(client, frame, role) and @bytes_of(frame) == before.bytes_of(frame))
}

pub spec fn Heap.keeps_all(self, before: Heap) -> Bool {
  every client: Client, frame: Frame, role: Role { @keeps(before, client, frame, role) }
}

proof fn a_sweep_keeps_all(before: Heap, after: Heap, gone: [Bool]) {
  require after.processes == before.processes, gone.size == before.processes.size
  require every seat, process in before.processes { not (gone[seat] and process.is_alive) }
  require after.region.follows(before.region)
  require region.is_partly_swept(before.region.view(), after.region.view(), gone)

  claim after.keeps_all(before)

  prove every client: Client, frame: Frame, role: Role {
    after.keeps(before, client, frame, role)
  } by {
    prove after.region.entry(frame).keeps(before.region.entry(frame), client.seat)
  }
}
