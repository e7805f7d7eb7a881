// Circular, doubly linked lists, for free runs and for inboxes. A run is in at most one of them.
//
// A link is stored as its target XOR its own node's address, so a head of zeros is an empty list.
// One operation may change a list several times, so plans read links as the intent leaves them.
part of region

type Direction = next | previous

fn Region.link(self, node: Address, direction: Direction) -> Address {
  Int(@memory.word(node + Int(direction)) ^ u32(node))
}

fn Region.planned_link(self, intent: Intent, node: Address, direction: Direction) -> Address {
  Int(@memory.planned_word(intent, node + Int(direction)) ^ u32(node))
}

fn join_nodes(edit intent: Intent, first: Address, second: Address) {
  proved require intent.has_room_for(2)

  claim intent.size == old intent.size + 2

  link = u32(first) ^ u32(second)
  intent.set(first + Int(Direction.next), link)
  intent.set(second + Int(Direction.previous), link)
}

// Adds a node to the end of a list.
fn Region.push_node(self, edit intent: Intent, head: Address, node: Address) {
  proved require intent.has_room_for(4)

  claim intent.size == old intent.size + 4

  last = @planned_link(intent, head, :previous)
  join_nodes(edit intent, last, node)
  join_nodes(edit intent, node, head)
}

// Removes a node, and returns whether that left its list empty.
fn Region.remove_node(self, edit intent: Intent, node: Address) -> Bool {
  proved require intent.has_room_for(2)

  claim intent.size == old intent.size + 2

  previous = @planned_link(intent, node, :previous)
  next = @planned_link(intent, node, :next)
  join_nodes(edit intent, previous, next)
  previous == next
}
