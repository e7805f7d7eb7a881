// Circular, doubly linked lists, for free runs, inboxes and queues. A run is in at most one.
//
// A link is stored as its target XOR its own node's address, so a head of zeros is an empty list.
// One operation may change a list several times, so plans read links as the intent leaves them.
part of region

type Direction = next | previous

spec fn link_in(view: View, node: Address, direction: Direction) -> Int {
  require node < view.layout.records_end

  if direction is :next { view.next[node] } else { view.previous[node] }
}

spec fn Region.has_nodes(self, intent: Intent) -> Bool {
  soundness.are_nodes(@layout, @planned(intent).next, @planned(intent).previous)
}

fn Region.link(self, node: Address, direction: Direction) -> Address {
  proved require @layout.is_node(node)

  claim never panics
  claim result == link_in(@view(), node, direction)

  proof views.reading_links(@layout, @memory.settled_words(), node)

  Int(@memory.word(node + Int(direction)) ^ u32(node))
}

fn Region.planned_link(self, intent: Intent, node: Address, direction: Direction) -> Address {
  proved require @layout.is_node(node)

  claim never panics
  claim result == link_in(@planned(intent), node, direction)

  proof views.reading_links(@layout, @planned_words(intent), node)

  Int(@memory.planned_word(intent, node + Int(direction)) ^ u32(node))
}

fn Region.join_nodes(self, edit intent: Intent, first: Address, second: Address) {
  proved require @has_room_in(intent, 2), @layout.is_node(first), @layout.is_node(second)

  claim never panics
  claim intent.size == old intent.size + 2
  claim @planned(intent) == @planned(old intent).joined(first, second)

  link = u32(first) ^ u32(second)
  prove views.target(link, first) == second and views.target(link, second) == first by bits
  proof views.writing_a_link(@layout, @planned_words(intent), first, 0, link)
  intent.set(first + Int(Direction.next), link)
  proof views.writing_a_link(@layout, @planned_words(intent), second, 1, link)
  intent.set(second + Int(Direction.previous), link)
}

// Adds a node to the end of a list.
fn Region.push_node(self, edit intent: Intent, head: Address, node: Address) {
  proved require @has_room_in(intent, 4), @has_nodes(intent)
  proved require @layout.is_node(head), @layout.is_node(node)

  claim never panics
  claim intent.size == old intent.size + 4
  claim @planned(intent) == @planned(old intent).pushed(head, node) and @has_nodes(intent)

  last = @planned_link(intent, head, :previous)
  @join_nodes(edit intent, last, node)
  @join_nodes(edit intent, node, head)
}

// Removes a node, and returns whether that left its list empty.
fn Region.remove_node(self, edit intent: Intent, node: Address) -> Bool {
  proved require @has_room_in(intent, 2), @has_nodes(intent), @layout.is_node(node)

  claim never panics
  claim intent.size == old intent.size + 2
  claim @planned(intent) == @planned(old intent).removed(node) and @has_nodes(intent)
  claim result == (@planned(old intent).previous[node] == @planned(old intent).next[node])

  previous = @planned_link(intent, node, :previous)
  next = @planned_link(intent, node, :next)
  @join_nodes(edit intent, previous, next)
  previous == next
}
