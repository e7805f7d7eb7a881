// Adding a node to a list and removing one both keep the lists whole.
part of soundness

pub proof fn a_node_is_linked(view: View, homes: [Int], node: Int) {
  require has_lists(view, homes), 0 <= node < homes.size, homes[node] != 0

  spec (layout, next, previous) = (view.layout, view.next, view.previous)

  claim homes.size == layout.records_end and are_nodes(layout, next, previous)
  claim layout.is_node(node) and layout.is_node(next[node]) and layout.is_node(previous[node])
  claim layout.is_head(homes[node]) and homes[next[node]] == homes[node] == homes[previous[node]]
  claim previous[next[node]] == node == next[previous[node]]
}

pub proof fn heads_are_listed(view: View, homes: [Int]) {
  require has_lists(view, homes)

  claim homes.size == view.layout.records_end and are_nodes(view.layout, view.next, view.previous)
  claim every node in 0..homes.size {
    if view.layout.is_head(node) { homes[node] == node }
  }
}

proof fn pushing(view: View, homes: [Int], head: Int, node: Int) {
  require has_lists(view, homes), homes.size == view.layout.records_end
  require view.layout.is_head(head), view.layout.is_record(node), homes[node] == 0

  spec after = view.pushed(head, node)

  claim are_lists(view.layout, after.next, after.previous, homes.with_item_at(node, head))
  claim every other in 0..homes.size {
    homes[other] == 0 or homes[other] == head or after.next[other] == view.next[other]
  }

  heads_are_listed(view, homes)
  a_node_is_linked(view, homes, head)
  last = view.previous[head]
  a_node_is_linked(view, homes, last)
  new_homes = homes.with_item_at(node, head)
  unfold are_lists(view.layout, view.next, view.previous, homes)

  // The new node is ranked just above the one that was last.
  prove every order: Order {
    if leads_home(view.previous, homes, order) {
      any later: Order { leads_home(after.previous, new_homes, later) }
    }
  } by {
    prove leads_home(after.previous, new_homes, Order {
      ranks: order.ranks.with_item_at(node, order.ranks[last] + 1),
    })
  }

  unfold are_lists(view.layout, after.next, after.previous, new_homes)
}

proof fn removing(view: View, homes: [Int], node: Int) {
  require has_lists(view, homes), homes.size == view.layout.records_end
  require view.layout.is_record(node), homes[node] != 0

  spec after = view.removed(node)

  claim are_lists(view.layout, after.next, after.previous, homes.with_item_at(node, 0))
  claim every other in 0..homes.size {
    homes[other] == homes[node] or after.next[other] == view.next[other]
  }

  claim if view.previous[node] == view.next[node] { view.next[node] == homes[node] }

  heads_are_listed(view, homes)
  a_node_is_linked(view, homes, node)
  a_node_is_linked(view, homes, view.next[node])
  a_node_is_linked(view, homes, view.previous[node])
  new_homes = homes.with_item_at(node, 0)
  unfold are_lists(view.layout, view.next, view.previous, homes)
  prove view.next[node] != node and view.previous[node] != node
  prove every order: Order {
    if leads_home(view.previous, homes, order) { leads_home(after.previous, new_homes, order) }
  }

  unfold are_lists(view.layout, after.next, after.previous, new_homes)
}

// Whether each node of an inbox or a queue has the same node after it.
pub spec fn has_same_inboxes(view: View, after: View, homes: [Int]) -> Bool {
  after.next.size == view.next.size == homes.size and every node in 0..homes.size {
    if 0 < homes[node] < view.layout.class_bits { after.next[node] == view.next[node] }
  }
}

pub proof fn listing(view: View, homes: [Int], run: Int, class: Int) {
  require has_lists(view, homes), homes.size == view.layout.records_end
  require view.layout.is_record(run), homes[run] == 0, 0 <= class < view.layout.classes

  claim has_lists(view.listed(run, class), homes.with_item_at(run, view.layout.class_head(class)))
  claim has_same_inboxes(view, view.listed(run, class), homes)

  heads_are_listed(view, homes)
  pushing(view, homes, view.layout.class_head(class), run)
}

pub proof fn unlisting(view: View, homes: [Int], run: Int, class: Int) {
  require has_lists(view, homes), homes.size == view.layout.records_end, view.layout.is_record(run)
  require 0 <= class < view.layout.classes, homes[run] == view.layout.class_head(class)

  claim has_lists(view.unlisted(run, class), homes.with_item_at(run, 0))
  claim has_same_inboxes(view, view.unlisted(run, class), homes)

  removing(view, homes, run)
}

pub proof fn adding_to_an_inbox(view: View, homes: [Int], run: Int, party: Int) {
  require has_lists(view, homes), homes.size == view.layout.records_end
  require view.layout.is_record(run),
    homes[run] == 0,
    0 <= party < view.layout.seats + view.layout.queues

  claim has_lists(view.pushed(inbox_head(party), run), homes.with_item_at(run, inbox_head(party)))

  pushing(view, homes, inbox_head(party), run)
}

pub proof fn removing_from_an_inbox(view: View, homes: [Int], run: Int, party: Int) {
  require has_lists(view, homes), homes.size == view.layout.records_end, view.layout.is_record(run)
  require 0 <= party < view.layout.seats + view.layout.queues, homes[run] == inbox_head(party)

  claim has_lists(view.removed(run), homes.with_item_at(run, 0))

  removing(view, homes, run)
}

// A walk from a list's head back to it has passed every member.
pub proof fn a_walk_misses_nothing(view: View, homes: [Int], head: Int, passed: [Int]) {
  require has_lists(view, homes), homes.size == view.layout.records_end, view.layout.is_head(head)
  require passed.has(head)
  require every node in passed { 0 <= node < homes.size and passed.has(view.next[node]) }

  claim every node in 0..homes.size {
    if homes[node] == head { passed.has(node) }
  }

  prove every order: Order {
    if leads_home(view.previous, homes, order) {
      every node in 0..homes.size {
        if homes[node] == head { passed.has(node) }
      }
    }
  } by {
    prove every node in 0..homes.size {
      if homes[node] == head { passed.has(node) }
    } by {
      a_member_was_passed(view, homes, passed, order, node)
    }
  }
}

proof fn a_member_was_passed(view: View, homes: [Int], passed: [Int], order: Order, member: Int) {
  require has_lists(view, homes), leads_home(view.previous, homes, order)
  require 0 <= member < homes.size, homes[member] != 0, passed.has(homes[member])
  require every node in passed { 0 <= node < homes.size and passed.has(view.next[node]) }
  decreases order.ranks[member]

  claim passed.has(member)

  if homes[member] != member {
    a_member_was_passed(view, homes, passed, order, view.previous[member])
  }
}
