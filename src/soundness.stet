// What it means for the bookkeeping to be sound. None of this module is compiled.
import ./layout { Layout, inbox_head, size_class }
import ./view { View }

part proofs/links

// Whether the links make one circular list for each head, and the class bits are right. `homes`
// has the head of each node's list, or 0 for a node that isn't in one.
pub spec fn has_lists(view: View, homes: [Int]) -> Bool {
  are_lists(view.layout, view.next, view.previous, homes) and has_true_class_bits(view)
}

pub spec fn are_lists(layout: Layout, next: [Int], previous: [Int], homes: [Int]) -> Bool {
  opaque

  are_nodes(layout, next, previous)
    and homes.size == layout.records_end
    and every node in 0..homes.size {
      if layout.is_head(node) { homes[node] == node }
    }
    and every node in 0..homes.size {
      if homes[node] != 0 {
        layout.is_node(node)
          and layout.is_head(homes[node])
          and homes[next[node]] == homes[node] == homes[previous[node]]
          and previous[next[node]] == node == next[previous[node]]
      }
    }
    and any order: Order { leads_home(previous, homes, order) }
}

// Every link points to a node, even a stale one.
pub spec fn are_nodes(layout: Layout, next: [Int], previous: [Int]) -> Bool {
  next.size == previous.size == layout.records_end and every node in 0..next.size {
    if layout.is_node(node) {
      layout.is_node(next[node]) and layout.is_node(previous[node])
    }
  }
}

spec data Order { ranks: [Int] }

// Each step back from a member lowers its rank, so no members form a loop that misses their head.
spec fn leads_home(previous: [Int], homes: [Int], order: Order) -> Bool {
  order.ranks.size == previous.size == homes.size
    and every rank in order.ranks { rank >= 0 }
    and every node in 0..homes.size {
      if homes[node] != 0 and homes[node] != node {
        0 <= previous[node] < homes.size and order.ranks[previous[node]] < order.ranks[node]
      }
    }
}

pub spec fn has_true_class_bits(view: View) -> Bool {
  every class, has_runs in view.has_runs {
    has_runs
      == (class < view.layout.classes
        and view.previous[view.layout.class_head(class)] != view.layout.class_head(class))
  }
}
