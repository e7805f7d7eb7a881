// What it means for the bookkeeping to be sound. None of this module is compiled.
import ./layout {
  Layout, first_is_a_record, higher_class_is_longer, inbox_head, size_class, skipping_pages,
}
import ./view { View, nobody, put }

part proofs/links, proofs/tiles, proofs/steps, proofs/queuing, proofs/order

// Every call starts from a sound heap and leaves one, wherever it's stopped.
pub spec fn is_sound(view: View) -> Bool {
  is_arranged(view)
    and has_seated_holders(view)
    and has_short_padding(view)
    and are_queue_lengths(view.layout, view.destination, view.queue_length)
}

// Each queue's length is the number of its frames, and is within its limit.
pub spec fn are_queue_lengths(layout: Layout, destinations: [Int], lengths: [Int]) -> Bool {
  opaque

  lengths.size == layout.queues and every queue in 0..layout.queues {
    lengths[queue] == destinations.count_of(layout.party_of(queue))
      and lengths[queue] <= layout.queue_limits[queue]
  }
}

// A frame leaves no more than its last page unused.
pub spec fn has_short_padding(view: View) -> Bool {
  every run in 0..view.layout.records_end {
    if view.is_frame(run) { 0 <= view.padding[run] <= view.layout.page_size }
  }
}

// A frame has one owner, and names only occupied seats and at most one queue. Other pages
// name nobody.
pub spec fn has_seated_holders(view: View) -> Bool {
  every run in 0..view.layout.records_end {
    if view.owner[run] != nobody {
      view.is_seated(view.owner[run])
        or (view.layout.is_queue(view.owner[run]) and view.destination[run] == view.owner[run])
    }
  }
    and every run in 0..view.layout.records_end {
      if view.destination[run] != nobody {
        view.is_frame(run)
          and (view.is_seated(view.destination[run]) or view.layout.is_queue(view.destination[run]))
      }
    }
    and every run in 0..view.layout.records_end {
      every seat in 0..view.readers[run].size {
        if view.readers[run][seat] { view.is_frame(run) and view.is_seated(seat) }
      }
    }
}

// Each page is in one run, and each list has exactly the runs that belong in it.
pub spec fn is_arranged(view: View) -> Bool {
  opaque

  runs_of(view).are_tiles(runs_of(view).starts()) and has_lists(view, homes_of(view))
}

pub spec fn starts_run(view: View, run: Int) -> Bool { runs_of(view).starts().get(run) == true }

pub spec fn is_free_run(view: View, run: Int) -> Bool {
  starts_run(view, run) and not view.is_frame(run)
}

pub spec fn has_room(view: View, pages: Int) -> Bool {
  opaque

  any run in 0..view.layout.records_end { is_free_run(view, run) and view.pages[run] >= pages }
}

// Whether the plan has set these pages apart, without touching any frame. Any owner would do for
// them, so this tries seat 0.
pub spec fn has_reserved(view: View, plan: View, run: Int, pages: Int) -> Bool {
  view.layout.is_record(run)
    and not view.is_frame(run)
    and has_same_frames(view, plan)
    and plan.pages[run] == pages
    and is_arranged(plan.with_parties(run, 0, nobody))
    and queue_links(plan.with_parties(run, 0, nobody)) == queue_links(view)
}

// Whether only the free runs and the lists differ.
pub spec fn has_same_frames(view: View, plan: View) -> Bool {
  plan.layout == view.layout
    and plan.is_occupied == view.is_occupied
    and plan.queue_length == view.queue_length
    and plan.takes == view.takes
    and plan.owner == view.owner
    and plan.destination == view.destination
    and plan.readers == view.readers
    and plan.padding == view.padding
    and plan.generation_low == view.generation_low
    and plan.generation_high == view.generation_high
    and every run in 0..view.pages.size {
      if view.is_frame(run) { plan.pages[run] == view.pages[run] }
    }
}

pub spec fn homes_of(view: View) -> [Int] {
  opaque

  claim result.size == view.layout.records_end

  range_list(0, view.layout.records_end).map(node => home_of(view, node))
}

// The head of the list that a node belongs in, or else 0.
pub spec fn home_of(view: View, node: Int) -> Int {
  if view.layout.is_head(node) {
    node
  } else if is_free_run(view, node) {
    view.layout.class_head(view.layout.class_of(view.pages[node]))
  } else if view.is_frame(node) and view.destination[node] != nobody {
    inbox_head(view.destination[node])
  } else {
    0
  }
}

// The runs of pages. Each list is indexed by the address of a page's record.
pub spec data Runs { layout: Layout, is_frame: [Bool], pages: [Int], before: [Int] }
  where is_frame.size == pages.size == before.size == layout.records_end

pub spec fn runs_of(view: View) -> Runs {
  Runs {
    layout: view.layout,
    is_frame: view.owner.map(owner => owner != nobody),
    pages: view.pages,
    before: view.run_before,
  }
}

pub spec fn Runs.end(self, run: Int) -> Int {
  require 0 <= run < @pages.size

  @layout.skip(run, @pages[run])
}

// Which pages start a run. The records of the others are stale, and nothing marks them as that. But
// free runs never touch, so each one is the first run or comes straight after a frame.
pub spec fn Runs.starts(self) -> [Bool] {
  opaque

  claim result.size == @layout.records_end

  range_list(0, @layout.records_end).map(run => @starts_at(run))
}

spec fn Runs.starts_at(self, run: Int) -> Bool {
  @layout.is_record(run)
    and (run == @layout.first_record
      or @is_frame[run]
      or (0 <= @before[run] < @pages.size
        and @is_frame[@before[run]]
        and @end(@before[run]) == run))
}

// Whether the runs with these starts cover the pages, with no gap and no overlap.
pub spec fn Runs.are_tiles(self, starts: [Bool]) -> Bool {
  opaque

  starts.size == @layout.records_end
    and starts[@layout.first_record]
    and every run in 0..starts.size {
      if @is_frame[run] { starts[run] }
    }
    and every run in 0..starts.size {
      if starts[run] { @meets_neighbors(starts, run) }
    }
    and every run in 0..starts.size {
      every later in run + 1..starts.size {
        if starts[run] and starts[later] { @end(run) <= later }
      }
    }
}

pub spec fn Runs.meets_neighbors(self, starts: [Bool], run: Int) -> Bool {
  require starts.size == @layout.records_end, 0 <= run < starts.size

  end = @end(run)
  before = @before[run]
  @layout.is_record(run)
    and @pages[run] >= 1
    and run < end <= starts.size
    and (end == starts.size
      or (starts[end] and @before[end] == run and (@is_frame[run] or @is_frame[end])))
    and (run == @layout.first_record
      or (0 <= before < run and starts[before] and @end(before) == run))
}

// Whether the links make one circular list for each head, and the class bits are right. `homes`
// has the head of each node's list, or 0 for a node that isn't in one.
pub spec fn has_lists(view: View, homes: [Int]) -> Bool {
  are_lists(view.layout, view.next, view.previous, homes) and has_true_class_bits(view)
}

pub spec fn are_lists(layout: Layout, next: [Int], previous: [Int], homes: [Int]) -> Bool {
  opaque

  are_nodes(layout, next, previous)
    and homes.size == layout.records_end
    and every node in 0..homes.size {
      if layout.is_head(node) { homes[node] == node }
    }
    and every node in 0..homes.size {
      if homes[node] != 0 {
        layout.is_node(node)
          and layout.is_head(homes[node])
          and homes[next[node]] == homes[node] == homes[previous[node]]
          and previous[next[node]] == node == next[previous[node]]
      }
    }
    and any order: Order { leads_home(previous, homes, order) }
}

// Every link points to a node, even a stale one.
pub spec fn are_nodes(layout: Layout, next: [Int], previous: [Int]) -> Bool {
  next.size == previous.size == layout.records_end and every node in 0..next.size {
    if layout.is_node(node) {
      layout.is_node(next[node]) and layout.is_node(previous[node])
    }
  }
}

spec data Order { ranks: [Int] }

// Each step back from a member lowers its rank, so no members form a loop that misses their head.
spec fn leads_home(previous: [Int], homes: [Int], order: Order) -> Bool {
  order.ranks.size == previous.size == homes.size
    and every rank in order.ranks { rank >= 0 }
    and every node in 0..homes.size {
      if homes[node] != 0 and homes[node] != node {
        0 <= previous[node] < homes.size and order.ranks[previous[node]] < order.ranks[node]
      }
    }
}

pub spec fn has_true_class_bits(view: View) -> Bool {
  every class, has_runs in view.has_runs {
    has_runs
      == (class < view.layout.classes
        and view.previous[view.layout.class_head(class)] != view.layout.class_head(class))
  }
}

// A queue's frames, in the order of its list.
pub spec fn backlog_of(view: View, queue: Int) -> [Int] {
  followed(
    queue_links(view),
    inbox_head(view.layout.party_of(queue)),
    view.queue_length.get(queue) else 0,
  )
}

// Whether each queue has the same frames, in the same order.
pub spec fn has_same_backlogs(before: View, after: View) -> Bool {
  queue_links(after) == queue_links(before) and after.queue_length == before.queue_length
}

// Whether a frame has left its place in any queue, and is at the back of `queue`, unless that's
// `nobody`. Any `dropped` frame has left its queue too. All the others have to keep their order.
pub spec fn has_moved_and_dropped(
  before: View,
  after: View,
  run: Int,
  queue: Int,
  dropped: Int?,
) -> Bool {
  opaque

  every other in 0..before.layout.queues {
    runs = backlog_of(before, other)
    rest = without_run(if dropped is some(gone) { without_run(runs, gone) } else { runs }, run)
    backlog_of(after, other) == if other == queue { rest + [run] } else { rest }
  }
}

pub spec fn has_moved(before: View, after: View, run: Int, queue: Int) -> Bool {
  has_moved_and_dropped(before, after, run, queue, dropped: none)
}

spec fn without_run(runs: [Int], run: Int) -> [Int] {
  if runs.find(run) is some(at) { runs.without(at) } else { runs }
}

// Whether this frame is waiting in the queue, and each one that's ahead of it is taken.
pub spec fn is_first_waiting(view: View, queue: Int, run: Int) -> Bool {
  opaque

  runs = backlog_of(view, queue)
  any at in 0..runs.size {
    runs[at] == run
      and view.owner.get(run) == view.layout.party_of(queue)
      and every ahead in 0..at { view.owner.get(runs[ahead]) != view.layout.party_of(queue) }
  }
}

// The node after each queue's head and each queued frame. It has 0 for every other address.
pub spec fn queue_links(view: View) -> [Int] {
  opaque

  claim result.size == view.layout.records_end

  range_list(0, view.layout.records_end)
    .map(node => if is_queue_node(view, node) { view.next[node] } else { 0 })
}

spec fn is_queue_node(view: View, node: Int) -> Bool {
  require 0 <= node < view.layout.records_end

  (view.is_frame(node) and view.layout.is_queue(view.destination[node]))
    or (view.layout.is_head(node)
      and inbox_head(view.layout.seats) <= node < view.layout.class_bits)
}

// The first few nodes after a head.
spec fn followed(next: [Int], head: Int, count: Int) -> [Int] {
  opaque

  if count <= 0 { return [] }
  earlier = followed(next, head, count - 1)
  earlier + [next.get(earlier.last() else head) else 0]
}

// Whether the links lead from a queue's head through these of its frames, and meet none twice.
pub spec fn starts_backlog(view: View, queue: Int, runs: [Int]) -> Bool {
  every run in runs { view.is_in_queue(run, queue) and view.layout.is_record(run) }
    and (runs.is_empty() or view.next.get(inbox_head(view.layout.party_of(queue))) == runs[0])
    and every later in 0..runs.size {
      every at in 0..later {
        runs[at] != runs[later] and (later != at + 1 or view.next[runs[at]] == runs[later])
      }
    }
}

// Whether those are all of its frames, and the links then lead back to the head.
pub spec fn is_backlog(view: View, queue: Int, runs: [Int]) -> Bool {
  head = inbox_head(view.layout.party_of(queue))
  starts_backlog(view, queue, runs)
    and view.next.get(runs.last() else head) == head
    and every run in 0..view.layout.records_end {
      if view.is_in_queue(run, queue) { runs.has(run) }
    }
}
