// Only a post, a drop or a finish changes a queue's order, and each moves just its own frame.
part of soundness

proof fn leaving_queues_alone(view: View, after: View) {
  spec layout = view.layout

  require is_arranged(view), after.layout == layout
  require every node in 0..layout.records_end {
    is_queue_node(after, node) == is_queue_node(view, node)
  }

  require every node in 0..layout.records_end {
    if inbox_head(layout.seats) <= homes_of(view)[node] < layout.class_bits {
      after.next[node] == view.next[node]
    }
  }

  claim queue_links(after) == queue_links(view)

  arrangement(view)
  unfold queue_links(view)
  unfold queue_links(after)
}

pub proof fn enqueuing_in_order(view: View, run: Int, queue: Int) {
  require is_sound(view), view.is_frame(run), view.destination[run] == nobody
  require 0 <= queue < view.layout.queues, is_sound(view.enqueued(run, queue))

  spec after = view.enqueued(run, queue)

  claim has_moved(view, after, run, queue)

  prove every other in 0..view.layout.queues {
    rest = without_run(backlog_of(view, other), run)
    backlog_of(after, other) == if other == queue { rest + [run] } else { rest }
  } by {
    runs = backlog_of(view, other)
    a_backlog(view, other)
    a_backlog_after_enqueuing(view, run, queue, other, runs)
    the_only_backlog(after, other, if other == queue { runs + [run] } else { runs })
  }
}

proof fn a_backlog_after_enqueuing(view: View, run: Int, queue: Int, other: Int, runs: [Int]) {
  require is_sound(view), view.is_frame(run), view.destination[run] == nobody
  require 0 <= queue < view.layout.queues, 0 <= other < view.layout.queues
  require is_backlog(view, other, runs)

  claim is_backlog(
    view.enqueued(run, queue),
    other,
    if other == queue { runs + [run] } else { runs },
  )

  head = inbox_head(view.layout.party_of(queue))
  prove view.layout.is_record(run) by { a_run(view, run) }
  a_backlog_is_linked(view, other, runs)
  if other == queue {
    prove is_backlog(view.enqueued(run, queue), other, runs + [run])
  } else {
    prove home_of(view, view.previous[head]) == head by { a_member(view, head) }
    prove is_backlog(view.enqueued(run, queue), other, runs)
  }
}

pub proof fn dequeuing_in_order(view: View, run: Int, queue: Int, owner: Int) {
  require is_sound(view), view.is_in_queue(run, queue), is_sound(view.dequeued(run, queue, owner))

  spec after = view.dequeued(run, queue, owner)

  claim has_moved(view, after, run, nobody)

  prove every other in 0..view.layout.queues {
    backlog_of(after, other) == without_run(backlog_of(view, other), run)
  } by {
    runs = backlog_of(view, other)
    a_backlog(view, other)
    a_backlog_after_dequeuing(view, run, queue, owner, other, runs)
    the_only_backlog(after, other, without_run(runs, run))
  }
}

proof fn a_backlog_after_dequeuing(
  view: View,
  run: Int,
  queue: Int,
  owner: Int,
  other: Int,
  runs: [Int],
) {
  require is_sound(view), view.is_in_queue(run, queue)
  require 0 <= other < view.layout.queues, is_backlog(view, other, runs)

  spec after = view.dequeued(run, queue, owner)

  claim is_backlog(after, other, without_run(runs, run))

  head = inbox_head(view.layout.party_of(queue))
  a_backlog_is_linked(view, other, runs)
  if runs.find(run) is some(at) {
    prove other == queue
    prove view.previous[run] == (if at == 0 { head } else { runs[at - 1] })
    prove view.next[run] == (runs.get(at + 1) else head)
    prove starts_backlog(after, other, runs.without(at))
    prove is_backlog(after, other, runs.without(at))
  } else {
    prove other != queue
    prove home_of(view, view.previous[run]) == head by {
      a_run(view, run)
      a_member(view, run)
    }

    prove is_backlog(after, other, runs)
  }
}

proof fn a_backlog_is_linked(view: View, queue: Int, runs: [Int]) {
  require is_sound(view), 0 <= queue < view.layout.queues, is_backlog(view, queue, runs)

  spec head = inbox_head(view.layout.party_of(queue))

  claim every run in runs { home_of(view, run) == head }
  claim view.previous[head] == (runs.last() else head) by {
    a_node_is_linked(view, homes_of(view), runs.last() else head)
  }

  claim every at, run in runs {
    view.previous[run] == (if at == 0 { head } else { runs[at - 1] })
  } by {
    a_node_is_linked(view, homes_of(view), if at == 0 { head } else { runs[at - 1] })
  }

  arrangement(view)
}

// Removing a frame from one queue and adding it to another is one move.
pub proof fn moving_onward(before: View, between: View, after: View, run: Int, queue: Int) {
  require has_moved(before, between, run, nobody), has_moved(between, after, run, queue)
  require is_sound(between), between.layout == before.layout, between.destination.get(run) == nobody

  claim has_moved(before, after, run, queue)

  prove every other in 0..before.layout.queues {
    without_run(backlog_of(between, other), run) == backlog_of(between, other)
  } by {
    a_backlog(between, other)
  }
}

pub proof fn dropping_and_moving(
  before: View,
  between: View,
  after: View,
  run: Int,
  queue: Int,
  dropped: Int,
) {
  require has_moved(before, between, dropped, nobody), has_moved(between, after, run, queue)
  require between.layout == before.layout

  claim has_moved_and_dropped(before, after, run, queue, dropped)
}

// That stays true after any step that leaves the queues alone.
pub proof fn staying_dropped(before: View, after: View, run: Int, queue: Int, dropped: Int) {
  require has_moved_and_dropped(before, after, run, queue, dropped)

  claim every later: View {
    if later.layout == after.layout and has_same_backlogs(after, later) {
      has_moved_and_dropped(before, later, run, queue, dropped)
    }
  } by {
    unfold has_moved_and_dropped(before, after, run, queue, dropped)
  }
}
