// A queue's list has each of its frames once, and its length counts them.
part of soundness

pub proof fn a_queue_length(view: View, queue: Int) {
  require is_sound(view), 0 <= queue < view.layout.queues

  claim view.queue_length[queue] == view.destination.count_of(view.layout.party_of(queue))
  claim 0 <= view.queue_length[queue] <= view.layout.queue_limits[queue]
}

// The lengths stay right when a frame's destination changes, if they change to match.
pub proof fn recounting(view: View, run: Int, destination: Int, lengths: [Int]) {
  spec layout = view.layout

  require is_sound(view), 0 <= run < layout.records_end, lengths.size == layout.queues
  require every queue in 0..layout.queues {
    lengths[queue]
      == view.queue_length[queue]
        + Int(destination == layout.party_of(queue))
        - Int(view.is_in_queue(run, queue))
  }

  require if layout.is_queue(destination) {
    queue = layout.queue_number(destination)
    lengths[queue] <= layout.queue_limits[queue]
  }

  claim are_queue_lengths(layout, view.destination.with_item_at(run, destination), lengths)
}

pub proof fn enqueuing(view: View, run: Int, queue: Int) {
  require is_sound(view), view.is_frame(run), view.destination[run] == nobody
  require 0 <= queue < view.layout.queues,
    view.queue_length[queue] < view.layout.queue_limits[queue]

  spec after = view.enqueued(run, queue)

  claim is_sound(after)

  party = view.layout.party_of(queue)
  setting_a_destination(view, run, party)
  changing_holders(
    view.pushed(inbox_head(party), run).with_parties(run, view.owner[run], party),
    after,
  )
  recounting(view, run, party, after.queue_length)
}

pub proof fn dequeuing(view: View, run: Int, queue: Int, owner: Int) {
  require is_sound(view), view.is_in_queue(run, queue), view.is_seated(owner)

  spec after = view.dequeued(run, queue, owner)

  claim is_sound(after) and view.queue_length[queue] >= 1

  clearing_a_destination(view, run, owner)
  changing_holders(view.removed(run).with_parties(run, owner, nobody), after)
  recounting(view, run, nobody, after.queue_length)
  a_queue_length(after, queue)
}

pub proof fn a_backlog(view: View, queue: Int) {
  require is_sound(view), 0 <= queue < view.layout.queues

  claim is_backlog(view, queue, backlog_of(view, queue))
  claim backlog_of(view, queue).size == view.queue_length[queue] <= view.layout.queue_limits[queue]

  walking_on(view, queue, [])
  the_only_backlog(view, queue, backlog_of(view, queue))
}

// A walk along a queue's list can't meet a frame twice, so it gets back to the head.
proof fn walking_on(view: View, queue: Int, passed: [Int]) {
  require is_sound(view), 0 <= queue < view.layout.queues, starts_backlog(view, queue, passed)
  decreases view.layout.records_end - passed.size

  claim is_backlog(view, queue, backlog_of(view, queue))

  head = inbox_head(view.layout.party_of(queue))
  next = view.next[passed.last() else head]
  pigeonhole_in_range(passed, run => run, 0, view.layout.records_end)
  if next == head {
    reaching_the_head(view, queue, passed)
    the_only_backlog(view, queue, passed)
  } else {
    reaching_a_frame(view, queue, passed, next)
    walking_on(view, queue, passed + [next])
  }
}

proof fn reaching_a_frame(view: View, queue: Int, passed: [Int], next: Int) {
  spec head = inbox_head(view.layout.party_of(queue))

  require is_sound(view), 0 <= queue < view.layout.queues, starts_backlog(view, queue, passed)
  require next == view.next[passed.last() else head], next != head

  claim starts_backlog(view, queue, passed + [next])

  arrangement(view)
  last = passed.last() else head
  prove home_of(view, last) == head
  a_node_is_linked(view, homes_of(view), last)
  prove home_of(view, next) == head
  prove view.is_in_queue(next, queue) and view.layout.is_record(next)
  prove every at in 0..passed.size { passed[at] != next } by {
    a_node_is_linked(view, homes_of(view), if at == 0 { head } else { passed[at - 1] })
  }
}

proof fn reaching_the_head(view: View, queue: Int, passed: [Int]) {
  spec head = inbox_head(view.layout.party_of(queue))

  require is_sound(view), 0 <= queue < view.layout.queues, starts_backlog(view, queue, passed)
  require view.next[passed.last() else head] == head

  claim is_backlog(view, queue, passed)

  prove every at in 0..passed.size {
    view.next[passed[at]] == head or passed.has(view.next[passed[at]])
  } by {
    if at + 1 < passed.size { prove view.next[passed[at]] == passed[at + 1] }
  }

  walking_back(view, head, passed)
  prove every run in 0..view.layout.records_end {
    if view.is_in_queue(run, queue) { passed.has(run) }
  } by {
    a_run(view, run)
  }
}

proof fn the_only_backlog(view: View, queue: Int, runs: [Int]) {
  require is_sound(view), 0 <= queue < view.layout.queues, is_backlog(view, queue, runs)

  claim backlog_of(view, queue) == runs and runs.size == view.queue_length[queue]

  counting_positions(view.destination, view.layout.party_of(queue), runs)
  following(view, queue, runs, runs.size)
}

proof fn following(view: View, queue: Int, runs: [Int], count: Int) {
  require is_sound(view), 0 <= queue < view.layout.queues
  require starts_backlog(view, queue, runs), 0 <= count <= runs.size

  spec head = inbox_head(view.layout.party_of(queue))

  claim followed(queue_links(view), head, count) == runs[..count]

  if count > 0 {
    following(view, queue, runs, count - 1)
    last = if count == 1 { head } else { runs[count - 2] }

    // One more link leads to the next frame.
    prove queue_links(view)[last] == runs[count - 1] by { unfold queue_links(view) }
  }
}

// If a list has each position of an item once, its size is that item's count.
proof fn counting_positions(items: [Int], item: Int, positions: [Int]) {
  require every at in positions { 0 <= at < items.size and items[at] == item }
  require every at in 0..items.size { items[at] != item or positions.has(at) }
  require every later in 0..positions.size {
    every at in 0..later { positions[at] != positions[later] }
  }

  decreases positions.size

  claim items.count_of(item) == positions.size

  if positions.last() is some(last) {
    counting_positions(items.with_item_at(last, item + 1), item, positions[..positions.size - 1])
  }
}
