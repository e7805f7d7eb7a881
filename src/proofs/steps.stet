// Each change that an operation plans leaves the runs and the lists in agreement.
part of soundness

pub proof fn arrangement(view: View) {
  require is_arranged(view)

  claim runs_of(view).are_tiles(runs_of(view).starts()) and has_lists(view, homes_of(view))
  claim every node in 0..view.layout.records_end { homes_of(view)[node] == home_of(view, node) }
  claim every run in 0..view.layout.records_end {
    if view.is_frame(run) { starts_run(view, run) }
  }

  claim are_nodes(view.layout, view.next, view.previous)
}

proof fn arranging(view: View, starts: [Bool], homes: [Int]) {
  require runs_of(view).are_tiles(starts), runs_of(view).starts() == starts, has_lists(view, homes)
  require homes.size == view.layout.records_end
  require every node in 0..homes.size { homes[node] == home_of(view, node) }

  claim is_arranged(view)

  prove homes_of(view) == homes
}

// What the code needs to know of a run, to go on to its neighbors.
pub proof fn a_run(view: View, run: Int) {
  require is_arranged(view), view.is_frame(run) or starts_run(view, run)

  spec runs = runs_of(view)

  claim view.layout.is_record(run) and starts_run(view, run)
  claim 1 <= view.pages[run] <= view.layout.pages and run < runs.end(run) <= view.layout.records_end
  claim runs.end(run) == view.layout.records_end
    or (starts_run(view, runs.end(run))
      and view.run_before[runs.end(run)] == run
      and (view.is_frame(run) or view.is_frame(runs.end(run))))
  claim run == view.layout.first_record
    or (starts_run(view, view.run_before[run]) and runs.end(view.run_before[run]) == run)
  claim every inner in run + 1..runs.end(run) {
    not view.is_frame(inner) and not starts_run(view, inner)
  }

  arrangement(view)
  a_run_is_a_tile(runs, runs.starts(), run)
}

pub proof fn the_first_run(view: View) {
  require is_arranged(view)

  claim starts_run(view, view.layout.first_record)
}

// What the code needs to know of a list's head or one of its members, to follow its links.
pub proof fn a_member(view: View, node: Int) {
  require is_arranged(view), home_of(view, node) != 0

  claim view.layout.is_node(node) and view.next[view.previous[node]] == node
  claim home_of(view, view.next[node]) == home_of(view, node) == home_of(view, view.previous[node])

  arrangement(view)
  a_node_is_linked(view, homes_of(view), node)
}

// The arrangement doesn't depend on who a frame's owner and readers are, or on its generation.
pub proof fn changing_holders(view: View, after: View) {
  require is_arranged(view), after.layout == view.layout and after.has_runs == view.has_runs
  require after.next == view.next and after.previous == view.previous
  require after.pages == view.pages and after.run_before == view.run_before
  require after.destination == view.destination
  require every run in 0..view.layout.records_end { after.is_frame(run) == view.is_frame(run) }

  claim is_arranged(after)
  claim queue_links(after) == queue_links(view) by { leaving_queues_alone(view, after) }

  arrangement(view)
  prove runs_of(after).is_frame == runs_of(view).is_frame
  prove runs_of(after) == runs_of(view)
  arranging(after, runs_of(view).starts(), homes_of(view))
}

// An offer or a post does this.
pub proof fn setting_a_destination(view: View, run: Int, destination: Int) {
  require is_arranged(view), view.is_frame(run), view.destination[run] == nobody
  require 0 <= destination < view.layout.seats + view.layout.queues

  spec after =
    view.pushed(inbox_head(destination), run).with_parties(run, view.owner[run], destination)

  claim is_arranged(after)
  claim if destination < view.layout.seats { queue_links(after) == queue_links(view) } by {
    pushing(view, homes_of(view), inbox_head(destination), run)
    leaving_queues_alone(view, after)
  }

  arrangement(view)
  a_run(view, run)
  adding_to_an_inbox(view, homes_of(view), run, destination)
  prove after.owner == view.owner
  prove runs_of(after) == runs_of(view)
  arranging(
    after,
    runs_of(view).starts(),
    homes_of(view).with_item_at(run, inbox_head(destination)),
  )
}

// This happens when an offer ends, or a frame leaves its queue.
pub proof fn clearing_a_destination(view: View, run: Int, owner: Int) {
  require is_arranged(view),
    view.is_frame(run),
    0 <= view.destination[run] < view.layout.seats + view.layout.queues
  require owner != nobody

  spec after = view.removed(run).with_parties(run, owner, nobody)

  claim is_arranged(after)
  claim if view.destination[run] < view.layout.seats {
    queue_links(after) == queue_links(view)
  } by {
    removing(view, homes_of(view), run)
    leaving_queues_alone(view, after)
  }

  arrangement(view)
  a_run(view, run)
  removing_from_an_inbox(view, homes_of(view), run, view.destination[run])
  prove runs_of(after) == runs_of(view)
  arranging(after, runs_of(view).starts(), homes_of(view).with_item_at(run, 0))
}

pub proof fn reserving_a_whole_run(view: View, free: Int) {
  require is_arranged(view), is_free_run(view, free)

  spec class = view.layout.class_of(view.pages[free])

  claim has_reserved(view, view.unlisted(free, class), free, view.pages[free])

  after = view.unlisted(free, class).with_parties(free, 0, nobody)
  arrangement(view)
  a_run(view, free)
  starts = runs_of(view).starts()
  unlisting(view, homes_of(view), free, class)
  reserving_a_tile(runs_of(view), starts, free, runs_of(after))
  starts_are_unique(runs_of(after), starts)
  arranging(after, starts, homes_of(view).with_item_at(free, 0))
  leaving_queues_alone(view, after)
}

pub proof fn splitting_a_run(view: View, free: Int, pages: Int) {
  require is_arranged(view), is_free_run(view, free), 0 < pages < view.pages[free]

  spec rest = view.pages[free] - pages
  spec reserved = view.layout.skip(free, rest)
  spec plan = view.resized(free, rest)
    .with_field(reserved, :pages, pages)
    .with_run_before(reserved, free)
    .with_run_before(runs_of(view).end(free), reserved)

  claim has_reserved(view, plan, reserved, pages)

  after = plan.with_parties(reserved, 0, nobody)
  arrangement(view)
  a_run(view, free)
  starts = runs_of(view).starts()
  a_split_is_inside(runs_of(view), starts, free, rest)
  resizing(view, homes_of(view), free, rest)
  homes = homes_of(view).with_item_at(free, view.layout.class_head(view.layout.class_of(rest)))
  prove runs_of(after).is_frame == put(runs_of(view).is_frame, reserved, true)
  splitting_a_tile(runs_of(view), starts, free, rest, runs_of(after))
  starts_are_unique(runs_of(after), put(starts, reserved, true))
  prove plan.pages == put(put(view.pages, free, rest), reserved, pages)
  arranging(after, put(starts, reserved, true), homes)
  leaving_queues_alone(view, after)
}

proof fn resizing(view: View, homes: [Int], run: Int, pages: Int) {
  spec layout = view.layout

  require has_lists(view, homes), homes.size == layout.records_end, layout.is_record(run)
  require homes[run] == layout.class_head(layout.class_of(view.pages[run]))

  spec new_homes = homes.with_item_at(run, layout.class_head(layout.class_of(pages)))

  claim has_lists(view.resized(run, pages), new_homes)
  claim has_same_inboxes(view, view.resized(run, pages), homes)

  old_class = layout.class_of(view.pages[run])
  if layout.class_of(pages) == old_class {
    prove new_homes == homes
  } else {
    unlisting(view, homes, run, old_class)
    listing(view.unlisted(run, old_class), homes.with_item_at(run, 0), run, layout.class_of(pages))
    prove homes.with_item_at(run, 0).with_item_at(run, new_homes[run]) == new_homes
  }
}

pub spec fn freed(view: View, run: Int) -> View {
  require 0 <= run < view.layout.records_end

  runs = runs_of(view)
  (start, pages) = (runs.merged_start(run), runs.merged_pages(run))
  apart = without_next_run(view, run)
  merged = if start == run { apart.added(run, pages) } else { apart.resized(start, pages) }
  merged.with_run_before(view.layout.skip(start, pages), start)
}

pub spec fn without_next_run(view: View, run: Int) -> View {
  require 0 <= run < view.layout.records_end

  unowned = view.with_parties(run, nobody, nobody)
  end = runs_of(view).end(run)
  if runs_of(view).is_frame.get(end) != false { return unowned }
  unowned.unlisted(end, view.layout.class_of(view.pages[end]))
}

pub proof fn freeing(view: View, run: Int) {
  require is_arranged(view), view.is_frame(run), view.destination[run] == nobody

  spec runs = runs_of(view)

  claim is_arranged(freed(view, run))
  claim has_same_frames(view.with_parties(run, nobody, nobody), freed(view, run))
  claim runs.merged_pages(run) <= view.layout.pages
  claim queue_links(freed(view, run)) == queue_links(view)

  arrangement(view)
  a_run(view, run)
  (start, pages, after) = (runs.merged_start(run), runs.merged_pages(run), freed(view, run))
  a_run(view, start)
  if runs.is_frame.get(runs.end(run)) == false { a_run(view, runs.end(run)) }
  relisting(view, run)
  prove after.owner == put(view.owner, run, nobody)
    and after.destination == put(view.destination, run, nobody)
  prove after.pages == put(view.pages, start, pages)
  prove after.run_before == put(view.run_before, view.layout.skip(start, pages), start)
  prove runs_of(after).is_frame == put(runs.is_frame, run, false)
  merging_tiles(runs, runs.starts(), run, runs_of(after))
  starts = runs.merged_starts(runs.starts(), run)
  starts_are_unique(runs_of(after), starts)
  a_run_is_a_tile(runs_of(after), starts, start)
  arranging(after, starts, freed_homes(view, run))
  leaving_queues_alone(view, after)
}

// The part of `freeing` that's about the lists.
proof fn relisting(view: View, run: Int) {
  require is_arranged(view), view.is_frame(run), view.destination[run] == nobody

  claim has_lists(freed(view, run), freed_homes(view, run))
  claim has_same_inboxes(view, freed(view, run), homes_of(view))

  runs = runs_of(view)
  (start, pages, end) = (runs.merged_start(run), runs.merged_pages(run), runs.end(run))
  arrangement(view)
  a_run(view, run)
  a_run(view, start)
  (apart, homes) = (without_next_run(view, run), homes_without_next_run(view, run))
  if runs.is_frame.get(end) == false {
    a_run(view, end)
    unlisting(
      view.with_parties(run, nobody, nobody),
      homes_of(view),
      end,
      view.layout.class_of(view.pages[end]),
    )
    prove homes_of(view)[end] >= view.layout.class_bits
  }

  prove has_lists(apart, homes) and apart.pages == view.pages
  prove has_same_inboxes(view, apart, homes_of(view))
  after = freed(view, run)
  prove has_lists(after, freed_homes(view, run)) and has_same_inboxes(apart, after, homes) by {
    if start == run {
      listing(apart, homes, run, view.layout.class_of(pages))
    } else {
      resizing(apart, homes, start, pages)
    }
  }
}

// These two say which list each node belongs in, after each stage of freeing a run.
spec fn homes_without_next_run(view: View, run: Int) -> [Int] {
  require 0 <= run < view.layout.records_end

  end = runs_of(view).end(run)
  if runs_of(view).is_frame.get(end) == false {
    put(homes_of(view), end, 0)
  } else {
    homes_of(view)
  }
}

spec fn freed_homes(view: View, run: Int) -> [Int] {
  require 0 <= run < view.layout.records_end

  runs = runs_of(view)
  head = view.layout.class_head(view.layout.class_of(runs.merged_pages(run)))
  put(homes_without_next_run(view, run), runs.merged_start(run), head)
}

// A region of zeros is sound once its pages have been listed as one free run.
pub proof fn starting(view: View) {
  require view.is_blank()

  spec layout = view.layout
  spec after = view.added(layout.first_record, layout.pages)

  claim is_sound(after) and has_room(after, layout.pages)

  first_is_a_record(layout)
  homes = range_list(0, layout.records_end).map(node => if layout.is_head(node) { node } else { 0 })
  prove leads_home(view.previous, homes, Order { ranks: homes.map(_ => 0) })
  unfold are_lists(layout, view.next, view.previous, homes)
  class = layout.class_of(layout.pages)
  listing(view, homes, layout.first_record, class)
  starts = range_list(0, layout.records_end).map(run => run == layout.first_record)
  prove runs_of(after).are_tiles(starts) by { unfold runs_of(after).are_tiles(starts) }
  starts_are_unique(runs_of(after), starts)
  arranging(after, starts, homes.with_item_at(layout.first_record, layout.class_head(class)))
  prove is_free_run(after, layout.first_record)
  unfold has_room(after, layout.pages)
  unfold are_queue_lengths(layout, after.destination, after.queue_length)
}

// The members of a class's list are the free runs of that class.
pub proof fn a_class(view: View, class: Int) {
  require is_sound(view), 0 <= class < view.has_runs.size

  spec head = view.layout.class_head(class)

  claim view.has_runs[class] == (class < view.layout.classes and view.previous[head] != head)
  claim every node in 0..view.layout.records_end {
    if class < view.layout.classes and home_of(view, node) == head and node != head {
      is_free_run(view, node) and view.layout.class_of(view.pages[node]) == class
    }
  }
}

pub proof fn every_free_run(view: View) {
  require is_arranged(view)

  claim every run in 0..view.layout.records_end {
    if is_free_run(view, run) {
      view.layout.is_record(run)
        and 1 <= view.pages[run] <= view.layout.pages
        and view.has_runs[view.layout.class_of(view.pages[run])]
    }
  } by {
    a_run(view, run)
    arrangement(view)
    head = view.layout.class_head(view.layout.class_of(view.pages[run]))
    a_member(view, head)
    if view.previous[head] == head { walking_back(view, head, []) }
  }
}

// Whether a walk that went backward from the head, and has reached this node, passed these.
pub spec fn has_walked_back(view: View, head: Int, passed: [Int], reached: Int) -> Bool {
  0 <= reached < view.next.size
    and (view.next[reached] == head or passed.has(view.next[reached]))
    and every node in passed {
      0 <= node < view.next.size and (view.next[node] == head or passed.has(view.next[node]))
    }
}

pub proof fn walking_back(view: View, head: Int, passed: [Int]) {
  require is_arranged(view), view.layout.is_head(head), has_walked_back(view, head, passed, head)

  claim every node in 0..view.layout.records_end {
    if home_of(view, node) == head { node == head or passed.has(node) }
  }

  arrangement(view)
  a_walk_misses_nothing(view, homes_of(view), head, passed + [head])
}

pub proof fn finding_a_higher_class(view: View, pages: Int, class: Int) {
  require is_sound(view), 0 <= pages <= view.layout.pages
  require view.layout.class_of(pages) < class < view.has_runs.size, view.has_runs[class]

  spec first = view.next[view.layout.class_head(class)]

  claim class < view.layout.classes and is_free_run(view, first) and view.pages[first] > pages

  a_class(view, class)
  a_member(view, view.layout.class_head(class))
  arrangement(view)
  a_node_is_linked(view, homes_of(view), view.layout.class_head(class))
  a_run(view, first)
  higher_class_is_longer(pages, view.pages[first])
}

// There's no room if the higher classes are empty, and all of this class's runs are too short.
pub proof fn finding_no_room(view: View, pages: Int, passed: [Int]) {
  spec class = view.layout.class_of(pages)
  spec head = view.layout.class_head(class)

  require is_sound(view), 0 <= pages <= view.layout.pages, has_walked_back(view, head, passed, head)
  require every node in passed { view.pages[node] < pages }
  require every higher in class + 1..view.layout.classes { not view.has_runs[higher] }

  claim not has_room(view, pages)

  walking_back(view, head, passed)
  every_free_run(view)
  prove every run in 0..view.layout.records_end {
    if is_free_run(view, run) { view.pages[run] < pages }
  } by {
    higher_class_is_longer(view.pages[run], pages)
    prove view.layout.class_of(view.pages[run]) <= class
    if view.layout.class_of(view.pages[run]) == class {
      prove home_of(view, run) == head and passed.has(run)
    }
  }
}

// An inbox starts with a frame that's on offer to its seat, unless there are none.
pub proof fn an_inbox(view: View, seat: Int) {
  require is_sound(view), 0 <= seat < view.layout.seats

  spec head = inbox_head(seat)
  spec first = view.next[head]

  claim if first == head {
    every destination in view.destination { destination != seat }
  } else {
    view.layout.is_record(first) and view.is_frame(first) and view.destination[first] == seat
  }

  arrangement(view)
  a_node_is_linked(view, homes_of(view), head)
  if first == head {
    walking_back(view, head, [])
    prove every run in 0..view.layout.records_end { view.destination[run] != seat } by {
      a_run(view, run)
    }
  } else {
    prove home_of(view, first) == head
    a_run(view, first)
  }
}
