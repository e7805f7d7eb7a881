import random
import sim
import tasks

// The smallest region that has this many pages of one byte.
fn region_of(pages: Size) -> Region {
  var size = pages * 37
  while (Layout.new(size, 1, 2).pages catch _ { 0 }) < pages { size += 1 }
  Region.new(size, Layout.new(size, 1, 2), key: 0)
}

// Reserves a run, and returns its first page.
fn Region.reserve_pages(edit self, pages: Size) -> Size? {
  var intent = @memory.new_intent()
  run = try @reserve_run(edit intent, pages)
  expect intent.size <= 12
  @set_field(edit intent, run, :parties, 1)
  @memory.commit(intent)
  @layout.page_of(run)
}

fn Region.free_pages(edit self, page: Size) {
  var intent = @memory.new_intent()
  @free_run(edit intent, @layout.record_of(page))
  expect intent.size <= 14
  @memory.commit(intent)
}

test "a freed run merges with both of its neighbors" {
  var region = region_of(30)
  expect [0, 1, 2].map(_ => region.reserve_pages(10)) == [20, 10, 0]
  region.free_pages(0)
  region.free_pages(20)
  expect region.reserve_pages(11) is none
  region.free_pages(10)
  expect region.reserve_pages(30) == 0
}

test "a run that fits is found behind a shorter one of the same class" {
  var region = region_of(35)
  expect [17, 1, 16, 1].map(pages => region.reserve_pages(pages)) == [18, 17, 1, 0]
  region.free_pages(18)
  region.free_pages(1)
  expect region.reserve_pages(17) == 18
}

test "a frame reuses the newest run of its own class, or else is cut from the oldest longer one" {
  var region = region_of(101)
  expect [33, 1, 33, 1, 33].map(pages => region.reserve_pages(pages)) == [68, 67, 34, 33, 0]
  for page in [34, 68, 0] { region.free_pages(page) }
  expect region.reserve_pages(1) == 66
  expect region.reserve_pages(33) == 0
  expect region.reserve_pages(1) == 65
  expect region.reserve_pages(1) == 64
}

fn longest_gap(is_used: [Bool]) -> Int {
  var longest = 0, gap = 0
  for used in is_used {
    gap = if used { 0 } else { gap + 1 }
    longest = max(longest, gap)
  }

  longest
}

test "runs never overlap, and one is refused only if no gap is long enough" (seed: u32) {
  var rng = random.new(seed), region = region_of(400)
  var is_used = List.filled(400, false), runs = List<(Size, Size)>()
  for _ in 0..300 {
    if runs.size > 0 and rng.chance(0.45) {
      (page, pages) = runs.swap_remove(rng.below(runs.size))
      region.free_pages(page)
      is_used[page..page + pages].fill(false)
      continue
    }

    pages = 1 + rng.below(1 << rng.below(8))
    page = region.reserve_pages(pages) else {
      expect longest_gap(is_used) < pages
      continue
    }

    expect not is_used[page..page + pages].has(true)
    is_used[page..page + pages].fill(true)
    runs.push((page, pages))
  }

  for (page, _) in runs { region.free_pages(page) }
  expect region.reserve_pages(400) == 0
}

// No generated test would get this far, so it starts just short of the carry.
test "a page's generation doesn't wrap after 2^32 frames" {
  var region = region_of(1)
  first = region.allocate(0, 1)
  region.release(0, first)
  region.commit_word(region.layout.first_record + Field.generation_low.offset, 0xffff_ffff)
  for generation in [u64(1) << 32, (u64(1) << 32) + 1] {
    frame = region.allocate(0, 1)
    expect frame.generation == generation
    expect region.release(0, first) fails :frame_gone
    region.release(0, frame)
  }
}

test "the longest plan fills the intent record, and is all or nothing" {
  // This leaves one free run of 10 pages, between two frames.
  var region = region_of(12)
  frames = [1, 10, 1].map(size => region.allocate(0, size))
  region.release(0, frames[1])
  for seat in [0, 1] { region.commit_word(occupied_flag(seat), 1) }
  region.commit_word(region.layout.record_of(8) + Field.generation_low.offset, 0xffff_ffff)

  // The split empties one class and starts another, and the generation carries.
  stop = each(0..2 * 16 + 2)
  region.memory.stop_after(stop)
  expect region.allocate(1, 3) fails
  region.memory.repair()
  expect region.audit([false, true]).held == if stop > 16 { 3 } else { 0 }
  if stop > 16 {
    expect region.describe(Frame { key: 0, page: 8, generation: 1 << 32 }).owner == 1
  }
}

test "the highest seat can read, inherit and be offered a frame" {
  last = 0xfffe
  var region = Region.new(1 << 20, Layout.new(1 << 20, 4096, last + 1), key: 0)
  for seat in [0, last] { region.commit_word(occupied_flag(seat), 1) }
  frame = region.allocate(0, 1)
  region.hold(last, frame)
  expect region.sweep(List.filled_by(last + 1, seat => seat == 0)) == Swept { clients: 1 }
  region.offer(last, frame, last)
  expect region.accept(last) == frame
  expect region.sweep(List.filled(last + 1, true)) == Swept { clients: 1, frames: 1, bytes: 1 }
}

test "an audit notices damage to any word that the heap relies on" {
  var region = region_of(8)
  expect region.occupy_seat() == 0
  frames = [2, 2, 2].map(size => region.allocate(0, size))
  region.release(0, frames[0])
  region.offer(0, frames[1], 0)
  expect region.audit([true, true]).total() == region.memory.bytes.size

  free = region.layout.record_of(frames[0].page)
  offered = region.run_of(frames[1])
  word = each(
    occupied_flag(0),
    inbox(0),
    region.layout.class_bits,
    region.layout.free_list(2),
    free + 1,
    free + Field.pages.offset,
    free + Field.readers.offset,
    offered,
    offered + Field.pages.offset,
    offered + Field.run_before.offset,
    offered + Field.parties.offset,
    region.skip_pages(offered, 1) + Field.parties.offset,
  )

  region.commit_word(word, region.memory.word(word) ^ 1)
  sim.allow_panics(1)
  expect tasks.isolated(() => region.audit([true, true])) fails
}

test "readers whose seats have the same bit of different words are told apart" {
  var region = Region.new(1 << 14, Layout.new(1 << 14, 64, 65), key: 0)
  frame = region.allocate(0, 1)
  reader = each(32, 64)
  for seat in [0, reader] { region.hold(seat, frame) }
  expect region.writable_size(0, frame) fails :being_read
  region.release(0, frame)
  expect region.describe(frame)
    == Description { frame, size: 1, owner: reader, recipient: none, readers: [reader] }
}

test "an audit notices damage to a queue" {
  var region = Region.new(4096, Layout.new(4096, 64, 2, [2, 2]), key: 0)
  expect region.occupy_seat() == 0
  frame = region.allocate(0, 1)
  region.post(0, frame, 0)
  expect region.audit([true, true]).queued == 1

  word = each(
    region.layout.queue_head(0),
    region.layout.length_word(0),
    region.layout.length_word(1),
    region.run_of(frame) + Field.parties.offset,
  )

  region.commit_word(word, region.memory.word(word) + 1)
  sim.allow_panics(1)
  expect tasks.isolated(() => region.audit([true, true])) fails
}
