// Long nights in which a script keeps a small note of each exposure, in a frame of its own.
import mortalheap { Client, Heap }
import random
import ./helpers { queued_held_abandoned }

// Gives an exposure to `post_latest`, and then keeps a note.
fn guide(edit heap: Heap, camera: Client, exposure_size: Size, note_size: Size = 100) {
  _ = heap.post_latest(camera, heap.allocate(camera, exposure_size), 0)
  _ = heap.allocate(camera, note_size)
}

// Works until at most this many exposures are waiting, and keeps a note of each.
fn stack(edit heap: Heap, stacker: Client, waiting: Size, note_size: Size = 100) {
  while heap.backlog(0).size > waiting {
    exposure = heap.take(stacker, 0) else panic("the backlog isn't empty")
    _ = heap.allocate(stacker, note_size)
    heap.finish(stacker, exposure)
    heap.release(stacker, exposure)
  }
}

test "a guider's camera that keeps notes is never refused" {
  (limit, exposure_size) = each((6, 2_457_600), (3, 2_457_600), (6, 614_400))
  var heap = Heap.new(256 << 20, queues: [limit])
  camera = heap.join()
  for _ in 0..50_000 { guide(edit heap, camera, exposure_size) }
  expect queued_held_abandoned(heap) == (limit * exposure_size, 5_000_000, 0)
}

test "a camera whose stacker keeps notes is never refused" {
  var heap = Heap.new(1 << 30, queues: [10])
  camera = heap.join()
  stacker = heap.join()
  for number in 0..5000 {
    heap.post(camera, heap.allocate(camera, 52_000_000), 0)
    stack(edit heap, stacker, waiting: [1, 2, 2, 3][number % 4])
  }

  expect queued_held_abandoned(heap) == (156_000_000, 499_700, 0)
}

test "cameras of any limit and exposure size that keep notes are never refused" {
  set_time_limit(120s)
  var rng = random.new(each(0..30))
  (limit, exposure_size) = (1 + rng.below(8), 300_000 + rng.below(7_700_001))
  var heap = Heap.new(256 << 20, queues: [limit])
  camera = heap.join()
  for _ in 0..20_000 { guide(edit heap, camera, exposure_size) }
  expect queued_held_abandoned(heap) == (limit * exposure_size, 2_000_000, 0)
}

// The heap is small, so that the notes soon fill it and it has to refuse something.
test "notes don't make a heap refuse a frame until most of it is in use" (seed: u32) {
  var rng = random.new(seed)
  (limit, page_size) = (1 + rng.below(8), 256)
  exposure_size = 16 * page_size + rng.below(100 * page_size)
  note_size = rng.below(3 * page_size)
  var heap = Heap.new((30 + rng.below(10)) * exposure_size, page_size, queues: [limit])
  room = heap.audit().free
  camera = heap.join()
  stacker = heap.join()
  has_stacker = each(false, true)
  {
    loop {
      if has_stacker {
        heap.post(camera, heap.allocate(camera, exposure_size), 0)
        stack(edit heap, stacker, waiting: rng.below(limit), note_size)
      } else {
        guide(edit heap, camera, exposure_size, note_size)
      }
    }
  } catch :no_room {}

  expect heap.audit().free < room / 2
}
