// Times the heap at an observatory's size, and with far more frames than one would have.
import mortalheap { Client, Frame, Heap, max_repair_writes }
import random

const mib = 1 << 20

fn report(name: Str, start: MonotonicTime, count: Int) {
  nanoseconds = (Clock.monotonic() - start).float_seconds() * 1e9 / F64(count)
  Console.print("{name.pad_end(52)}{nanoseconds.to_fixed(1).pad_start(12)} ns")
}

// Frames of 4096 by 4096 16-bit pixels go from a camera to a stacker, with 64 of them under way.
fn time_pipeline(rounds: Int) {
  var heap = Heap.new(4096 * mib)
  camera = heap.join()
  stacker = heap.join()
  start = Clock.monotonic()
  for round in 0..rounds {
    heap.offer(camera, heap.allocate(camera, 32 * mib), to: stacker)
    if round >= 64 and heap.accept(stacker) is some(frame) { heap.release(stacker, frame) }
  }

  report("allocate, offer, accept and release 32 MiB", start, rounds)
}

// Frames go through a queue in which this many others are waiting.
fn time_queue(waiting: Int, rounds: Int) {
  var heap = Heap.new(waiting * 128, page_size: 64, queues: [waiting + 1])
  camera = heap.join()
  stacker = heap.join()
  for _ in 0..waiting { heap.post(camera, heap.allocate(camera, 64), 0) }
  start = Clock.monotonic()
  for _ in 0..rounds {
    heap.post(camera, heap.allocate(camera, 64), 0)
    frame = heap.take(stacker, 0) else panic("one was just posted")
    heap.finish(stacker, frame)
    heap.release(stacker, frame)
  }

  report("pass a frame through a queue of {waiting.with_commas()}", start, rounds)
}

// Each post drops a frame from a queue with this limit.
fn time_drops(limit: Int, rounds: Int) {
  var heap = Heap.new(limit * 128, page_size: 64, queues: [limit])
  camera = heap.join()
  for _ in 0..limit { heap.post(camera, heap.allocate(camera, 64), 0) }
  start = Clock.monotonic()
  for _ in 0..rounds { _ = heap.post_latest(camera, heap.allocate(camera, 64), 0) }
  report("allocate, post and drop in a queue of {limit.with_commas()}", start, rounds)
}

// Frees one of the live frames at random, and allocates one of a random size.
fn time_churn(live: Int, rounds: Int) {
  var heap = Heap.new(live * 1024, page_size: 64), rng = random.new(1)
  client = heap.join()
  var frames = List.filled_by(live, _ => heap.allocate(client, rng.below(512)))
  start = Clock.monotonic()
  for _ in 0..rounds {
    edit frame = frames[rng.below(live)]
    heap.release(client, frame)
    frame = heap.allocate(client, rng.below(512))
  }

  report("release and allocate among {live.with_commas()} frames", start, rounds)
}

// Half of the frames belong to a client that dies halfway through a release.
fn time_recovery(frames: Int) {
  var heap = Heap.new(frames * 128, page_size: 64)
  clients = [heap.join(), heap.join()]
  all = List.filled_by(frames, index => heap.allocate(clients[index % 2], 64))
  heap.kill_after(10)
  heap.release(clients[0], all[frames / 4 * 2]) catch :killed {}
  writes = heap.writes()
  heap.repair(clients[1])
  Console.print("repair among {frames.with_commas()} frames took {heap.writes() - writes} writes")

  var start = Clock.monotonic()
  _ = heap.sweep(clients[1])
  report("sweep, for each frame", start, frames)
  start = Clock.monotonic()
  ledger = heap.audit()
  report("audit, for each frame", start, frames)
  if ledger.held != frames / 2 * 64 or ledger.abandoned != 0 { panic("the sweep went wrong") }
}

fn main() {
  time_pipeline(5_000_000)
  time_queue(1_000, 5_000_000)
  time_queue(1_000_000, 5_000_000)
  time_drops(1_000, 5_000_000)
  time_drops(1_000_000, 5_000_000)
  time_churn(1_000, 5_000_000)
  time_churn(1_000_000, 2_000_000)
  time_recovery(1_000_000)
}
