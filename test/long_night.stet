// A camera posts 3,000 exposures of 2 MiB to a stacker that's killed and restarted 36 times.
import mortalheap { Client, Frame, Heap }
import random { Rng }
import ./support/checking { check }

const exposures = 3000
const exposure_size = 2 << 20
const restarts = 36

// Each restart is set off by a round of its own, and this many rounds come between them.
const rounds_apart = 80

type Camera { client: Client, posted: Size = 0, kept: Frame? = none, refusals: Size = 0 }

// Posts the next exposure, or keeps it for later if the queue is full.
fn Camera.post_next(edit self, edit heap: Heap) {
  if @posted == exposures { return }
  frame = @kept.take() else expose(edit heap, @client, @posted)
  heap.post(@client, frame, 0) catch :queue_full {
    @kept = frame
    @refusals += 1
    return
  }

  @posted += 1
}

// An exposure has its number at each end.
fn expose(edit heap: Heap, camera: Client, number: Size) -> Frame {
  frame = heap.allocate(camera, exposure_size)
  for offset in [0, exposure_size - 4] { heap.write(camera, frame).store_le32(offset, u32(number)) }
  frame
}

// `seen` counts the exposures that have been read. `calls_to_live` kills the stacker between calls.
fn stack_next(edit heap: Heap, stacker: Client, edit seen: Size, calls_to_live: Size?) {
  if calls_to_live == 0 { heap.kill(stacker) }
  frame = heap.take(stacker, 0) else return
  if calls_to_live == 1 { heap.kill(stacker) }
  bytes = heap.read(stacker, frame)
  number = bytes.load_le32(0)
  check(bytes.load_le32(exposure_size - 4) == number, "an exposure is whole")
  check(number <= seen, "exposures are first read in order")
  if number == seen { seen += 1 }
  if calls_to_live == 2 { heap.kill(stacker) }
  heap.finish(stacker, frame)
  if calls_to_live == 3 { heap.kill(stacker) }
  heap.release(stacker, frame)
}

fn run_night(edit rng: Rng) {
  var heap = Heap.new(256 << 20, queues: [100])
  var camera = Camera { client: heap.join() }, stacker = heap.join()
  var seen: Size = 0, deaths = 0, round = 0
  while camera.posted < exposures or not heap.backlog(0).is_empty() {
    round += 1
    check(round <= exposures + restarts, "only a restart repeats any work")
    for _ in 0..1 + rng.below(2) { camera.post_next(edit heap) }

    is_doomed = round % rounds_apart == 0 and deaths < restarts
    calls_to_live = if is_doomed and rng.chance(0.3) { rng.below(4) } else { none }
    if is_doomed and calls_to_live is none { heap.kill_after(rng.below(40)) }
    stack_next(edit heap, stacker, edit seen, calls_to_live) catch problem {
      check(is_doomed and problem is :killed | :client_gone, "the stacker is never refused")
    }

    if is_doomed {
      heap.kill_after(none)
      heap.kill(stacker)  // It may have made fewer writes than it was allowed.
      deaths += 1
      stacker = heap.join()
      _ = heap.sweep(stacker)
    }
  }

  check(deaths == restarts and camera.refusals > 0, "the night has its restarts and a full queue")
  check(seen == exposures, "every exposure is read")
  check(heap.frames().is_empty(), "no frame is left")
}

fn main() {
  var rng = random.new(1)
  for _ in 0..20 { run_night(edit rng) }
}
