// Several scripts use one heap at the same time, each as a task, and are killed at random writes.
import mortalheap { Client, Frame, Heap }
import sim { Sim }
import tasks
import ./history { Answer, Call, perform }

shared port Observatory = Site { call, stack, abandoned_and_held }

// Each method is one turn with the heap.
type Site { heap: Heap }

fn Site.call(edit self, client: Client, call: Call, writes_to_live: Size?) -> Answer {
  @heap.kill_after(writes_to_live)
  perform(edit @heap, client, call)
}

// Sweeps, and returns the contents of the frames that were waiting for the stacker.
fn Site.stack(edit self, stacker: Client) -> List<List<u8>> {
  @heap.kill_after(none)
  var contents = List<List<u8>>()
  {
    _ = @heap.sweep(stacker)
    while @heap.accept(stacker) is some(frame) {
      contents.push(@heap.read(stacker, frame))
      @heap.release(stacker, frame)
    }
  } catch problem {
    panic("the stacker was refused: {problem}")
  }

  contents
}

fn Site.abandoned_and_held(self) -> (Size, Size) {
  ledger = @heap.audit()
  (ledger.abandoned, ledger.held)
}

// Makes a call after letting the other scripts run, and says what it answered.
fn take_turn(client: Client, call: Call) -> Answer {
  _ = tasks.sleep(1ms)
  Observatory.call(client, call, if Sim.below(6) == 0 { Sim.below(24) } else { none })
}

// Sends frames filled with these numbers until it's killed, and returns how many it surely sent.
fn run_camera(camera: Client, stacker: Client, numbers: [u8]) -> Size {
  for sent, number in numbers {
    answer = take_turn(camera, :allocate(100))
    if answer == :refused(:killed) { return sent }
    :got(frame) = answer else panic("there's room for every frame")
    for call in [Call.fill(frame, number), :offer(frame, stacker)] {
      outcome = take_turn(camera, call)
      if outcome == :refused(:killed) { return sent }
      expect outcome == :done
    }
  }

  numbers.size
}

fn run_stacker(stacker: Client) -> List<List<u8>> {
  var received = List<List<u8>>()
  for _ in 0..12 {
    _ = tasks.sleep(1ms)
    received.append(Observatory.stack(stacker))
  }

  received
}

test "each frame that was sent arrives once, whole and in order, and the rest are freed" (
  _run: u8,
) {
  var heap = Heap.new(1 << 14, page_size: 64, max_clients: 4)
  stacker = heap.join()
  cameras = List.filled_by(3, _ => heap.join())
  numbers = List.filled_by(3, camera => List.filled_by(4, index => u8(camera * 10 + index)))
  with Observatory = Site { heap } {
    (sent, early) = simulate(
      only: [],
      () => tasks.all(
        () => tasks.map_index(3, camera => run_camera(cameras[camera], stacker, numbers[camera])),
        () => run_stacker(stacker),
      ),
    )

    received = early + Observatory.stack(stacker)
    expect received.all(bytes => bytes == List.filled(100, bytes[0]))
    for camera in 0..3 {
      // An offer may take effect even though its sender was killed while making it.
      arrived = received.map(bytes => bytes[0]).filter(number => number / 10 == camera)
      expect arrived.size - sent[camera] is 0 | 1 and arrived == numbers[camera][..arrived.size]
    }

    expect Observatory.abandoned_and_held() == (0, 0)
  }
}

// Moves frames to queue 1 until it's killed or none is waiting, and returns those it surely moved.
fn run_worker(worker: Client) -> List<Frame> {
  var moved = List<Frame>()
  while take_turn(worker, :sweep) is :swept(_) and take_turn(worker, :take_from(0)) is :got(frame) {
    outcome = take_turn(worker, :post(frame, 1))
    if outcome == :refused(:killed) { break }
    expect outcome == :done
    moved.push(frame)
  }

  moved
}

fn take_all(client: Client, queue: Size) -> List<Frame> {
  var taken = List<Frame>()
  while Observatory.call(client, :take_from(queue), none) is :got(frame) { taken.push(frame) }
  taken
}

test "workers that share a queue pass each frame on once, and lose none" (_run: u8) {
  var heap = Heap.new(1 << 14, page_size: 64, max_clients: 4, queues: [6, 6])
  camera = heap.join()
  workers = List.filled_by(3, _ => heap.join())
  frames = List.filled_by(6, _ => heap.allocate(camera, 100))
  for frame in frames { heap.post(camera, frame, 0) }
  with Observatory = Site { heap } {
    passed =
      simulate(only: [], () => tasks.map_index(3, index => run_worker(workers[index]))).join([])
    expect Observatory.call(camera, :sweep, none) is :swept(_)
    (left, arrived) = (take_all(camera, 0), take_all(camera, 1))
    expect Set.of(passed).size == passed.size and passed.all(frame => arrived.has(frame))
    expect left == frames.filter(frame => not arrived.has(frame))
    expect left.size + arrived.size == frames.size
  }
}

// Posts each frame until it's killed, and returns those that it's known to have dropped.
fn run_guide_camera(camera: Client, frames: [Frame]) -> List<Frame> {
  var dropped = List<Frame>()
  for frame in frames {
    answer = take_turn(camera, :post_latest(frame, 0))
    if answer == :refused(:killed) { break }
    if answer is :got(earliest) { dropped.push(earliest) } else { expect answer == :done }
  }

  dropped
}

// Returns the frames that it has finished and released. It's never killed.
fn run_guider(guider: Client) -> List<Frame> {
  var seen = List<Frame>()
  for _ in 0..3 {
    answer = Observatory.call(guider, :take_from(0), none)
    _ = tasks.sleep(2ms)
    :got(frame) = answer else continue
    for call in [Call.finish(frame), :release(frame)] {
      expect Observatory.call(guider, call, none) == :done
    }

    seen.push(frame)
  }

  seen
}

test "cameras that share a queue drop no frame twice, none that's taken, and leak none" (_run: u8) {
  var heap = Heap.new(1 << 14, page_size: 64, max_clients: 4, queues: [2])
  guider = heap.join()
  cameras = List.filled_by(3, _ => heap.join())
  frames = cameras.map(camera => List.filled_by(4, _ => heap.allocate(camera, 100)))
  with Observatory = Site { heap } {
    (dropped, seen) = simulate(
      only: [],
      () => tasks.all(
        () => tasks.map_index(3, camera => run_guide_camera(cameras[camera], frames[camera])),
        () => run_guider(guider),
      ),
    )

    expect Observatory.call(guider, :sweep, none) is :swept(_)
    left = take_all(guider, 0)
    delivered = seen + left
    all = dropped.join([]) + delivered
    expect left.size <= 2 and Set.of(all).size == all.size
    for own in frames {
      expect delivered.filter(frame => own.has(frame)) == own.filter(frame => delivered.has(frame))
    }

    expect Observatory.abandoned_and_held() == (0, 0)
  }
}
