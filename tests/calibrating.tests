// A script that takes a frame from one queue, and posts what it makes of it to the next.
import mortalheap { Client, Frame, Heap, Problem }
import ./helpers { at_each_stop }

// The way that README.md shows.
fn calibrate_safely(edit heap: Heap, script: Client) {
  raw = heap.take(script, 0) else panic("one is waiting")
  calibrated = heap.allocate(script, 3)
  heap.write(script, calibrated).copy_from("cal")
  heap.post(script, calibrated, 1)
  heap.finish(script, raw)
  heap.release(script, raw)
}

// The way that README.md warns of.
fn calibrate_in_place(edit heap: Heap, script: Client) {
  frame = heap.take(script, 0) else panic("one is waiting")
  heap.finish(script, frame)
  heap.write(script, frame).copy_from("cal")
  heap.post(script, frame, 1)
}

// Stops a script before each of its writes. For each stop, it gives what waits in the two queues
// after a sweep, which has to leave no other frame.
fn left_by_each_stop(script: fn(edit Heap, Client) fails Problem) -> List<(Text, Text)> {
  var before = Heap.new(1 << 20, queues: [3, 3])
  (camera, client) = (before.join(), before.join())
  raw = before.allocate(camera, 3)
  before.write(camera, raw).copy_from("raw")
  before.post(camera, raw, 0)

  var left = List<(Text, Text)>()
  at_each_stop(
    before,
    (edit heap) => script(edit heap, client),
    (edit heap) => {
      _ = heap.sweep(camera)
      expect heap.frames().all(status => status.queue is not none and status.owner is none)
      left.push((waiting_text(edit heap, camera, 0), waiting_text(edit heap, camera, 1)))
    },
  )

  left
}

fn waiting_text(edit heap: Heap, reader: Client, queue: Size) -> Text {
  var text = ""
  while heap.take(reader, queue) is some(frame) { text.add(heap.read(reader, frame).utf8_lossy()) }
  text
}

test "posting the result before finishing the original loses nothing, wherever it's stopped" {
  var left = left_by_each_stop(calibrate_safely)
  left.dedup()
  expect left == [("raw", ""), ("raw", "cal"), ("", "cal")]
}

test "a finished frame is no longer kept safe by its queue" {
  var left = left_by_each_stop(calibrate_in_place)
  left.dedup()
  expect left == [("raw", ""), ("", ""), ("", "cal")]
}
