# More examples
Each of these is a whole program. README.md has the main example, and the warnings that go with these.

## Keeping the newest frames
A guider needs to see where the star is now, so its camera uses `post_latest`, which makes room in a full queue. Both kinds of post work on any queue.

```stet
import observatory/mortalheap { Heap }

fn main() {
  var heap = Heap.new(64 << 20, queues: [3])
  camera = heap.join()
  var dropped = 0
  for number in 1..=60 {
    frame = heap.allocate(camera, 1)
    heap.write(camera, frame).fill(u8(number))
    if heap.post_latest(camera, frame, 0) is some(_) { dropped += 1 }
  }

  Console.print("dropped {dropped}")  // dropped 57
  guider = heap.join()
  while heap.take(guider, 0) is some(frame) {
    Console.print("exposure {heap.read(guider, frame)[0]}")  // 58, then 59, then 60
    heap.finish(guider, frame)
    heap.release(guider, frame)
  }
}
```

## Handing a frame to one script
An offer is to one client, and ends with it. Here the camera is killed in the middle of its offer, which has already taken effect.

```stet
import observatory/mortalheap { Heap }

fn main() {
  var heap = Heap.new(64 << 20)
  camera = heap.join()
  stacker = heap.join()

  frame = heap.allocate(camera, 3)
  heap.write(camera, frame).copy_from("M31")
  _ = heap.allocate(camera, 1 << 20)  // The camera never gets to send this one.

  heap.kill_after(8)  // That's partway through the offer.
  heap.offer(camera, frame, to: stacker) catch :killed { Console.print("the camera died") }

  // The stacker's call repairs the heap first.
  if heap.accept(stacker) is some(received) {
    Console.print("received {heap.read(stacker, received).utf8_lossy()}")  // received M31
  }

  Console.print("swept {heap.sweep(stacker).bytes} bytes")  // swept 1048576 bytes
}
```

demo/main.stet tells a longer story, in which the repair is interrupted too. Build it with `stet build demo/main.stet -o tmp/demo`.

## Logging a frame's name
A `Frame` prints without its heap, as one word of at most 43 ASCII letters and digits. `k1p251g1` has the heap's **k**ey, the frame's first **p**age, and its **g**eneration, which counts the frames that have started at that page.

```stet
import observatory/mortalheap { Heap }

fn main() {
  var heap = Heap.new(1 << 20, key: 1, queues: [1])
  camera = heap.join()
  for _ in 0..4 {
    frame = heap.allocate(camera, 3)
    if heap.post_latest(camera, frame, 0) is some(dropped) {
      Console.print("dropped {dropped}")  // "dropped k1p251g1", "dropped k1p250g1", "dropped k1p251g2"
    }
  }
}
```

The text is the same on every run, and doesn't change when the frame is freed. It can't be turned back into a name, since only a heap gives those out.
