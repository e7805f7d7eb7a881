# mortalheap
This package is a heap for scripts that pass camera frames through shared memory, and that may be killed at any moment. If a script dies in the middle of a call, the next caller repairs what it left half done. A separate *sweep* then frees whatever only the dead were holding.

The scripts, which the heap calls *clients*, are simulated. They take turns inside one Stet program, which can kill any of them between two of its writes to the heap's bookkeeping.

## Passing frames from a camera to a script
Add the package to your program with `stet add PATH/TO/THIS/FOLDER observatory/mortalheap`.

A camera that mustn't lose exposures *posts* them to a queue, where they wait. A script *takes* the earliest, does its work, *finishes* the frame to remove it from the queue, and *releases* it to free it. If the script dies before it finishes, a sweep sets the frame waiting again in its original place. The same happens if the script releases the frame first, or leaves.

```stet
import observatory/mortalheap { Heap }

fn main() {
  var heap = Heap.new(64 << 20, queues: [100])
  camera = heap.join()
  for target in ["M31", "M42"] {
    frame = heap.allocate(camera, 3)
    heap.write(camera, frame).copy_from(target)
    heap.post(camera, frame, 0)
  }

  stacker = heap.join()
  _ = heap.take(stacker, 0)
  heap.kill(stacker)  // It never finishes M31.

  // The restarted script sweeps first, which sets M31 waiting again, ahead of M42.
  restarted = heap.join()
  _ = heap.sweep(restarted)
  while heap.take(restarted, 0) is some(frame) {
    target = heap.read(restarted, frame).utf8_lossy()
    Console.print("{target}, take {heap.status(frame).takes}")  // "M31, take 2", then "M42, take 1"
    heap.finish(restarted, frame)
    heap.release(restarted, frame)
  }
}
```

`queues: [100]` makes queue 0, with a limit of 100 frames. Both waiting and taken frames count toward it, and a full queue refuses a `post` with `:queue_full`. EXAMPLES.md shows how to keep only the newest frames, how to hand a frame to one script, and how to log a frame's name.

## Calls
`Heap.new(size, page_size: 4096, max_clients: 64, key: 0, queues: [])` makes a heap of `size` bytes, including its bookkeeping. Each client occupies one of `max_clients` numbered places, called *seats*. A frame has one owner, and any number of readers.

| A client's call | What it does |
|-|-|
| `join()` | Starts a client. If no seat is vacant, it sweeps first. |
| `allocate(client, size)` | Makes a frame that the client owns. |
| `write(client, frame)` | Lends the bytes to the owner, unless the frame is on offer, is in a queue or has another reader. |
| `read(client, frame)` | Lends the bytes to the owner or a reader. |
| `hold(client, frame)` | Makes the client a reader until it releases the frame, even if that's in a queue. |
| `release(client, frame)` | Lets go. An owner's frame passes to its queue or recipient, or else to the reader in the lowest seat, or else is freed. |
| `post(client, frame, queue)` | Moves the owner's frame to the back of a queue in one step, unless it's on offer. A taker may post to another queue, or to the same one even at its limit. |
| `post_latest(client, frame, queue)` | Does the same, but makes room in a full queue by dropping the earliest waiting frame, whose name it returns. |
| `take(client, queue)` | Makes the client the owner of the earliest waiting frame, and returns it, or none. |
| `finish(client, frame)` | Removes a taken frame from its queue. The taker still owns it. |
| `offer(client, frame, to)` | Offers the owner's frame to a living client, unless it's already on offer or in a queue. The sender owns it until it's accepted. |
| `accept(client)` | Makes the client the owner of the frame that it was offered first, and returns it, or none. |
| `withdraw(client, frame)` | Cancels the owner's offer. |
| `repair(client)` | Completes an interrupted operation. Every other call here but `read` does this first. |
| `sweep(client)` | Releases all that dead clients hold, and cancels offers to them. It counts the `clients`, the `frames` and `bytes` that it freed, and the taken frames that it `returned`. |
| `leave(client)` | Releases all that this client holds, cancels offers to it, and ends it. |

A call fails with `:killed` if its client dies during it. src/problem.stet lists the other failures.

| The simulator's call | What it does |
|-|-|
| `kill(client)` | Kills a client between calls. |
| `kill_after(writes)` | Lets that many more writes through, and kills the client that tries the next. `none` cancels it. |
| `snapshot()` | Copies the heap, with its key. |
| `status(frame)`, `frames()` | Give a frame's size, owner, recipient, readers, queue and takes. A waiting frame's `owner` is none. |
| `backlog(queue)` | Lists a queue's frames, waiting and taken, earliest first. |
| `audit()` | Checks the bookkeeping, and counts each byte as queued, held, abandoned, free, padding or bookkeeping. |
| `is_alive(client)`, `needs_repair()`, `writes()` | Report on the simulation. |

## Warnings
### Dead clients
**If you meet `:being_read`, `:on_offer` or `:no_room`, a sweep may clear it.** Until then, a dead reader or recipient holds up a frame's owner, and the frames that the dead hold use up room. A dead taker's frame also stays taken, so later frames are delivered ahead of it.

**An offer doesn't keep a frame safe.** A recipient that's killed during its `accept` may already own the frame, which a sweep then frees unless it has a living reader.

### Queues
**A frame can be delivered more than once.** If a script does its work and dies before its `finish`, the next taker gets the same frame, so make that work safe to repeat. A status counts the `takes` since the frame was last posted, up to 255, so a script can spot a frame that keeps crashing it.

**A finished frame is no longer kept safe by its queue.** A taker can't write to its frame, but don't calibrate one by `take`, `finish`, `write` and `post`. If the script is killed between the `finish` and the `post`, the next sweep frees the exposure. Write the result to a new frame, post that, and only then finish the original.

```stet
import observatory/mortalheap { Client, Heap }

fn calibrate_next(edit heap: Heap, script: Client) {
  raw = heap.take(script, 0) else return
  pixels = heap.read(script, raw).upper_ascii()  // This stands for the real work.
  calibrated = heap.allocate(script, pixels.size)
  heap.write(script, calibrated).copy_from(pixels)
  heap.post(script, calibrated, 1)
  heap.finish(script, raw)  // This has to come after the post.
  heap.release(script, raw)
}

fn main() {
  var heap = Heap.new(64 << 20, queues: [100, 100])
  camera = heap.join()
  frame = heap.allocate(camera, 3)
  heap.write(camera, frame).copy_from("m31")
  heap.post(camera, frame, 0)

  script = heap.join()
  heap.kill_after(40)  // By then its post has taken effect, and its finish hasn't.
  calibrate_next(edit heap, script) catch :killed { Console.print("the script died") }

  restarted = heap.join()
  _ = heap.sweep(restarted)
  calibrate_next(edit heap, restarted)

  stacker = heap.join()
  while heap.take(stacker, 1) is some(received) {
    target = heap.read(stacker, received).utf8_lossy()
    Console.print("calibrated {target}")  // "calibrated M31", then "calibrated M31" again
    heap.finish(stacker, received)
    heap.release(stacker, received)
  }
}
```

Wherever this script is killed, a sweep leaves the original in queue 0, or the result in queue 1, or both. So **the result can be posted twice,** and once more for each further death at that point. Put the exposure's number in it, so that the next script can skip a repeat.

### Dropping frames
**For `post_latest`, the heap needs room for one frame more than the queue's limit,** besides any frames outside that queue, because the camera allocates before it drops. If the heap fills first, allocations fail with `:no_room`, and the queue keeps the *oldest* frames. A heap of 16 MiB has room for seven exposures of 2 MiB, so its limit can be at most 6.

**A dropped frame is freed only if nobody holds it.** Otherwise its readers keep it until they've all let go or been swept. A taken frame is never dropped, so `post_latest` fails with `:queue_full` if all of a full queue's frames are taken. Its other refusals are those of `post`.

### Allocating
**A new frame isn't cleared,** so it may still have a freed frame's bytes.

**Scattered frames can cause `:no_room`,** however many bytes are free, because a frame needs one run of pages and is never moved. To keep small frames together, the heap sorts its holes into size classes: one for each length up to 15 pages, and then eight for each doubling. A frame goes at the end of the newest hole of its own class if it fits, or else of the oldest hole of the next class that has any. Failing that, it goes in any hole that's long enough.

### Several heaps
**Give each heap its own `key`.** A client or frame from a heap with a different key is *foreign*. A call that's given one fails with `:wrong_heap`, before any other refusal or any repair. For a foreign client, `is_alive` is false and `kill` does nothing.

Heaps with the same key, such as any two that were given none, can't tell each other's names apart. They may read or free the wrong frame, or kill the wrong client. The same goes for a heap and its snapshot, with names that were made after the copy.

## Limits and speed
- A heap has at most 65,535 seats and queues together. A key is from 0, and a queue's limit from 1, up to 4,294,967,295.
- A frame uses whole pages, whose size is a power of two up to 2 GiB. With 64 seats, each page costs 40 bytes of bookkeeping, or 44 if the heap has queues. The bookkeeping can be at most 16 GiB.
- `Heap.new` ends the program if the machine has no memory for the heap.
- A `sweep` or a `leave` visits every frame. An allocation is slow if it has to search thousands of holes that are slightly too short.
- A `take`, or a `post_latest` on a full queue, passes over the taken frames ahead of the first waiting one. Among 100,000 frames posted in a shuffled order, each costs 14 to 23 ns, or about 35 ns on a slower machine. Each costs about 3 ns only if they were posted in the order of their pages.

bench/main.stet measured these on one core of a shared machine.

| Work | Time |
|-|-|
| Allocate, post, take, finish and release, with 1,000 or 1,000,000 frames waiting | 145 ns |
| Allocate, `post_latest` and drop, in a full queue of 1,000 or 1,000,000 | 120 ns |
| Allocate, offer, accept and release a 32 MiB frame | 115 ns |
| Release and allocate among 1,000 frames, or among 1,000,000 | 85 ns, or 620 ns |
| Sweep 1,000,000 frames, and free half of them | 22 ms |

## What's proved
These hold for a heap of any size, after any series of calls, and wherever a client is killed.
- **A living client keeps its frames.** It loses one that it owns, reads or has been offered only by releasing or posting it, or when an `accept` or a `withdraw` ends that frame's handoff. Only the owner's `write` changes a frame's bytes, and never while another living client reads it or has been offered it.
- **Every frame has one owner,** which is its queue or a client, although that client may be dead until a sweep.
- **A posted frame stays in exactly one queue, with the same bytes,** until its taker finishes it or `post_latest` drops it. A queue keeps its order and never exceeds its limit, and a `take` gives its earliest waiting frame.
- **A frame is dropped only if the new one is posted,** and only the earliest waiting frame of a full queue is dropped.
- **A call happens completely or not at all.** The exceptions are that `sweep`, `leave` and a `join` that sweeps go a step at a time, and that a killed `post_latest` may leave its dropped frame for a sweep to free.
- **A call that this page allows succeeds,** unless its client is killed. An allocation is refused only if no run of free pages is long enough.
- **Repair takes at most 17 writes,** and stopping and repeating it doesn't change its outcome.
- **After a sweep, the dead hold nothing.** If a sweep is stopped, the next one finishes the job.
- **Every byte is counted once.** Frames never share a byte with each other or with the bookkeeping. `audit` never finds a flaw, and its accounts add up to the heap's size.
- **Names aren't used again.** A dead client stays dead, a freed frame stays freed, and a new client starts with nothing. Two frames' names print the same just when they're equal.
- **A foreign name reads and changes nothing,** and a heap's own names are never foreign.
- **The simulator is exact.** `kill_after` stops the very write that it names, and kills only that client. `status`, `frames` and `backlog` are right about each frame and its living clients, and a `snapshot` is an exact copy.
- **A new heap is as it was asked for,** with as many pages as fit, all free.
- **Every client's call ends, and none panics,** short of overflowing a 64-bit counter.

The proofs assume that calls take turns, that a bookkeeping write of up to 8 bytes is never torn, that the machine has memory for the heap, and that a client changes only the bytes that `write` lends it.

## What's only tested
The tests compare random histories with a plain model, stop their calls before each write, and run several scripts at once. Only tests check these things:
- The simulator counts every write, so a client can be stopped between any two.
- Offers are accepted oldest first, a newcomer gets the lowest vacant seat, and `join` sweeps only if it has to.
- A refused call gives the right `Problem`, and still makes the repair. Only `:wrong_heap`, which makes none, is proved.
- A status names the right dead clients, a sweep's counts are right, and the audit puts each byte in the right account. The key changes neither the audit nor the count of writes.
- Frames are placed as "Allocating" says, and in nights like those of tests/notes.tests, small frames don't make a mostly free heap refuse an exposure.
- The calibrating script loses no exposure, `post_latest` needs the room given above, and a queue stays quick with a million frames waiting.
- A frame's name prints as its key, page and generation, as in `k1p251g1`, and an importer can't make one.
- `Heap.new` refuses just the sizes that it should. It's proved to accept any that has up to 2^20 pages and 65,535 seats and queues, and room for two pages, 13 bytes a seat, 12 a queue and 4 KiB more.
- The examples print what they say, and a program that imports the package can be released.

## Changing the package
An operation copies its planned writes to a short *intent record* in the heap before it makes them, and repair makes them again. src/journal.stet explains that, and src/layout.stet says where everything is. The claims are in mortalheap.stet and src/rules.stet. To follow their proofs, read src/view.stet, src/soundness.stet and src/entry.stet, and then the lemmas in src/proofs/.

An importer's release proves the claims that it needs again, without proofs/found/, so it can fail where the package's own proof passes. After you change a claim or a proof, run the scripts in slow/, which release the examples and a program that makes every call.
