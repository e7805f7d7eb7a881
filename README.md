# mortalheap
A heap for simulated processes that pass camera frames through shared memory, and that can be killed between any two bookkeeping writes. Ownership, pending handoffs and a 136-byte intent record are all kept in the shared region. The next client finishes what a killed one left half done, in at most 17 writes, and a separate sweep frees what the dead alone were holding.

Add it to a Stet program with `stet add PATH/TO/THIS/FOLDER observatory/mortalheap`.

```stet
import observatory/mortalheap { Heap }

fn main() {
  var heap = Heap.new(64 << 20)
  camera = heap.join()
  stacker = heap.join()

  frame = heap.allocate(camera, 3)
  heap.write(camera, frame).copy_from("M31")
  _ = heap.allocate(camera, 1 << 20)  // The camera never gets to send this one.

  heap.kill_after(8)  // That's partway through the offer.
  heap.offer(camera, frame, to: stacker) catch :killed { Console.print("the camera died") }

  // The stacker's call repairs the heap first.
  if heap.accept(stacker) is some(received) {
    Console.print("received {heap.read(stacker, received).utf8_lossy()}")  // received M31
  }

  Console.print("swept {heap.sweep(stacker).bytes} bytes")  // swept 1048576 bytes
}
```

demo/main.stet tells a longer story, in which the repair is interrupted too. Build it with `stet build demo/main.stet -o tmp/demo`.

## Calls
`Heap.new(size, page_size: 4096, max_clients: 64, key: 0, queues: [])` makes a heap in a region of `size` bytes, including its bookkeeping. A frame takes whole pages, and each page costs 40 bytes of bookkeeping with 64 clients, or 44 if the heap has queues.

| A client's call | What it does |
|-|-|
| `join()` | Starts a client. If every seat is taken, it sweeps first. |
| `allocate(client, size)` | Makes a frame that the client owns. Its bytes aren't cleared. |
| `write(client, frame)` | Lends the bytes to the owner, unless the frame is on offer, is in a queue or has another reader. |
| `read(client, frame)` | Lends the bytes to the owner or a reader. |
| `hold(client, frame)` | Makes the client a reader until it releases the frame. |
| `release(client, frame)` | Lets go. Ownership passes to a pending recipient, or else a reader, or else the frame is freed. A taken frame waits again. |
| `offer(client, frame, to)` | Puts the frame in the recipient's inbox. The sender owns it until it's accepted. |
| `accept(client)` | Takes over the oldest frame in the inbox, or returns none. |
| `withdraw(client, frame)` | Takes back an offer. |
| `post(client, frame, queue)` | Puts a frame that the client owns at the back of a queue, waiting. Its readers stay readers. |
| `post_latest(client, frame, queue)` | Does the same, and returns none. But if the queue is full, it drops the earliest waiting frame to make room, and returns that one's name. |
| `take(client, queue)` | Takes the waiting frame that was posted earliest, or returns none. |
| `finish(client, frame)` | Removes a taken frame from its queue, and leaves its taker as an ordinary owner. The queue no longer keeps it safe. |
| `repair(client)` | Finishes an interrupted operation. Every other call here but `read` does this first. |
| `sweep(client)` | Lets go of all that dead clients hold, and cancels offers to them. The frames that they had taken wait again, and it counts those as `returned`. |
| `leave(client)` | Does the same for this client, and ends it. |

A call that fails with `:killed` has happened completely or not at all. The exceptions are `sweep`, `leave` and a `join` that sweeps, which go a step at a time, and which the next sweep completes. A `post_latest` posts and drops in one step, but may leave the dropped frame for that sweep to free. src/problem.stet lists the other failures.

If you meet `:being_read` or `:on_offer`, a `sweep` may clear it. A reader or a recipient that has died holds up the frame's owner until it's swept.

| The simulator's call | What it does |
|-|-|
| `kill_after(writes)` | Lets that many more writes through, and kills the client that tries the next. `none` cancels it. |
| `kill(client)` | Kills a client between calls. |
| `snapshot()` | Copies the heap, with its key, to try each stopping point from one state. |
| `status(frame)`, `frames()` | Say who owns, reads and has been offered each frame, and give its `queue` and `takes`. A waiting frame's `owner` is none. |
| `backlog(queue)` | Lists a queue's frames, waiting and taken, earliest first. |
| `audit()` | Checks the bookkeeping, and counts each byte as queued, held, abandoned, free, padding or bookkeeping. |
| `is_alive(client)`, `needs_repair()`, `writes()` | Report on the simulation. |

The processes are simulated: the region is a list of bytes in one program, and calls take turns.

## Queues
An offer is to one process, and ends with it. A queue keeps a frame until some script has finished with it, or `post_latest` drops it. `queues: [100, 10]` makes queues 0 and 1, with those limits, each from 1 to 4,294,967,295. A heap has at most 65,535 seats and queues together.

```stet
import observatory/mortalheap { Heap }

fn main() {
  var heap = Heap.new(64 << 20, queues: [100])
  camera = heap.join()
  for target in ["M31", "M42"] {
    frame = heap.allocate(camera, 3)
    heap.write(camera, frame).copy_from(target)
    heap.post(camera, frame, 0)
  }

  stacker = heap.join()
  _ = heap.take(stacker, 0)
  heap.kill(stacker)  // It never finishes M31.

  // The restarted script sweeps first, which sets M31 waiting again, ahead of M42.
  restarted = heap.join()
  _ = heap.sweep(restarted)
  while heap.take(restarted, 0) is some(frame) {
    target = heap.read(restarted, frame).utf8_lossy()
    Console.print("{target}, take {heap.status(frame).takes}")  // "M31, take 2", then "M42, take 1"
    heap.finish(restarted, frame)
    heap.release(restarted, frame)
  }
}
```

**A frame can be delivered more than once.** If a script does its work and dies before its `finish`, the next taker gets the same frame. So make that work safe to repeat. A status's `takes` counts the takes since the frame was last posted, up to 255, so a script can spot a frame that keeps crashing it.

**A finished frame is no longer kept safe by its queue.** It's an ordinary frame again, and a sweep frees it if its owner dies. So call `finish` only once the work is safe (see "Calibrating a frame").

- A queued frame is either *waiting*, when the queue owns it, or *taken*, when its taker does. Both count toward the limit, and a queue at its limit refuses a `post` with `:queue_full`.
- If a taker releases its frame, leaves, or dies and is swept, the frame waits again in its original place. Until that sweep, a dead taker's frame stays taken, and later frames are delivered ahead of it.
- A taker may post its frame onward, which moves it in one step. If that's refused, the frame stays taken. Posting it to the same queue sends it to the back, even at the limit.
- A taker may read its frame, but `write` and `offer` fail with `:in_queue`. Any client may hold a queued frame, and then read it.

### Keeping the newest frames
A guider needs to see where the star is now, so its camera uses `post_latest`, which makes room in a full queue. Both kinds of post work on any queue.

```stet
import observatory/mortalheap { Heap }

fn main() {
  var heap = Heap.new(64 << 20, queues: [3])
  camera = heap.join()
  var dropped = 0
  for number in 1..=60 {
    frame = heap.allocate(camera, 1)
    heap.write(camera, frame).fill(u8(number))
    if heap.post_latest(camera, frame, 0) is some(_) { dropped += 1 }
  }

  Console.print("dropped {dropped}")  // dropped 57
  guider = heap.join()
  while heap.take(guider, 0) is some(frame) {
    Console.print("exposure {heap.read(guider, frame)[0]}")  // 58, then 59, then 60
    heap.finish(guider, frame)
    heap.release(guider, frame)
  }
}
```

**The heap needs room for one frame more than the queue's limit,** besides any frames that are held outside that queue. That's because the camera allocates its next exposure before `post_latest` drops one. If the heap fills first, the allocations fail with `:no_room`, nothing is dropped, and the guider gets the *oldest* frames. A heap of 16 MiB has room for seven exposures of 2 MiB, so its limit can be at most 6.

- It drops the waiting frame that was posted earliest. One that's waiting again counts in its original place. A taker that sends its frame to the back of the same queue drops nothing.
- A taken frame is never dropped, so if all of a full queue's frames are taken, it fails with `:queue_full`. Its other refusals are those of `post`, and a refused call drops nothing.
- The dropped frame is freed, with no `release`. **But if any client holds it, it only leaves the queue.** Its readers keep it, the one in the lowest seat owns it, and it's freed when they've all let go.
- If the caller is killed after the drop and before the frame is freed, that frame is the dead caller's, and a sweep frees it.

### Calibrating a frame
A taker can't write to its frame. **Don't get round that by `take`, `finish`, `write` and `post`:** if the script is killed between the `finish` and the `post`, the next sweep frees the exposure. Write the result to a new frame, post that, and only then finish the original.

```stet
import observatory/mortalheap { Client, Heap }

fn calibrate_next(edit heap: Heap, script: Client) {
  raw = heap.take(script, 0) else return
  pixels = heap.read(script, raw).upper_ascii()  // This stands for the real work.
  calibrated = heap.allocate(script, pixels.size)
  heap.write(script, calibrated).copy_from(pixels)
  heap.post(script, calibrated, 1)
  heap.finish(script, raw)  // This has to come after the post.
  heap.release(script, raw)
}

fn main() {
  var heap = Heap.new(64 << 20, queues: [100, 100])
  camera = heap.join()
  frame = heap.allocate(camera, 3)
  heap.write(camera, frame).copy_from("m31")
  heap.post(camera, frame, 0)

  script = heap.join()
  heap.kill_after(40)  // By then its post has taken effect, and its finish hasn't.
  calibrate_next(edit heap, script) catch :killed { Console.print("the script died") }

  restarted = heap.join()
  _ = heap.sweep(restarted)
  calibrate_next(edit heap, restarted)

  stacker = heap.join()
  while heap.take(stacker, 1) is some(received) {
    target = heap.read(stacker, received).utf8_lossy()
    Console.print("calibrated {target}")  // "calibrated M31", then "calibrated M31" again
    heap.finish(stacker, received)
    heap.release(stacker, received)
  }
}
```

Wherever this script is killed, a sweep leaves the original waiting in queue 0, or the result in queue 1, or both. So **the result can be posted twice,** as it is here, and once more for each further death at that point. Put the exposure's number in it, so that the next script can skip a repeat.

## Logging a frame's name
A `Frame` prints without its heap, as one word of at most 43 ASCII letters and digits. `k1p251g1` has the heap's **k**ey, the frame's first **p**age, and its **g**eneration, which counts the frames that have started at that page.

```stet
import observatory/mortalheap { Heap }

fn main() {
  var heap = Heap.new(1 << 20, key: 1, queues: [1])
  camera = heap.join()
  for _ in 0..4 {
    frame = heap.allocate(camera, 3)
    if heap.post_latest(camera, frame, 0) is some(dropped) {
      Console.print("dropped {dropped}")  // "dropped k1p251g1", "dropped k1p250g1", "dropped k1p251g2"
    }
  }
}
```

Two names print the same just when they're equal. The text is the same on every run, and doesn't change when the frame is freed. It can't be turned back into a name, since only a heap gives those out.

## Where a frame goes
**A frame that can't reuse a hole of about its own size is cut from the oldest of the next larger holes.** So small frames, such as a note of each exposure, fill one hole before they start on another, and leave the hole of the latest exposure for the next.

To be exact, the free runs of pages are listed by size class, in the order that they came into it. Each length up to 15 pages is a class, and after that there are eight for each doubling. A frame takes the end of the newest run of its own class, if it fits there, or else of the oldest run of the next class that has any. If all of those are empty, it takes any run of its own class that's long enough.

No rule suits every order of sizes, and frames are never moved. So **scattered frames can still cause `:no_room`,** however many bytes are free, if no one free run is long enough.

## Several heaps
Give each heap its own `key`, from 0 to 4,294,967,295, as in `Heap.new(1 << 20, key: 2)`. A `Client` or a `Frame` from a heap with a different key is *foreign*, and never equals one of this heap's.

A client's call, or `status`, fails with `:wrong_heap` if any name given to it is foreign, including an offer's recipient. That comes before every other refusal. The call writes nothing, not even a repair, so it kills nobody and leaves a `kill_after` request standing. For a foreign client, `is_alive` is false and `kill` does nothing.

There are two limits. In each, a heap may take another's name for one of its own, and read or free the wrong frame, or kill the wrong client.
- Heaps with the same key can't tell each other's names apart. That includes any two that were made with no key.
- Nor can a heap and its snapshot, for names that were made after it was taken. Those made before it work in both.

## How it works
An operation plans at most 16 writes of one word each. It copies them to the intent record, stores their count, makes them, and clears the count. Storing the count is the point of no return, and repair is the last two stages again (src/journal.stet). The allocator keeps free runs of pages in lists by size, and merges a run with its neighbors when it's freed, so no operation needs more writes in a larger heap (src/runs.stet). It may need more reads: when no run of a higher size class is free, an allocation looks through the free runs of its own class. A `sweep` or a `leave` visits every frame.

A queue is kept like the inbox of a client that never dies, in 12 bytes of the region (src/queues.stet). Its limit never changes, so it's kept with the layout, as the page size is. A taken frame stays in the queue's list, so a `take` passes over the taken frames that are ahead of the first waiting one, at about 3 ns each, and so does a `post_latest` on a full queue. The time of a `post`, a `post_latest`, a `take` or a `finish` doesn't grow with the number that are waiting. Posting and dropping take up to 15 writes together, so freeing the dropped frame is a second operation.

bench/main.stet measured these on one core of a shared machine:

| Work | Time |
|-|-|
| Allocate, offer, accept and release a 32 MiB frame, in a 4 GiB heap | 115 ns |
| Allocate, post, take, finish and release, with 1,000 frames waiting, or 1,000,000 | 145 ns for each |
| Allocate, `post_latest` and drop, in a full queue of 1,000, or of 1,000,000 | 120 ns for each |
| Release and allocate among 1,000 frames, or among 1,000,000 | 85 ns, or 620 ns |
| Sweep 1,000,000 frames, and free half of them | 22 ms |

## What's proved
These hold for a heap of any size, after any series of calls, and wherever the simulator stops one. A *seat* is one of the heap's `max_clients` numbered places for a client. The claims are on `Heap` and its calls in mortalheap.stet, and in src/rules.stet.
- **A living client keeps its frames.** No call takes away a frame that it owns, reads or has been offered, apart from its own `release`, `post` or `post_latest` of that frame, and the end of a handoff by `accept` or `withdraw`. So a dropped frame's readers keep it. Only the owner's `write` changes a frame's bytes, and never while another living client reads it or has been offered it.
- **Frames never share a byte** with each other or with the bookkeeping. `read` and `write` lend exactly the frame's bytes. A new client starts with no frames or offers, whoever had its seat before. But a new frame isn't cleared, so it may still have a freed frame's contents.
- **Names aren't used again.** A dead client stays dead, and a freed frame stays freed, whoever takes the seat or the pages.
- **Two frames' names print the same just when they're equal** (src/frames.stet).
- **A foreign name reads and changes nothing.** A client's call, or `status`, fails with `:wrong_heap` exactly when one of its names is foreign, and then leaves the heap just as it was. A foreign client is never alive, and killing it changes nothing. This protects only heaps with different keys (see "Several heaps").
- **A heap's own names are never foreign.** Each client and frame from `join`, `allocate`, `accept`, `post_latest`, `take`, `backlog`, `status` and `frames` has the heap's key, and no call changes that key.
- **Every frame has one owner.** The sender still owns a frame after an `offer`. After an `accept`, the frame is either the sender's and still on offer, or the recipient's and no longer on offer. When an owner lets go, the frame goes to its queue or recipient, or else to the reader in the lowest seat. Until a sweep, the owner may be dead. So a recipient that's killed during its `accept` may already own the frame, which a sweep then frees unless it has a living reader.
- **A posted frame stays in exactly one queue, with the same bytes,** until its taker finishes it or `post_latest` drops it. Only its taker can post it onward. If the taker releases it, leaves or is swept, it waits again.
- **A take gives the earliest waiting frame,** and never one that's taken. A `post` or a `post_latest` puts its frame at the back, a `finish` or a drop removes one frame, and nothing else changes a queue's order.
- **A frame is dropped only if the new one is posted.** A `post_latest` drops at most one, which is the earliest waiting frame of a full queue, and the frames that stay keep their order and their bytes. If it succeeds, it returns none just where `post` would have succeeded. Otherwise it names the dropped frame, which has been freed, or has gone to its reader in the lowest seat.
- **No queue ever exceeds its limit.**
- **A call is all or nothing.** `allocate`, `hold`, `release`, `offer`, `accept`, `withdraw`, `post`, `take` and `finish` each change one frame as the table above says, or change nothing. A `post_latest` that's stopped has done nothing, or everything, or all but free the dropped frame, which its dead client then owns. Until the repair is made, the heap reads as it will afterward.
- **A call that the rules above allow succeeds,** unless the simulator kills its client. An allocation is refused only if no free run is long enough, `accept` returns none only if nothing is on offer to the client, and `take` returns none only if nothing is waiting.
- **Repair takes at most 17 writes,** as the simulator counts them, and stopping and repeating it doesn't change its outcome. No client's call but `read` succeeds with a repair still to be made.
- **After a sweep, the dead hold nothing.** If a sweep is stopped, the next finishes the job, even if more clients have died meanwhile. With no other change between them, the two leave each frame as one whole sweep would.
- **Every byte is counted once.** Each page is in exactly one frame or free run, and each free run is in exactly one list. `audit` never finds a flaw, its accounts add up to the region's size, and after a sweep none of it is abandoned.
- **Only the right client dies.** A call is stopped just when it tries one more write than `kill_after` allowed, and that kills its own client and no other. A dead client's call is refused, and changes nothing.
- **`status`, `frames` and `backlog` are right.** The first two give each frame's size, queue and takes, and say just which living clients own it, read it or have been offered it. `frames` lists every frame once, and `backlog` lists just its queue's frames, in order. A `snapshot` is an exact copy.
- **A new heap is as it was asked for.** It has that size, page size, number of seats, key and queue limits, and as many pages as fit, all free.
- **Every client's call comes to an end, and none panics,** short of overflowing a 64-bit counter. In particular, every plan fits the intent record, and every address is inside the region.

The proofs stop at the simulation. They take it that calls take turns, that a bookkeeping write of up to 8 bytes is never torn, that the machine has memory for the region, and that a client changes only the bytes that `write` lends it.

To follow them, start with src/view.stet, which takes the region's words apart into fields. src/soundness.stet says what a sound heap is, and src/entry.stet what each operation does to a frame. The lemmas are in src/proofs/.

## What's only tested
- That the simulator counts every write, so that a client can be stopped between any two.
- That offers are accepted oldest first, which seat a newcomer takes, and that `join` sweeps only if it has to.
- Which `Problem` a call gives when it's refused for anything but a foreign name, and that it still makes the repair.
- Which dead client a status names as an owner, a recipient or a reader.
- Which free run a frame goes in, and that in nights like those of tests/notes.tests, small notes don't make a mostly free heap refuse an exposure.
- That the script in "Calibrating a frame" loses no exposure, wherever it's killed (tests/calibrating.tests).
- How much room a camera that uses `post_latest` needs.
- The form of a printed name, and that an importer can't make a name (test/names.sh).
- That the key makes no difference to `audit` or the count of writes.
- That a queue's calls stay quick with a million frames waiting.
- The counts that `sweep` returns, and which of the audit's accounts each byte goes in.
- Just which sizes `Heap.new` refuses. It's proved to accept any that has up to 2^20 pages and 65,535 seats and queues, and room for two pages, 13 bytes a seat, 12 a queue and 4 KiB more.

The tests compare random histories (with and without queues) against a plain model, stop the calls, repairs and sweeps of such histories before each of their writes, give foreign names to every call along the way, and run several scripts at once (tests/). test/large_heap.stet uses a heap of 9 GiB, and test/large_queues.stet one with 65,534 queues, and another that drops a million frames. In test/long_night.stet, a stacker is restarted 36 times and reads all of 3,000 exposures.

That an importing program can be released is only tested too. Its release proves the claims that it needs again, without proofs/found/, and so can fail where the package's own proof passes. test/release.sh releases the smallest such program, and test/readme.sh runs this page's examples in programs of their own. After a change to a claim or a proof, run the scripts in slow/, which release those examples and a program that makes every call.
