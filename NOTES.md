# Notes

## Open questions
None.

## Rules that must always hold
1. A frame that a living client holds is never reclaimed, and no frame is ever moved or shares a byte with another.
2. Every frame has exactly one owner, wherever a handoff is interrupted. A waiting frame's owner is its queue.
3. An interrupted operation happens completely or not at all. A sweep is a series of operations.
4. Repair takes a fixed small number of writes, however large the heap is.
5. Repair and sweeping can themselves be interrupted and repeated, with the same outcome.
6. After a sweep, the dead hold nothing, and every byte of the region is accounted for once.
7. An allocation is refused only if no single run of free pages is long enough.
8. A dead client writes nothing more, and neither its name nor a freed frame's is ever used again.
9. A client or frame from a heap with a different key never reads or changes anything in a heap, whichever call it's given to. A heap's own names are never refused as foreign.
10. Two frames' names print the same only if they're equal, and an importer can't make a name for itself.
11. A posted frame stays in exactly one queue, in its order and with its bytes unchanged, until its taker finishes it or `post_latest` drops it, whoever dies and wherever a call is stopped.
12. A take gives the earliest waiting frame, and never one that's already taken.
13. No queue ever exceeds its limit, which counts both its waiting and its taken frames.
14. Wherever it's stopped, a call drops at most one frame, which is the earliest waiting frame of a full queue, and only if the new one is posted.
15. A program that imports the package as README.md says can be released, with no extra step or option.

## Other rules
- A client that dies in a call gives up its turn, as if a lock were released, and at most one operation is ever unfinished.
- Only the simulator knows that a client is dead, as an operating system would. The region itself can't tell.
- `:too_many_queues` comes before `Heap.new`'s other refusals.
- A newcomer gets the lowest vacant seat. A dead client's seat is vacant once it has been swept.
- A `join` that sweeps sets dead takers' frames waiting too, and no later sweep reports them as `returned`.
- An empty frame uses one page.
- Any client that knows a frame's name may hold it. Holds aren't counted, so one release ends them.
- A client may offer a frame to itself. An offer to a dead client fails with `:recipient_gone`, even if the frame is in a queue.
- If a recipient dies before it accepts, a sweep ends the offer, and the sender keeps the frame without being told. If the sender has let go, the frame is freed, unless it has a reader.
- If a sender dies or lets go first, the recipient owns the frame, and still finds it in its inbox. It goes on owning it after a `release`, until it has accepted it and released it again.
- A negative queue number is refused with `:no_queue`.
- A taker's `write` fails with `:in_queue` even if the frame has readers.
