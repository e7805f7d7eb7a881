# Notes

## Open questions
None.

## Rules that must always hold
1. A frame that a living client holds is never reclaimed, and its bytes are never given to anyone else.
2. Every frame has exactly one owner, wherever a handoff is interrupted. A waiting frame's owner is its queue.
3. An interrupted operation happens completely or not at all. A sweep is a series of operations.
4. Repair takes a fixed small number of writes, however large the heap is.
5. Repair and sweeping can themselves be interrupted and repeated, with the same outcome.
6. After a sweep, the dead hold nothing, and every byte of the region is accounted for once.
7. A dead client writes nothing more, and neither its name nor a freed frame's is ever used again.
8. A foreign name, which is a client or frame from a heap with a different key, never reads or changes anything in a heap, whichever call it's given to.
9. Every name that a heap gives out is its own, and is never refused as foreign.
10. A posted frame stays in exactly one queue, with its bytes unchanged, until its taker finishes it or `post_latest` drops it, whoever dies and wherever a call is stopped.
11. A take gives the earliest waiting frame, and never one that's already taken.
12. No queue ever exceeds its limit, which counts both its waiting and its taken frames.
13. A frame is dropped only if the new one is posted, wherever the call is stopped.
14. A call drops at most one frame, and only the earliest waiting frame of a full queue.
15. The frames that stay in a queue keep their order and their bytes.
16. A program that imports the package as README.md says can be released, with no extra step or option.
17. Wherever a frame is placed, it shares no byte with another, and an allocation is refused only if no single run of free pages is long enough. Frames are never moved to make room.
18. Two frames' names print the same only if they're equal, and an importer can't make a name for itself.

## Other rules
- Calls take turns, as under a lock that's released when its holder dies, so at most one operation is ever unfinished.
- Only the simulator knows that a client is dead, as an operating system would. The region itself can't tell.
- A dead client holds up a living owner until a sweep. A dead reader makes `write` fail with `:being_read`, and a dead recipient makes `write` and `offer` fail with `:on_offer`.
- The sender owns a frame until the recipient accepts it. If the recipient dies first, the sender keeps the frame. If the sender dies or lets go first, the recipient owns it, and still finds it in its inbox.
- When the owner of a frame that isn't on offer or in a queue goes, one of its readers owns it, if it has any.
- An allocation's writes are bounded, and its time isn't. It goes on searching rather than refuse a frame that fits, which is slow among thousands of holes that are slightly too short.
- An empty frame takes one page.
- Any client that knows a frame's name may hold it. Holds aren't counted, so one release ends them.
- A newcomer takes the lowest vacant seat. A dead client's seat is vacant once it has been swept.
- Of several readers, the one in the lowest seat inherits a frame. Until a sweep, the heir can be a client that's dead.
- A frame whose sender has let go is freed if its recipient dies, unless it has a reader.
- An offer to a client that's already dead is refused. A client may offer a frame to itself.
- A recipient that has inherited a frame still owns it after a `release`, until it has accepted it and released it again.
- `Heap.new` ends the program if the machine has no memory for the region.
- A sender isn't told when its offer lapses. It still owns the frame, and `status` shows no recipient.
- A heap has at most 65,535 seats and queues together, and `:too_many_queues` comes before `Heap.new`'s other refusals. Its page size is a power of two up to 2 GiB, and its bookkeeping is at most 16 GiB.
- A frame whose taker releases it, leaves, or dies and is swept waits again in its original place, and keeps its count of takes. No reader inherits it.
- A `join` that sweeps sets dead takers' frames waiting too, and no later sweep reports them as `returned`.
- A `take`, or a `post_latest` on a full queue, passes over the taken frames that are ahead of the first waiting one, so its time grows with those.
- A negative queue number is refused with `:no_queue`.
- A taker's `write` fails with `:in_queue` even if the frame has readers. Its `offer` to a dead client fails with `:recipient_gone`, as anyone's does.
- A waiting frame is dropped even if it has readers, but by rule 1 it isn't freed. They all keep their holds, the caller included, and the one in the lowest seat owns it.
- `post_latest` posts and drops in one operation, and then frees the dropped frame in another. If it's killed between them, that frame is in no queue and belongs to the dead caller, so a sweep frees it.
