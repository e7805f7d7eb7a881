# Reviews

## 2027-01-07, at 287274b
**No bug found.** I read the code and its claims, and used the package from a separate program that imports it.
- README.md's three examples print what they say.
- 3 million random calls, in 6,000 histories, agreed with a separate model on each answer and refusal, and on the frames, backlogs, sweep counts and audit accounts. The heaps had 1 to 66 seats, pages of 1 to 4,096 bytes and up to 3 queues. About 47,000 of the calls were killed partway, including joins, repairs, sweeps and `post_latest`.
- The edges work: a heap of one page, a page of 2 GiB, a frame of 5.9 GiB, 65,534 clients holding one frame and then all dying, the highest key and queue limit, 300 takes of one frame, and the extreme sizes and queue numbers.

### For the owner to decide
README.md or NOTES.md names each of these but the third, and nothing rules them out. Each could still hurt a user.
1. **Should taking many frames before finishing any be quick?** A stacker that finishes its frames only once its stack is saved would do this. Taking 10,000 took 0.1 s in all, 100,000 took 11 s, and 300,000 took 98 s. With 100,000 that were posted in a shuffled order, as in a heap whose pages have been reused, it took 95 s. That's 19 ns for each frame passed over, where README.md says about 3.
2. **Should `leave` be quick for a client that holds nothing?** With a new script for each frame (`join`, `take`, `finish`, `release`, `leave`), emptying a queue of 10,000 took 0.5 s, and one of 100,000 took 44 s.
3. **Should a frame's name be printable?** The ticket has `post_latest` return it "for the camera's log", but `Log.line("dropped {dropped}")` doesn't compile in an importing program. A `Frame` has no text, JSON or public field, and a freed one can't be read. The camera has to keep its own `Map<Frame, Int>` of exposure numbers.
4. **Should a camera that uses `post_latest` have to sweep?** In a heap of 16 MiB with the queues `[4]`, a camera posts exposures of 2 MiB. A viewer holds the first four, and dies. They're dropped but not freed, so allocating the eighth fails with `:no_room`, while 6 MiB is abandoned. A sweep frees them, but README.md suggests one only for `:being_read` and `:on_offer`.
5. **Should a recipient's `release` succeed and leave it the owner?** After `offer(a, f, to: b)` and `release(a, f)`, `release(b, f)` succeeds, and `b` still owns `f`. A script that turns a frame down that way keeps its pages, with no warning.
6. **Should `Heap.new` fail when there's no memory?** `Heap.new(1 << 40)` ends the program, even inside a `catch`.

I also saw these gaps, which earlier tickets have already settled:
- Two heaps with no key read and free each other's frames, and a snapshot's later name frees a frame of the original.
- Until a sweep, a dead reader blocks `write`, and a dead recipient blocks `offer`. A dead taker keeps its frame from a restarted script, and in a queue with a limit of 1 it makes `post_latest` fail with `:queue_full`.
