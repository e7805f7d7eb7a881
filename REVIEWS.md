# Reviews

## 2027-01-07, at 287274b
**No bug found.** I read the code and its claims, and used the package from a separate program that imports it.
- README.md's three examples print what they say.
- 3 million random calls, in 6,000 histories, agreed with a separate model on each answer and refusal, and on the frames, backlogs, sweep counts and audit accounts. The heaps had 1 to 66 seats, pages of 1 to 4,096 bytes and up to 3 queues. About 47,000 of the calls were killed partway, including joins, repairs, sweeps and `post_latest`.
- The edges work: a heap of one page, a page of 2 GiB, a frame of 5.9 GiB, 65,534 clients holding one frame and then all dying, the highest key and queue limit, 300 takes of one frame, and the extreme sizes and queue numbers.

### For the owner to decide
README.md or NOTES.md names each of these but the third, and nothing rules them out. Each could still hurt a user.
1. **Should taking many frames before finishing any be quick?** A stacker that finishes its frames only once its stack is saved would do this. Taking 10,000 took 0.1 s in all, 100,000 took 11 s, and 300,000 took 98 s. With 100,000 that were posted in a shuffled order, as in a heap whose pages have been reused, it took 95 s. That's 19 ns for each frame passed over, where README.md says about 3.
2. **Should `leave` be quick for a client that holds nothing?** With a new script for each frame (`join`, `take`, `finish`, `release`, `leave`), emptying a queue of 10,000 took 0.5 s, and one of 100,000 took 44 s.
3. **Should a frame's name be printable?** The ticket has `post_latest` return it "for the camera's log", but `Log.line("dropped {dropped}")` doesn't compile in an importing program. A `Frame` has no text, JSON or public field, and a freed one can't be read. The camera has to keep its own `Map<Frame, Int>` of exposure numbers.
4. **Should a camera that uses `post_latest` have to sweep?** In a heap of 16 MiB with the queues `[4]`, a camera posts exposures of 2 MiB. A viewer holds the first four, and dies. They're dropped but not freed, so allocating the eighth fails with `:no_room`, while 6 MiB is abandoned. A sweep frees them, but README.md suggests one only for `:being_read` and `:on_offer`.
5. **Should a recipient's `release` succeed and leave it the owner?** After `offer(a, f, to: b)` and `release(a, f)`, `release(b, f)` succeeds, and `b` still owns `f`. A script that turns a frame down that way keeps its pages, with no warning.
6. **Should `Heap.new` fail when there's no memory?** `Heap.new(1 << 40)` ends the program, even inside a `catch`.

I also saw these gaps, which earlier tickets have already settled:
- Two heaps with no key read and free each other's frames, and a snapshot's later name frees a frame of the original.
- Until a sweep, a dead reader blocks `write`, and a dead recipient blocks `offer`. A dead taker keeps its frame from a restarted script, and in a queue with a limit of 1 it makes `post_latest` fail with `:queue_full`.

## 2027-01-07, at 4869de3
**One bug found.** This review looked where the one above didn't: at shipping a program that imports the package, at long nights with frames of mixed sizes, and at the other gaps that README.md and NOTES.md name.

### Bug: a program that imports the package can't be released
- **Input.** Run `stet new app tool`, and remove its src/rules.stet, src/main.tests and test/run.sh. Add the package as README.md says, with `stet add PATH/TO/THIS/FOLDER observatory/mortalheap`. Make README.md's first example its src/main.stet, and run `stet release`.
- **The right answer** is a release in out/. SPEC.md asks for "a package that other programs import", and `stet release` is how a program is shipped.
- **What it did.** It built nothing, and exited with 1:
  ```
  deps/observatory.mortalheap/src/layout.stet:98: not proved: no proof was found. The search reached its limit […]
    It couldn't prove `result.pages_offset + result.pages * page_size <= size`.
  […]
  release: FAILED: the claim at deps/observatory.mortalheap/src/layout.stet:98 isn't proved.
  ```

README.md's other two examples fail in the same way, and so does `fn main() { _ = Heap.new(1 << 20) }`. It doesn't help to give `--fresh --thorough`, to run `stet prove deps` first, or to copy in the package's proofs/found/.

The importer's `stet run`, `stet build` and `stet prove deps` all pass, as does `stet release` in the package's own folder. So none of those can show that it's mended.

### What worked
- Copying and adding one frame of 32 MiB into another, whole, by rows and by pixels. The bytes were right, and it was as quick in a heap of 4 GiB as in one of 128 MiB. Using lent bytes after a `release` doesn't compile.
- A snapshot's bytes are its own, and one that's taken with a repair pending is repaired separately.
- A sweep of 4,000 frames that was killed and restarted about 2,000 times left the same frames and audit as one whole sweep.
- Every region size below 40,000 bytes that `Heap.new` accepts, with two seats and pages of 1, 8, 64 and 4,096 bytes, can be filled by one frame, and its audit adds up.
- Calls that were killed at each write, in a heap with nearly the full 16 GiB of bookkeeping.
- One page was used for more than 2^32 frames, and the first one's name never came back.

### For the owner to decide
Nothing in SPEC.md, README.md or NOTES.md rules these out, but each could hurt a user. The numbers go on from the list above.

7. **Should small frames be able to make a nearly empty heap refuse an exposure?** In a heap of 256 MiB with the queues `[6]`, a camera gives each exposure of 2,457,600 bytes (1280 by 960, 16 bits) to `post_latest`, and then allocates a note of 100 bytes, which it keeps. Exposure 1,545 fails with `:no_room` while 233 MiB is free. With exposures of exactly 2 MiB it lasts until exposure 61,257, when the heap really is full, and a plain first-fit model of the first case lasts until 58,866. In a heap of 1 GiB, with exposures of 52 MB and a stacker that ran 0 to 3 frames behind at random and kept such notes, exposure 156 was refused with 84% free.
8. **Should a guider get the newest frames when the heap fills before its queue does?** Take the ticket's case 7 with a limit of 7 in place of 3, and 60 exposures. Seven fit in the heap, so the other 53 allocations fail with `:no_room`, nothing is ever dropped, and the guider gets exposures 1 to 7. With a limit of 6 it gets 55 to 60. README.md doesn't say that `post_latest` needs room for one frame more than the limit.
9. **Should a script be able to calibrate a frame in place without risking it?** A taker can't write, so it has to `take`, `finish`, `write` and `post` to the next queue. If it's killed at any of 13 of those 32 writes, the next sweep frees the exposure. README.md warns only that a frame can be delivered more than once.
10. **Should a living sender be told what became of its offer?** If the recipient is killed at one of the last four of `accept`'s eight writes, a sweep frees the frame. If it dies earlier, the sender keeps the frame, with no warning. A camera that offers and forgets filled a heap of 16 MiB with seven such exposures of 2 MiB, and got `:no_room` although it had swept each time.
11. **Should an allocation be quick among holes that are slightly too short?** An earlier ticket settled that it goes on searching, and this is the cost. In a full heap, filling 30,000 holes of 17 pages took 12.6 s behind as many holes of 16 pages, and 3 ms when those had 15.
12. **Should a client be able to hold a frame that's still being written?** A viewer that holds all that `frames()` lists read "Sirair", which is half of the camera's "Sirius" and half of a freed frame's "Altair". The camera's `write` of the second half then failed with `:being_read`.
