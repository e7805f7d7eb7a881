#!/bin/sh
# An importing program can print a frame's name, and can't make one.
. test/support/importing.sh

new_tool camera <<'STET'
import observatory/mortalheap { Heap }

fn main() {
  var heap = Heap.new(1 << 20, key: 1, queues: [1])
  camera = heap.join()
  (a, b) = (heap.allocate(camera, 3), heap.allocate(camera, 3))
  Console.print("posting {a}")
  heap.post(camera, a, 0)
  if heap.post_latest(camera, b, 0) is some(dropped) { Console.print("dropped {dropped}") }
  Console.print("kept {b}")

  var names = Set.of(["{a}", "{b}"])
  for _ in 0..1000 {
    frame = heap.allocate(camera, 3)
    heap.release(camera, frame)
    names.add("{frame}")
  }

  Console.print("{names.size} names")
  var other = Heap.new(1 << 20, key: 2, queues: [1])
  Console.print("elsewhere {other.allocate(other.join(), 3)}")
}
STET
check_tool build "posting k1p251g1" "dropped k1p251g1" "kept k1p250g1" "1002 names" \
  "elsewhere k2p251g1"

new_tool forger <<'STET'
import observatory/mortalheap { Frame }

fn main() { _ = Frame { key: 1, page: 251, generation: 1 } }
STET
if (cd "$tool" && stet check) >"$scratch/refusal" 2>&1; then
  echo "an importer made a name for itself" >&2
  exit 1
fi
grep -q private-field "$scratch/refusal"
