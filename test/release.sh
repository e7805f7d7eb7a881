#!/bin/sh
# Releases the smallest program that uses the package. A release proves again just the claims that
# its program needs, without proofs/found/, so it can fail where the package's own proof passes.
. test/support/importing.sh

new_tool least <<'STET'
import observatory/mortalheap { Heap }

fn main() {
  _ = Heap.new(1 << 20)
  Console.print("made")
}
STET
check_tool release "made"
