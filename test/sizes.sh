#!/bin/sh
# An importing program can print why `Heap.new` refused it.
. test/support/importing.sh

new_tool refused <<'STET'
import observatory/mortalheap { Heap }

fn main() {
  _ = Heap.new(4096) catch problem { Console.print("{problem}") }
  _ = Heap.new(1 << 40, page_size: 1) catch problem { Console.print("{problem}") }
  _ = Heap.new(1 << 20, max_clients: 65_535, queues: [1]) catch problem {
    Console.print("{problem}")
  }
}
STET
check_tool build "the region is too small for its bookkeeping and one page" \
  "the region's bookkeeping would exceed 16 GiB, so raise page_size" \
  "there are more than 65,535 seats and queues, so lower max_clients"
