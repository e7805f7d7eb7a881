// Queues, as a script sees them.
import mortalheap { Heap }

test "a heap has at most 65,535 seats and queues together" {
  expect Heap.new(64 << 20, max_clients: 65_534, queues: [1]) succeeds
  expect Heap.new(64 << 20, max_clients: 65_534, queues: [1, 1]) fails :too_many_queues
  expect Heap.new(1 << 20, max_clients: 1, queues: List.filled(65_534, 4_294_967_295)) succeeds
  expect Heap.new(0, max_clients: 1, queues: List.filled(65_535, 1)) fails :too_many_queues
}
