// Importers print these, so a rename mustn't change one.
test "each problem prints its message" {
  expect Problem.all.map(problem => "{problem.name}: {problem}") == [
    "killed: the client was killed during this call",
    "client_gone: the client is no longer running",
    "no_seat: every seat has a living client, so raise max_clients",
    "no_room: no free run of pages is long enough",
    "frame_gone: the frame has been freed",
    "not_held: the client doesn't hold the frame",
    "not_owner: the client doesn't own the frame",
    "being_read: another client is reading the frame",
    "on_offer: the frame has been offered, and not yet accepted",
    "not_on_offer: the frame isn't on offer",
    "recipient_gone: the recipient is no longer running",
    "wrong_heap: the client or frame belongs to another heap",
    "no_queue: the heap has no queue with that number",
    "queue_full: the queue is at its limit",
    "in_queue: the frame is in a queue, and hasn't been finished",
    "not_in_queue: the frame isn't in a queue",
  ]
}
