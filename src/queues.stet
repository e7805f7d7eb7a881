// Queues, which keep a frame until some client has finished with it.
//
// A queue is a party that never dies, and its list is that party's inbox. It's the recipient of
// each of its frames, and the owner of those that are waiting. Taking a frame changes only its
// owner, so it keeps its place in the list, and the queue inherits it when its taker lets go.
part of region

const max_takes = 255

fn Region.check_queue(self, queue: Int) fails Problem {
  if not (0 <= queue < @layout.queues) { fail Problem.no_queue }
}

fn Region.queue_of(self, run: Address) -> Size? {
  proved require @layout.is_record(run)

  @layout.as_queue(try @recipient(run))
}

fn Region.queue_length(self, queue: Size) -> Size { Int(@memory.word(@layout.length_word(queue))) }

fn Region.set_queue_length(self, edit intent: Intent, queue: Size, length: Size) {
  intent.set(@layout.length_word(queue), u32(length))
}

// A post resets this count, and it means nothing outside a queue.
fn Region.takes(self, run: Address) -> Size { Int(@memory.word(@layout.takes_word(run))) }

fn Region.set_takes(self, edit intent: Intent, run: Address, takes: Size) {
  intent.set(@layout.takes_word(run), u32(takes))
}

pub fn Region.post(edit self, seat: Seat, frame: Frame, queue: Int) {
  @check_queue(queue)
  run = @owned_run(seat, frame)
  if @offered_to(run) is not none { fail Problem.on_offer }
  source = @queue_of(run)
  length = @queue_length(queue) + Int(source != queue)
  if length > @layout.queue_limits[queue] { fail Problem.queue_full }

  var intent = @memory.new_intent()
  if source is some(left) { @leave_queue(edit intent, run, left) }
  party = @layout.queue_party(queue)
  @push_node(edit intent, @layout.queue_head(queue), run)
  @set_parties(edit intent, run, owner: party, recipient: party)
  @set_queue_length(edit intent, queue, length)
  @set_takes(edit intent, run, 0)
  @memory.commit(intent)
}

pub fn Region.take(edit self, seat: Seat, queue: Int) -> Frame? {
  @check_queue(queue)
  run = try @first_waiting(queue)
  var intent = @memory.new_intent()
  @set_parties(edit intent, run, owner: seat, recipient: @layout.queue_party(queue))
  @set_takes(edit intent, run, min(@takes(run) + 1, max_takes))
  @memory.commit(intent)
  @frame_at(run)
}

// This passes over only frames that are taken.
fn Region.first_waiting(self, queue: Size) -> Address? {
  head = @layout.queue_head(queue)
  var run = @link(head, :next)
  while run != head {
    if @owner(run) == @layout.queue_party(queue) { return run }
    run = @link(run, :next)
  }

  none
}

pub fn Region.finish(edit self, seat: Seat, frame: Frame) {
  run = @owned_run(seat, frame)
  queue = @queue_of(run) else fail Problem.not_in_queue
  var intent = @memory.new_intent()
  @leave_queue(edit intent, run, queue)
  @set_parties(edit intent, run, owner: seat, recipient: none)
  @memory.commit(intent)
}

// Plans to remove a frame from its queue's list. The caller has to set its parties.
fn Region.leave_queue(self, edit intent: Intent, run: Address, queue: Size) {
  _ = @remove_node(edit intent, run)
  @set_queue_length(edit intent, queue, @queue_length(queue) - 1)
}

pub fn Region.backlog(self, queue: Int) -> List<Frame> fails Problem {
  @check_queue(queue)
  @queued_frames(queue)
}

fn Region.queued_frames(self, queue: Size) -> List<Frame> {
  head = @layout.queue_head(queue)
  var frames = List<Frame>(), run = @link(head, :next)
  while run != head {
    frames.push(@frame_at(run))
    run = @link(run, :next)
  }

  frames
}
