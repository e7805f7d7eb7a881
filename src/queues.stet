// Queues, which keep a frame until some client has finished with it.
//
// A queue is a party that never dies, and its list is that party's inbox. It's the recipient of
// each of its frames, and the owner of those that are waiting.
part of region

fn Region.check_queue(self, queue: Int) fails Problem {
  if not (0 <= queue < @layout.queues) { fail Problem.no_queue }
}

fn Region.queue_of(self, run: Address) -> Size? {
  proved require @layout.is_record(run)

  @layout.as_queue(try @recipient(run))
}

fn Region.queue_length(self, queue: Size) -> Size { Int(@memory.word(@layout.length_word(queue))) }

fn Region.set_queue_length(self, edit intent: Intent, queue: Size, length: Size) {
  intent.set(@layout.length_word(queue), u32(length))
}

pub fn Region.post(edit self, seat: Seat, frame: Frame, queue: Int) {
  @check_queue(queue)
  run = @owned_run(seat, frame)
  if @offered_to(run) is not none { fail Problem.on_offer }
  length = @queue_length(queue) + 1
  if length > @layout.queue_limits[queue] { fail Problem.queue_full }

  var intent = @memory.new_intent()
  party = @layout.queue_party(queue)
  @push_node(edit intent, @layout.queue_head(queue), run)
  @set_parties(edit intent, run, owner: party, recipient: party)
  @set_queue_length(edit intent, queue, length)
  @memory.commit(intent)
}

pub fn Region.backlog(self, queue: Int) -> List<Frame> fails Problem {
  @check_queue(queue)
  @queued_frames(queue)
}

fn Region.queued_frames(self, queue: Size) -> List<Frame> {
  head = @layout.queue_head(queue)
  var frames = List<Frame>(), run = @link(head, :next)
  while run != head {
    frames.push(@frame_at(run))
    run = @link(run, :next)
  }

  frames
}
