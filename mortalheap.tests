fn small_heap() -> Heap { Heap.new(4096, page_size: 64, max_clients: 4) }

// The number of bookkeeping writes that some calls would make.
fn Heap.writes_for(self, calls: fn(edit Heap) fails Problem) -> Size {
  var twin = @snapshot()
  calls(edit twin)
  twin.writes() - @writes()
}

test "a frame keeps what its owner writes, and nobody else can use it" {
  var heap = small_heap()
  camera = heap.join()
  stranger = heap.join()
  first = heap.allocate(camera, 3)
  second = heap.allocate(camera, 65)
  heap.write(camera, first).copy_from("M31")
  heap.write(camera, second).fill(0xff)
  expect heap.read(camera, first) == "M31".bytes
  expect heap.read(camera, second) == List.filled(65, u8(0xff))
  expect heap.read(stranger, first) fails :not_held
  expect heap.write(stranger, first) fails :not_owner
  expect heap.release(stranger, first) fails :not_held
}

test "a freed frame isn't mistaken for the one that takes its pages" {
  var heap = small_heap()
  camera = heap.join()
  freed = heap.allocate(camera, 10)
  heap.write(camera, freed).fill(7)
  heap.release(camera, freed)
  expect heap.release(camera, freed) fails :frame_gone
  fresh = heap.allocate(camera, 10)
  expect heap.read(camera, fresh)[0] == 7  // So it does have the same pages.
  expect heap.read(camera, freed) fails :frame_gone
  expect heap.release(camera, freed) fails :frame_gone
}

test "a frame may be empty or fill the heap, but no more" {
  var heap = small_heap()
  camera = heap.join()
  room = heap.region.layout.pages * 64
  expect heap.allocate(camera, each(room + 1, 1 << 56)) fails :no_room
  whole = heap.allocate(camera, room)
  heap.write(camera, whole).fill(0xff)
  expect heap.allocate(camera, 0) fails :no_room
  heap.release(camera, whole)
  empty = heap.allocate(camera, 0)
  expect heap.read(camera, empty).is_empty()
}

test "scattered frames leave no room, until one that parts two holes is freed" {
  var heap = Heap.new(1 << 20)
  camera = heap.join()
  frames = List.filled_by(253, _ => heap.allocate(camera, 1))
  expect heap.allocate(camera, 1) fails :no_room
  for index in 0..253 by 2 { heap.release(camera, frames[index]) }
  expect heap.audit().free == 520_192
  writes = heap.writes()
  expect heap.allocate(camera, 4097) fails :no_room
  expect heap.writes() == writes

  heap.release(camera, frames[1])
  expect heap.allocate(camera, 12_289) fails :no_room
  merged = heap.allocate(camera, 12_288)
  expect "{merged}" == "k0p250g2"
}

test "a new heap has pages of the size that was asked for" {
  page_size = each(1, 64, 4096, 1 << 16)
  var heap = Heap.new(1 << 18, page_size)
  free = heap.audit().free
  _ = heap.allocate(heap.join(), 1)
  expect heap.audit().free == free - page_size
}

test "a heap seats only max_clients" {
  var heap = small_heap()
  for _ in 0..4 { _ = heap.join() }
  expect heap.join() fails :no_seat
}

test "a killed client can do nothing more" {
  var heap = small_heap()
  camera = heap.join()
  frame = heap.allocate(camera, 1)
  heap.kill(camera)
  expect heap.allocate(camera, 1) fails :client_gone
  expect heap.read(camera, frame) fails :client_gone
}

test "a killed client doesn't even repair what it left half done" {
  var heap = small_heap()
  camera = heap.join()
  frame = heap.allocate(camera, 1)
  heap.kill_after(8)
  expect heap.offer(camera, frame, to: camera) fails :killed
  writes = heap.writes()
  expect heap.repair(camera) fails :client_gone
  expect heap.write(camera, frame) fails :client_gone
  expect heap.sweep(camera) fails :client_gone
  expect heap.leave(camera) fails :client_gone
  expect heap.needs_repair() and heap.writes() == writes
}

test "the next client finishes an allocation that was stopped halfway" {
  var heap = small_heap()
  camera = heap.join()
  survivor = heap.join()
  room = heap.region.layout.pages * 64
  heap.kill_after(heap.writes_for((edit twin) => { _ = twin.allocate(camera, 64) }) - 3)
  expect heap.allocate(camera, 64) fails :killed
  expect heap.needs_repair() and not heap.is_alive(camera)
  expect heap.allocate(survivor, room) fails :no_room
  expect not heap.needs_repair()
  expect heap.allocate(survivor, room - 64) succeeds
}

test "a reader keeps a frame unchanged, and inherits it from its owner" {
  var heap = small_heap()
  camera = heap.join()
  viewer = heap.join()
  frame = heap.allocate(camera, 3)
  heap.write(camera, frame).copy_from("M42")
  heap.hold(viewer, frame)
  expect heap.write(camera, frame) fails :being_read
  expect heap.write(viewer, frame) fails :not_owner
  heap.release(camera, frame)
  expect heap.read(camera, frame) fails :not_held
  expect heap.read(viewer, frame) == "M42".bytes
  expect heap.write(viewer, frame) succeeds
  heap.release(viewer, frame)
  expect heap.hold(viewer, frame) fails :frame_gone
}

test "readers inherit a frame in the order of their seats, however each owner goes" {
  var heap = Heap.new(1 << 14, page_size: 64, max_clients: 70)
  clients = List.filled_by(70, _ => heap.join())
  frame = heap.allocate(clients[5], 1)
  for seat in [33, 2, 69, 31, 64, 7, 32] { heap.hold(clients[seat], frame) }
  expect heap.status(frame).readers == [2, 7, 31, 32, 33, 64, 69].map(seat => clients[seat])
  way = each("release", "leave", "die")
  for heir in [2, 7, 31, 32, 33, 64, 69] {
    owner = heap.status(frame).owner else panic("it's in no queue")
    match way {
      "release" => heap.release(owner, frame)
      "leave" => heap.leave(owner)
      else => {
        heap.kill(owner)
        _ = heap.sweep(clients[0])
      }
    }

    expect heap.status(frame).owner == clients[heir]
  }
}

test "frames are accepted in the order that they were offered, unless they're withdrawn" {
  var heap = small_heap()
  camera = heap.join()
  stacker = heap.join()
  frames = [0, 1, 2].map(_ => heap.allocate(camera, 1))
  for index in [2, 0, 1] { heap.offer(camera, frames[index], to: stacker) }
  expect heap.write(camera, frames[0]) fails :on_offer
  expect heap.offer(camera, frames[0], to: stacker) fails :on_offer
  expect heap.read(stacker, frames[0]) fails :not_held
  heap.withdraw(camera, frames[0])
  expect heap.withdraw(camera, frames[0]) fails :not_on_offer
  expect heap.accept(stacker) == frames[2]
  expect heap.accept(stacker) == frames[1]
  expect heap.accept(stacker) is none
  expect heap.withdraw(camera, frames[1]) fails :not_owner
  expect heap.read(camera, frames[1]) fails :not_held
}

test "an offer survives the release of the frame by its sender and by its recipient" {
  var heap = small_heap()
  camera = heap.join()
  stacker = heap.join()
  frame = heap.allocate(camera, 1)
  heap.hold(stacker, frame)
  heap.offer(camera, frame, to: stacker)
  heap.release(camera, frame)
  heap.release(stacker, frame)
  expect heap.accept(stacker) == frame
  expect heap.write(stacker, frame) succeeds
}

test "a sender that holds a frame can still read it after the handoff" {
  var heap = small_heap()
  camera = heap.join()
  stacker = heap.join()
  frame = heap.allocate(camera, 1)
  heap.hold(camera, frame)
  heap.offer(camera, frame, to: stacker)
  expect heap.accept(stacker) == frame
  heap.release(stacker, frame)
  expect heap.read(camera, frame) succeeds
}

test "a client can offer a frame to itself" {
  var heap = Heap.new(1 << 20)
  camera = heap.join()
  frame = heap.allocate(camera, 1)
  heap.offer(camera, frame, to: camera)
  expect heap.write(camera, frame) fails :on_offer
  expect heap.accept(camera) == frame
  expect heap.accept(camera) is none
  expect heap.write(camera, frame) succeeds
}

test "nothing can be offered to a dead client" {
  var heap = small_heap()
  camera = heap.join()
  stacker = heap.join()
  frame = heap.allocate(camera, 1)
  heap.kill(stacker)
  expect heap.offer(camera, frame, to: stacker) fails :recipient_gone
}

test "a sweep frees what the dead alone were holding, and nothing else" {
  var heap = small_heap()
  camera = heap.join()
  viewer = heap.join()
  stacker = heap.join()
  abandoned = heap.allocate(camera, 100)
  viewed = heap.allocate(camera, 1)
  offered = heap.allocate(camera, 1)
  borrowed = heap.allocate(stacker, 1)
  heap.hold(viewer, viewed)
  heap.offer(camera, offered, to: stacker)
  heap.hold(camera, borrowed)
  heap.kill(camera)
  expect heap.sweep(viewer) == Swept { clients: 1, frames: 1, bytes: 100 }
  expect heap.hold(viewer, abandoned) fails :frame_gone
  expect heap.write(viewer, viewed) succeeds
  expect heap.write(stacker, borrowed) succeeds
  expect heap.accept(stacker) == offered
  expect heap.sweep(viewer) == Swept {}
}

test "a sender keeps a frame whose recipient dies, and the seat's next client doesn't get it" {
  var heap = small_heap()
  camera = heap.join()
  stacker = heap.join()
  frame = heap.allocate(camera, 1)
  heap.offer(camera, frame, to: stacker)
  heap.kill(stacker)
  expect heap.sweep(camera) == Swept { clients: 1 }
  expect heap.write(camera, frame) succeeds
  newcomer = heap.join()
  expect newcomer.seat == stacker.seat and heap.accept(newcomer) is none
  expect heap.accept(stacker) fails :client_gone
  heap.kill(stacker)
  expect heap.is_alive(newcomer)
}

test "a frame whose sender has let go is freed if its recipient dies, unless it has a reader" {
  var heap = Heap.new(1 << 20)
  (camera, stacker, viewer) = (heap.join(), heap.join(), heap.join())
  frame = heap.allocate(camera, 3)
  heap.write(camera, frame).copy_from("M31")
  has_reader = each(false, true)
  if has_reader { heap.hold(viewer, frame) }
  heap.offer(camera, frame, to: stacker)
  heap.release(camera, frame)
  heap.kill(stacker)
  if has_reader {
    expect heap.sweep(camera) == Swept { clients: 1 }
    expect heap.read(viewer, frame) == "M31".bytes
    expect heap.write(viewer, frame) succeeds
  } else {
    expect heap.sweep(camera) == Swept { clients: 1, frames: 1, bytes: 3 }
    expect heap.status(frame) fails :frame_gone
  }
}

test "a dead reader can inherit a frame, and a sweep passes it on to a living one" {
  var heap = Heap.new(1 << 20)
  (camera, guider, viewer) = (heap.join(), heap.join(), heap.join())
  frame = heap.allocate(camera, 3)
  heap.write(camera, frame).copy_from("M31")
  for reader in [guider, viewer] { heap.hold(reader, frame) }
  heap.kill(guider)
  heap.release(camera, frame)
  expect heap.status(frame).owner == guider
  expect heap.read(viewer, frame) == "M31".bytes
  expect heap.write(viewer, frame) fails :not_owner
  expect heap.sweep(viewer) == Swept { clients: 1 }
  expect heap.write(viewer, frame) succeeds
}

test "a dead reader or recipient holds up a living owner until a sweep" {
  var heap = small_heap()
  camera = heap.join()
  viewer = heap.join()
  viewed = heap.allocate(camera, 1)
  offered = heap.allocate(camera, 1)
  heap.hold(viewer, viewed)
  heap.offer(camera, offered, to: viewer)
  heap.kill(viewer)
  expect heap.write(camera, viewed) fails :being_read
  expect heap.write(camera, offered) fails :on_offer
  expect heap.offer(camera, offered, to: camera) fails :on_offer

  _ = heap.sweep(camera)
  expect heap.write(camera, viewed) succeeds
  expect heap.write(camera, offered) succeeds
  expect heap.offer(camera, offered, to: camera) succeeds
}

test "a client's id is never used again, even in a snapshot" {
  var heap = small_heap(), seen = Set<Client>()
  for _ in 0..3000 {
    client = heap.join()
    expect not seen.has(client)
    seen.add(client)
    heap.leave(client)
  }

  var twin = heap.snapshot()
  expect not seen.has(twin.join())
}

test "a newcomer can join after every client has died" {
  var heap = small_heap()
  for _ in 0..4 {
    client = heap.join()
    _ = heap.allocate(client, 500)
    heap.kill(client)
  }

  newcomer = heap.join()
  expect heap.allocate(newcomer, heap.region.layout.pages * 64) succeeds
}

test "a client that leaves needs no sweep" {
  var heap = small_heap()
  camera = heap.join()
  viewer = heap.join()
  frames = [0, 1].map(_ => heap.allocate(camera, 1))
  heap.hold(viewer, frames[0])
  heap.leave(camera)
  expect not heap.is_alive(camera)
  expect heap.write(viewer, frames[0]) succeeds
  expect heap.hold(viewer, frames[1]) fails :frame_gone
  expect heap.sweep(viewer) == Swept {}
}

test "an audit puts each byte in one account, and a sweep moves the abandoned ones to free" {
  var heap = Heap.new(4100, page_size: 64, max_clients: 4)
  camera = heap.join()
  viewer = heap.join()
  _ = heap.allocate(camera, 100)
  viewed = heap.allocate(camera, 10)
  heap.hold(viewer, viewed)
  heap.kill(camera)
  expect heap.status(viewed)
    == Status { frame: viewed, size: 10, owner: camera, recipient: none, readers: [viewer] }
  expect heap.audit()
    == Ledger { bookkeeping: 1792, held: 10, abandoned: 100, padding: 28 + 54 + 4, free: 33 * 64 }

  _ = heap.sweep(viewer)
  expect heap.frames()
    == [Status { frame: viewed, size: 10, owner: viewer, recipient: none, readers: [viewer] }]
  expect heap.audit() == Ledger { bookkeeping: 1792, held: 10, padding: 54 + 4, free: 35 * 64 }
}

test "a name from a heap with the same key is refused if this heap has no such page or seat" {
  var heap = small_heap(), larger = Heap.new(1 << 16, page_size: 64)
  strangers = List.filled_by(5, _ => larger.join())
  expect heap.status(larger.allocate(strangers[0], 1)) fails :frame_gone
  expect heap.allocate(strangers[4], 1) fails :client_gone
}
