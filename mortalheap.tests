fn small_heap() -> Heap { Heap.new(4096, page_size: 64, max_clients: 4) }

// The number of bookkeeping writes that some calls would make.
fn Heap.writes_for(self, calls: fn(edit Heap) fails Problem) -> Size {
  var twin = @snapshot()
  calls(edit twin)
  twin.writes() - @writes()
}

test "a frame keeps what its owner writes, and nobody else can use it" {
  var heap = small_heap()
  camera = heap.join()
  stranger = heap.join()
  first = heap.allocate(camera, 3)
  second = heap.allocate(camera, 65)
  heap.write(camera, first).copy_from("M31")
  heap.write(camera, second).fill(0xff)
  expect heap.read(camera, first) == "M31".bytes
  expect heap.read(camera, second) == List.filled(65, u8(0xff))
  expect heap.read(stranger, first) fails :not_held
  expect heap.write(stranger, first) fails :not_owner
  expect heap.release(stranger, first) fails :not_held
}

test "a freed frame isn't mistaken for the one that takes its pages" {
  var heap = small_heap()
  camera = heap.join()
  freed = heap.allocate(camera, 10)
  heap.write(camera, freed).fill(7)
  heap.release(camera, freed)
  expect heap.release(camera, freed) fails :frame_gone
  fresh = heap.allocate(camera, 10)
  expect heap.read(camera, fresh)[0] == 7  // So it does have the same pages.
  expect heap.read(camera, freed) fails :frame_gone
  expect heap.release(camera, freed) fails :frame_gone
}

test "a frame may be empty or fill the heap, but no more" {
  var heap = small_heap()
  camera = heap.join()
  room = heap.region.layout.pages * 64
  expect heap.allocate(camera, each(room + 1, 1 << 56)) fails :no_room
  whole = heap.allocate(camera, room)
  heap.write(camera, whole).fill(0xff)
  expect heap.allocate(camera, 0) fails :no_room
  heap.release(camera, whole)
  empty = heap.allocate(camera, 0)
  expect heap.read(camera, empty).is_empty()
}

test "a heap seats only max_clients" {
  var heap = small_heap()
  for _ in 0..4 { _ = heap.join() }
  expect heap.join() fails :no_seat
}

test "a killed client can do nothing more" {
  var heap = small_heap()
  camera = heap.join()
  frame = heap.allocate(camera, 1)
  heap.kill(camera)
  expect heap.allocate(camera, 1) fails :client_gone
  expect heap.read(camera, frame) fails :client_gone
}

test "the next client finishes an allocation that was stopped halfway" {
  var heap = small_heap()
  camera = heap.join()
  survivor = heap.join()
  room = heap.region.layout.pages * 64
  heap.kill_after(heap.writes_for((edit twin) => { _ = twin.allocate(camera, 64) }) - 3)
  expect heap.allocate(camera, 64) fails :killed
  expect heap.needs_repair() and not heap.is_alive(camera)
  expect heap.allocate(survivor, room) fails :no_room
  expect not heap.needs_repair()
  expect heap.allocate(survivor, room - 64) succeeds
}
