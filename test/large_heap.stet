// Uses a heap of more than 8 GiB, with frames that are 4 GiB apart and one that's longer than 4
// GiB. It only touches the ends of each frame, so it needs little real memory.
import mortalheap { Client, Frame, Heap }
import ./support/checking { check }

const gib = 1 << 30

fn mark(edit heap: Heap, client: Client, frame: Frame, number: u8) {
  edit bytes = heap.write(client, frame)
  bytes[0] = number
  bytes[bytes.size - 1] = number
}

fn has_mark(heap: Heap, client: Client, frame: Frame, number: u8) -> Bool {
  bytes = heap.read(client, frame)
  bytes[0] == number and bytes[bytes.size - 1] == number
}

fn main() {
  var heap = Heap.new(9 * gib, page_size: 1 << 16, key: 0xffff_ffff)
  room = heap.audit().free
  camera = heap.join()
  stacker = heap.join()
  frames = List.filled_by(8, _ => heap.allocate(camera, gib))
  for index, frame in frames { mark(edit heap, camera, frame, u8(index + 1)) }
  for index, frame in frames {
    check(has_mark(heap, camera, frame, u8(index + 1)), "each frame keeps its own bytes")
  }

  // This heap's first client and frame differ from the other's only in their key.
  var other = Heap.new(9 * gib, page_size: 1 << 16, key: 0xffff_fffe)
  stranger = other.join()
  heap.release(camera, other.allocate(stranger, gib)) catch :wrong_heap {}
  heap.leave(stranger) catch :wrong_heap {}
  check(heap.audit().held == 8 * gib, "another heap's names free nothing")

  for frame in [frames[0], frames[7]] { heap.hold(stacker, frame) }
  heap.kill(camera)
  check(heap.sweep(stacker).bytes == 6 * gib, "the sweep frees the other six")
  mosaic = heap.allocate(stacker, 5 * gib + 1)
  mark(edit heap, stacker, mosaic, 9)
  check(heap.read(stacker, mosaic).size == 5 * gib + 1, "a long frame has its whole size")
  check(has_mark(heap, stacker, frames[0], 1), "the frame after it is unchanged")
  check(has_mark(heap, stacker, frames[7], 8), "the frame before it is unchanged")
  check(heap.audit().held == 7 * gib + 1, "the audit counts all three")
  heap.leave(stacker)
  check(heap.audit().free == room, "every page is free again")
}
