// A night at the observatory, in which scripts are killed at awkward moments.
import mortalheap { Client, Heap }

const frame_size = 1024 * 1024 * 2

fn print_ledger(heap: Heap) {
  ledger = heap.audit()
  Console.print(
    "  {ledger.held} held + {ledger.abandoned} abandoned + {ledger.free} free"
      + " + {ledger.padding} padding + {ledger.bookkeeping} bookkeeping = {ledger.total()} bytes"
  )
}

fn repair(edit heap: Heap, client: Client, name: Str) {
  start = heap.writes()
  heap.repair(client) catch :killed {
    Console.print(
      "The {name} starts the repair, and is killed after {heap.writes() - start} writes."
    )
    return
  }

  Console.print("The {name} repairs the heap in {heap.writes() - start} writes.")
}

fn main() {
  var heap = Heap.new(16 << 20)
  camera = heap.join()
  guider = heap.join()
  viewer = heap.join()
  stacker = heap.join()

  Console.print("The camera takes three frames. The viewer holds the first.")
  frames = ["M31", "M42", "M13"].map(target => {
    frame = heap.allocate(camera, frame_size)
    heap.write(camera, frame)[..3].copy_from(target)
    frame
  })

  heap.hold(viewer, frames[0])
  print_ledger(heap)

  // An offer takes 12 writes, and is certain to happen once it has made 6.
  heap.kill_after(8)
  heap.offer(camera, frames[1], to: stacker) catch :killed {
    Console.print("The camera is killed halfway through offering the second to the stacker.")
  }

  heap.kill_after(2)
  repair(edit heap, guider, "guider")
  repair(edit heap, stacker, "stacker")
  print_ledger(heap)

  swept = heap.sweep(stacker)
  Console.print(
    "A sweep clears {swept.clients} dead clients, and frees {swept.frames.with_noun("frame", "frames")}."
  )
  print_ledger(heap)

  Console.print("The viewer still has {heap.read(viewer, frames[0])[..3].utf8_lossy()}.")
  while heap.accept(stacker) is some(frame) {
    Console.print("The stacker receives {heap.read(stacker, frame)[..3].utf8_lossy()}.")
  }
}
