#!/bin/sh
# Releases a program that makes every call, and so needs each claim that an importer's release can.
# It takes over a minute. Run it at the project's top.
. test/support/importing.sh

new_tool most <<'STET'
import observatory/mortalheap { Heap }

fn main() {
  var heap = Heap.new(1 << 20, page_size: 64, max_clients: 4, key: 7, queues: [1, 1])
  camera = heap.join()
  stacker = heap.join()

  first = heap.allocate(camera, 3)
  heap.write(camera, first).copy_from("M31")
  heap.offer(camera, first, to: stacker)
  heap.withdraw(camera, first)
  heap.offer(camera, first, to: stacker)
  _ = heap.accept(stacker)
  heap.post(stacker, first, 0)
  heap.hold(stacker, first)
  _ = heap.post_latest(camera, heap.allocate(camera, 5), 0)
  Console.print("kept {heap.read(stacker, first).utf8_lossy()}")
  heap.release(stacker, first)

  second = heap.take(stacker, 0) else panic("one was just posted")
  Console.print("take {heap.status(second).takes} of {heap.backlog(0).size} queued")
  heap.finish(stacker, second)

  var twin = heap.snapshot()
  twin.kill(stacker)
  twin.leave(camera)
  Console.print("abandoned {twin.audit().abandoned} bytes")

  writes = heap.writes()
  heap.kill_after(8)
  heap.offer(stacker, second, to: camera) catch problem { Console.print("{problem}") }
  Console.print("{heap.writes() - writes} writes, {heap.is_alive(stacker)}, {heap.needs_repair()}")
  heap.repair(camera)
  Console.print("swept {heap.sweep(camera).clients}, and {heap.frames().size} frame is left")
}
STET

for call in $(sed -n 's/^pub fn Heap\.\([a-z_]*\)(.*/\1/p' mortalheap.stet); do
  if ! grep -q "\.$call(" "$tool/src/main.stet"; then
    echo "the program that should make every call leaves out $call" >&2
    exit 1
  fi
done

check_tool release "kept M31" "take 1 of 1 queued" "abandoned 5 bytes" \
  "the client was killed during this call" "8 writes, false, true" "swept 1, and 1 frame is left"
