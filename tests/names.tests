// How a frame's name prints.
import mortalheap { Frame, Heap }
import random

fn is_short_word(text: Str) -> Bool {
  1 <= text.size <= 43 and text.bytes.all(byte => byte.is_letter() or byte.is_digit())
}

// Keys, pages and reuses all have both one and two digits, so digits that ran together would clash.
test "names print as short words, the same only if they're equal, even once they're freed" (
  seed: u32,
  key: u32,
) {
  var rng = random.new(seed), named = Map<Text, Frame>()
  for heap_key in [1, 11, 111, key] {
    var heap = Heap.new(4096, page_size: 64, max_clients: 1, key: heap_key)
    camera = heap.join()
    var held = List<(Frame, Text)>()
    for _ in 0..600 {
      if held.size == 30 or (held.size > 0 and rng.chance(0.45)) {
        (freed, text) = held.swap_remove(rng.below(held.size))
        heap.release(camera, freed)
        expect "{freed}" == text
        continue
      }

      frame = heap.allocate(camera, 1)
      text = "{frame}"
      expect is_short_word(text) and "{heap.status(frame).frame}" == text
      expect named.get_or_insert(text, frame) == frame
      held.push((frame, text))
    }
  }
}
