// Keys that are deleted by range give their memory back, wherever the map kept copies of them.
// tests/freeing.tests checks what `shape` says is left, and this checks that nothing else is.

import random
import sim
import ./helpers/counts { TextCounts }
import ./helpers/limit_choices { shortcut_limits }

// The keys are long enough to take nearly all of a map's memory.
const key_size = 2000

fn page(number: Int) -> Text { "{number.zero_pad(4)}".pad_end(key_size) }

// A copy of the map has to allocate all that the map holds.
fn keys_held(visits: TextCounts) -> Int {
  var copies = List<TextCounts>()
  bytes = sim.bytes_allocated(() => copies.push(visits))
  expect copies[0].shape() == visits.shape()
  bytes / key_size
}

test "a map's memory shrinks with what it stores, however busy its keys were" (seed: u64) {
  set_time_limit(120s)
  var rng = random.new(seed)
  var visits = TextCounts.new(shortcut_limits(edit rng))
  pages = List.filled_by(500 + rng.below(3000), number => page(number))
  (run, busy_count) = (1 + rng.below(8), pages.size >> rng.below(3))
  for key in pages { visits.update(key, :add(1)) }
  for visit in 0..50_000 { visits.update(pages[visit / run % busy_count], :add(1)) }

  // A few keys may be spared, at the start of the map or of each slice.
  (width, first, spared) = (pages.size >> rng.below(6), rng.below(2) * 10, rng.below(2))
  var starts = List.filled_by(pages.size.ceil_div(width), slice => first + slice * width)
  if rng.chance(0.5) { rng.shuffle(edit starts) }
  for start in starts {
    visits.delete_range(page(start + spared), page(start + width))

    // A busy key is held twice, and may keep one that's gone. A deletion has two, and a node one.
    (shape, held) = (visits.shape(), keys_held(visits))
    expect shape.stored <= held <= 4 * shape.stored + 3 * shape.waiting + 2 * shape.nodes
  }
}
