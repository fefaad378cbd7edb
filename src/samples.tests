// Limits for the tests to try.

import random { Rng }

// Half of these are small buffers, of 512 or less, and the rest go up to about the default.
pub fn any_buffer(edit rng: Rng) -> Size {
  if rng.chance(0.5) { 512 >> rng.below(11) } else { 513 << rng.below(13) }
}
