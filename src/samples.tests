// An update type for the tests, and limits for them to try.

import random { Rng }
import ./change { Update }

// A value lists what was appended to it, so a lost, repeated or reordered update always shows.
pub type LogEdit = append(Int) | drop_last

pub LogEdit is Update {
  Value = List<Int>

  fn apply(self, take value: List<Int>?) -> List<Int>? {
    var log = value else List<Int>()
    match self {
      :append(line) => log.push(line)
      :drop_last => log.pop()
    }

    if log.is_empty() { none } else { log }
  }
}

// Half of these are small buffers, of 512 or less, and the rest go up to about the default.
pub fn any_buffer(edit rng: Rng) -> Size {
  if rng.chance(0.5) { 512 >> rng.below(11) } else { 513 << rng.below(13) }
}
