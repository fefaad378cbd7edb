// The lists of limits that tests go through, and the ways that they draw limits. Start from
// `sample_limits` or `any_limits`. Each of the others says what it's for.

import random { Rng }
import /src/limits { Limits }

// With the last three, a handful of keys is enough for several levels.
pub const sample_limits: List<Limits> = [
  Limits {},
  Limits { buffer: 16 },
  Limits { buffer: 0, fanout: 3, leaf: 2 },
  Limits { buffer: 1, fanout: 3, leaf: 2 },
  Limits { buffer: 16, fanout: 3, leaf: 2 },
]

// A buffer of over 512 fills by another rule than a smaller one, so this has one of each.
pub const large_and_small_buffer: List<Limits> = [Limits {}, Limits { buffer: 256 }]

// For a million keys, which would take too long in tiny nodes.
pub const large_map_limits: List<Limits> = [
  Limits {},
  Limits { buffer: 16 },
  Limits { buffer: 256 },
  Limits { buffer: 512 },
  Limits { buffer: 64, fanout: 16, leaf: 64 },
]

// Half of these are small buffers, of 512 or less, and the rest go up to about the default.
fn any_buffer(edit rng: Rng) -> Size {
  if rng.chance(0.5) { 512 >> rng.below(11) } else { 513 << rng.below(13) }
}

pub fn any_limits(edit rng: Rng) -> Limits {
  Limits { buffer: any_buffer(edit rng), fanout: 3 << rng.below(8), leaf: 1 << rng.below(12) }
}

// Most users keep the defaults, which `any_limits` never draws.
pub fn any_or_default_limits(edit rng: Rng) -> Limits {
  drawn = any_limits(edit rng)
  if rng.chance(0.3) { Limits {} } else { drawn }
}

// A hundred keys may be anything from one leaf to a tall tree.
pub fn narrow_limits(edit rng: Rng) -> Limits {
  Limits { buffer: any_buffer(edit rng), fanout: 3 + rng.below(6), leaf: 1 << rng.below(12) }
}

// A few dozen writes fill the buffers, and make a tall tree.
pub fn tiny_limits(edit rng: Rng, buffer_below: Int) -> Limits {
  Limits { buffer: rng.below(buffer_below), fanout: 3 + rng.below(3), leaf: 1 + rng.below(4) }
}

// Nodes split and join often, and some are large enough to be joined at a quarter of their limit.
pub fn small_node_limits(edit rng: Rng) -> Limits {
  small_nodes_with(any_buffer(edit rng), edit rng)
}

// The same nodes, usually with a buffer that hardly holds a write back.
pub fn small_node_and_buffer_limits(edit rng: Rng) -> Limits {
  buffer = if rng.below(5) == 0 { 1000 } else { rng.below(9) }
  small_nodes_with(buffer, edit rng)
}

fn small_nodes_with(buffer: Size, edit rng: Rng) -> Limits {
  Limits { buffer, fanout: 3 + rng.below(10), leaf: 1 + rng.below(6) }
}

// For tens of thousands of writes, which would take too long with the least buffers and leaves.
pub fn long_load_limits(edit rng: Rng) -> Limits {
  if rng.chance(0.4) { return Limits {} }
  Limits { buffer: 20 << rng.below(12), fanout: 3 << rng.below(8), leaf: 4 << rng.below(10) }
}

// A tree of 20,000 keys has only two levels.
pub fn two_level_limits(edit rng: Rng) -> Limits { Limits { leaf: 1024 << rng.below(3) } }

// A tree of a few thousand keys usually has only two levels, so its busy keys can get shortcuts.
pub fn shortcut_limits(edit rng: Rng) -> Limits {
  Limits { buffer: any_buffer(edit rng), leaf: 64 << rng.below(6) }
}

// Hundreds of narrow deletions fit in one leaf before they reach half of it.
pub fn large_leaf_limits(edit rng: Rng) -> Limits {
  (fanout, leaf) = (3 << rng.below(11), 512 << rng.below(6))
  Limits { buffer: any_buffer(edit rng), fanout, leaf }
}

// A run of removals can wait above one leaf.
pub fn waiting_removal_limits(edit rng: Rng) -> Limits {
  Limits { buffer: 4 << rng.below(10), fanout: 3 + rng.below(4), leaf: 4 << rng.below(7) }
}

// Four deletions can wait at the root, and a few hundred keys take two levels or several.
pub fn waiting_deletion_limits(edit rng: Rng) -> Limits {
  Limits {
    buffer: max(any_buffer(edit rng), 4),
    fanout: 3 << rng.below(4),
    leaf: 4 << rng.below(5),
  }
}

// These are on the edge of what README.md advises.
pub fn barely_advised_limits(edit rng: Rng) -> Limits {
  (fanout, leaf) = (3 << rng.below(11), 1 << rng.below(8))
  buffer = if leaf == 128 { 513 << rng.below(12) } else { min(fanout, 32) * leaf / 16 }
  Limits { buffer, fanout, leaf }
}
