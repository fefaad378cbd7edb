// The sizes that shape a tree. They change what calls cost, and never what they return.
//
// The defaults make a wide tree with large batches, since most of a write's time goes to waiting
// for memory at each node that it passes.
//
// If you set `buffer` to 512 or less, keep it at most min(fanout, 32) * leaf / 16, which is about
// the fewest entries that a branch below the root can have under it. If it's larger, keep `leaf` at
// 128 or more. Otherwise a buffer can hold a removal for each entry without ever filling, and scans
// then have to step over them all until the next flush.

pub data Limits {
  // The most writes that may wait in one node's buffer. With 0, each write goes straight to its
  // leaf. A buffer of over 512 is also full when one child's batch is a quarter of `leaf`, kept
  // between 32 and 512. So a read never has much to look through, and a small map holds few writes.
  //
  // In a buffer of any size, a batch also goes once it has 32 range deletions and range updates in
  // all, or once its deletions and the ones waiting below them reach half of the entries that are
  // stored under its child. And it goes if a range update in or below it is overdue, which is after
  // as many later writes as the map held.
  buffer: Size = 1 << 21,

  // The most children that a node may have. It takes 3 for a node to split into two that branch.
  // Beyond 32, a node takes no more than one for each 256 of `buffer`, to keep its batches large.
  fanout: Fanout = 4096,

  // The most entries that a leaf may hold. One is split at 16,384 even if this is larger.
  leaf: LeafSize = 2048,
}

pub type Fanout = Size where 3 <= it
pub type LeafSize = Size where 1 <= it

// A leaf's slots have to be enough for this many entries, and a join or a batch. `max_batch` says
// why they are.
internal fn Limits.max_entries(self) -> LeafSize { min(@leaf, 1 << 14) }

internal fn Limits.max_children(self) -> Fanout { min(@fanout, max(32, @buffer / 256)) }

// One batch's size can make a large buffer full, but a small buffer has to fill up as a whole.
internal fn Limits.has_large_buffer(self) -> Bool { @buffer > 512 }

// The size at which one batch makes its buffer full.
internal fn Limits.full_batch(self) -> Int {
  if @has_large_buffer() { (@max_entries() / 4).clamp(32, 512) } else { Int.max_value() }
}

// The number of range deletions and range updates, together, that makes a batch full.
internal const full_ranges = 32
