// The sizes that shape a tree. They change what calls cost, and never what they return.
//
// The defaults make a wide tree with large batches, since most of a write's time goes to waiting
// for memory at each node that it passes.
//
// README.md has the advice for callers, under "Choosing limits".

pub data Limits {
  // The most writes that may wait in one node's buffer. With 0, each write goes straight to its
  // leaf.
  buffer: Size = 1 << 21,

  // The most children that a node may have. It takes 3 for a node to split into two that branch.
  fanout: Fanout = 4096,

  // The most entries that a leaf may hold.
  leaf: LeafSize = 2048,
}

pub type Fanout = Size where 3 <= it
pub type LeafSize = Size where 1 <= it

// A leaf's slots have to be enough for this many entries, and a join or a batch. `max_batch` says
// why they are.
internal fn Limits.max_entries(self) -> LeafSize { min(@leaf, 1 << 14) }

// A node with a small buffer takes few children, to keep its batches large.
internal fn Limits.max_children(self) -> Fanout { min(@fanout, max(32, @buffer / 256)) }

// One batch's size can make a large buffer full, but a small buffer has to fill up as a whole.
internal fn Limits.has_large_buffer(self) -> Bool { @buffer > 512 }

// The size at which one batch makes its buffer full, so that a read never has much to look through,
// and a small map holds few writes.
internal fn Limits.full_batch(self) -> Int {
  if @has_large_buffer() { (@max_entries() / 4).clamp(32, 512) } else { Int.max_value() }
}

// The number of range deletions and range updates, together, that makes a batch full.
internal const full_ranges = 32
