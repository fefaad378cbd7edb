// The sizes that shape a tree. They change what calls cost, and never what they return.
//
// Keep `buffer` at most fanout * leaf / 16, which is the fewest entries that a branch below the
// root can have under it. A larger buffer can hold a removal for each of those without ever
// filling, and scans then have to step over them all until the next flush.

pub data Limits {
  // The most writes that may wait in one node's buffer. With 0, each write goes straight to its
  // leaf. A larger buffer makes larger batches, but gives each read more to look through.
  buffer: Size = 512,

  // The most children that a node may have. It takes 3 for a node to split into two that branch.
  fanout: Fanout = 32,

  // The most entries that a leaf may hold.
  leaf: LeafSize = 256,
}

pub type Fanout = Size where 3 <= it
pub type LeafSize = Size where 1 <= it
