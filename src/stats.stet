// What a map reports about its work and its shape.

// The work that writes and flushes have done.
pub data Stats {
  writes: Int = 0,

  // One for each write, which touches the root, and one for each node that's sent a batch,
  // searched by a range deletion or for overdue range updates, visited by a flush, made by a split
  // or absorbed by a join. A node counts again each time.
  nodes_touched: Int = 0,

  // The batches that went down a level, and the writes that were in them.
  batches_sent: Int = 0,
  writes_moved: Int = 0,

  splits: Int = 0,
  joins: Int = 0,
}

internal fn Stats.count_write(edit self) {
  @writes += 1
  @nodes_touched += 1
}

// A flush visits a node even if its batch is empty.
internal fn Stats.count_batch(edit self, size: Size) {
  if size > 0 { @batches_sent += 1 }
  @writes_moved += size
  @nodes_touched += 1
}

internal fn Stats.count_search(edit self) { @nodes_touched += 1 }

internal fn Stats.count_split(edit self) {
  @splits += 1
  @nodes_touched += 1
}

internal fn Stats.count_join(edit self) {
  @joins += 1
  @nodes_touched += 1
}

// What a tree holds at one moment.
pub data Shape {
  // The levels of nodes, counting the root and the leaves.
  height: Int = 0,
  nodes: Int = 0,

  // The entries in the leaves, including any that a waiting write will remove.
  stored: Int = 0,

  // The writes in all the buffers, and in the fullest one. A range deletion that has been cut in
  // two counts twice, and a range update counts once for each child that it waits above.
  waiting: Int = 0,
  fullest_buffer: Int = 0,
}
