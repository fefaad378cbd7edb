// When a batch goes down to its child, and what happens then. One goes when:
//
// - It's full, by its size (`Limits.full_batch`) or by its ranges (`is_full_of_ranges`). Parking a
//   write marks such a batch in `full`, and `send_full_batches` sends it.
// - It's the largest in a buffer that's over its limit (`send_largest_batches`).
// - The root's countdown has run out, and a range update is in or below it (`drain_range_updates`).
// - The map is flushed (`drain`).
// - Its child is to be joined to a neighbor (`send_and_join`), or to replace a root that has no
//   other child (`adjust_height`). Those two are in tree_balance.stet.
//
// The same steps follow in each case. `hand_down` has a leaf apply the writes, or a branch park
// them. Then `settle_child` has that branch send on its own batches, and splits the child if it's
// too large. If it's too small, its parent's `settle` joins it to a neighbor.

part of tree

// Sends batches down until the buffer isn't full, and joins each child that's too small to a
// neighbor. The branch may end up with too many or too few children, which is for its parent to
// mend.
fn Branch.settle(edit self, limits: Limits, edit stats: Stats) {
  proved require @can_settle(limits)
  claim @rearranges(old self) and @is_settled(limits) and @level == old @level
  claim if (old self).lower_buffers_fit(limits.buffer) { @buffers_fit(limits.buffer) }

  @send_full_batches(limits, edit stats)
  loop {
    invariant @rearranges(old self) and @level == old @level
    invariant @can_settle(limits) and @full.is_empty()
    invariant if (old self).lower_buffers_fit(limits.buffer) { @lower_buffers_fit(limits.buffer) }

    @send_largest_batches(limits, edit stats)
    small = @find_small_child(limits) else return
    @join_and_settle(min(small, @children.size - 2), limits, edit stats)
  }
}

// Sends each batch that's full, by its size or by its ranges.
fn Branch.send_full_batches(edit self, limits: Limits, edit stats: Stats) {
  proved require @can_settle(limits)
  claim @rearranges(old self) and @level == old @level
  claim @can_settle(limits) and @full.is_empty()
  claim if (old self).lower_buffers_fit(limits.buffer) { @lower_buffers_fit(limits.buffer) }

  if @full.is_empty() { return }

  // A split only moves the children that come after it, so this goes backward.
  @full.sort()
  @full.dedup()
  while @full.last() is some(at) {
    invariant @rearranges(old self) and @can_settle(limits) and @level == old @level
    invariant @full.strictly_sorted((a, b) => a < b)

    @send_batch(at, :settled, limits, edit stats)
    @full.pop()
  }
}

// Sends the largest batch, again and again, until the buffer is within its limit.
fn Branch.send_largest_batches(edit self, limits: Limits, edit stats: Stats) {
  proved require @can_settle(limits) and @full.is_empty()
  claim @rearranges(old self) and @level == old @level
  claim @can_settle(limits) and @full.is_empty()
  claim @waiting <= limits.buffer and @largest_batch_size() <= max_settled_batch
  claim if (old self).lower_buffers_fit(limits.buffer) { @lower_buffers_fit(limits.buffer) }

  while @waiting > limits.buffer {
    invariant @can_settle(limits) and @full.is_empty()

    @send_batch(@largest_batch(), :settled, limits, edit stats)
  }
}

fn Branch.largest_batch(self) -> Size {
  claim result < @children.size
  claim every child in @children { child.batch.size <= @children[result].batch.size }

  @children.find_max_by(child => child.batch.size) else panic("a branch has a child")
}

// Whether the range deletions and range updates in a child's batch should go down without waiting
// for more writes.
fn Child.is_full_of_ranges(self) -> Bool {
  // 32 of them are never left to wait, and fewer are only hurried by a deletion.
  spec ranges = @batch.messages.count(message => message is :delete(_) | :update_range(_))

  claim if ranges >= 32 { result }
  claim if result {
    ranges >= 32 or @batch.messages.any(message => message is :delete(_))
  }

  // A scan starts a new page at each end of a deletion, and each page looks through the batch. It
  // also applies each range update to every key that it gives.
  if @batch.messages.count(message => message.has_range()) >= full_ranges { return true }

  // Often nothing more is written where keys have been deleted, so the batch would never fill up by
  // its size, and the entries would never be freed. The deletions that wait further down count too,
  // or each level could keep nearly half of the entries.
  below = @node.tally()
  0 < below.stored <= 2 * (@batch.reach + below.reached)
    and @batch.messages.any(message => message is :delete(_))
}

// Empties this buffer and all those below it.
fn Branch.drain(edit self, limits: Limits, edit stats: Stats) {
  proved require @can_settle(limits)
  claim @rearranges(old self)
  claim @is_drained() and @is_settled(limits) and @level == old @level
  claim if (old self).lower_buffers_fit(limits.buffer) { @buffers_fit(limits.buffer) }

  @full.clear()

  // A split only moves the children that come after it, so this goes backward.
  for at in reverse 0..@children.size {
    invariant @rearranges(old self) and @level == old @level and @full.is_empty()
    invariant @has_sound_nodes(limits) and @notes_small_children(limits) and at <= @children.size
    invariant @largest_batch_size() <= max_batch(@level)
    invariant every i in at..@children.size {
      @children[i].batch.size == 0 and @children[i].node.buffers_fit(0)
    }

    @send_batch(at, :drained, limits, edit stats)
  }

  // The shortcuts have their own copies of keys, which may have been deleted.
  @tags.clear()

  // Without this, the proof needs a long search.
  prove @is_drained() by { prove @waiting == 0 }
  @settle(limits, edit stats)
}

// Like `drain`, but it leaves alone each child that no range update is waiting for.
fn Branch.drain_range_updates(edit self, limits: Limits, edit stats: Stats) {
  proved require @can_settle(limits)
  claim @rearranges(old self)
  claim @has_no_range_update() and @is_settled(limits) and @level == old @level
  claim if (old self).lower_buffers_fit(limits.buffer) { @buffers_fit(limits.buffer) }

  // The full batches are marked by position, so they have to go before a split moves them.
  @send_full_batches(limits, edit stats)

  // A split only moves the children that come after it, so this goes backward.
  for at in reverse 0..@children.size {
    invariant @rearranges(old self) and @level == old @level and at <= @children.size
    invariant @can_settle(limits) and @full.is_empty()

    // The children that are done have no range update left.
    invariant every i in at..@children.size { @children[i].has_no_range_update() }

    // The batch goes even if they're all further down, since the child may then have to split.
    if @children[at].has_range_update(edit stats) {
      @send_batch(at, :no_range_update, limits, edit stats)
    }
  }

  @settle(limits, edit stats)
}

// Whether a range update is waiting in this child's batch, or anywhere below it.
fn Child.has_range_update(self, edit stats: Stats) -> Bool {
  claim result != @has_no_range_update()

  if @batch.messages.any(message => message is :update_range(_)) { return true }
  :branch(branch) = @node else return false
  stats.count_search()
  for done, child in branch.children {
    invariant every at in 0..done { branch.children[at].has_no_range_update() }

    if child.has_range_update(edit stats) { return true }
  }

  false
}

// The rest of this file is what happens when a batch goes.

// What has to be true of a child once it has been sent its batch.
type Goal =
  // It's within its limits, so only what's full goes further down.
  | settled
  // It's settled, and no range update is waiting below it.
  | no_range_update
  // It's settled, and nothing is waiting below it.
  | drained

// Sends a child its batch, and then sends on what the goal calls for. This and `settle_child` are
// inline so that each caller gets just its own goal's code, or flushing small nodes would be
// slower.
inline fn Branch.send_batch(edit self, at: Size, goal: Goal, limits: Limits, edit stats: Stats) {
  proved require at < @children.size and @children[at].node.is_sound(limits)
  proved require @children[at].batch.size <= max_batch(@level)

  // It's the largest batch, unless it's full by its range deletions and range updates, or has made
  // a large buffer full.
  proved require goal is not :settled
    or @children[at].batch.size == @largest_batch_size()
    or @children[at].is_full_of_ranges()
    or (limits.has_large_buffer() and @full.has(at))

  // No batch goes for overdue range updates unless one is waiting in or below it.
  proved require not (goal is :no_range_update and @children[at].has_no_range_update())

  claim @rearranges(old self)
  claim @settles_child_of(old self, at, limits)
  claim if goal is :no_range_update { @clears_child_of(old self, at) }
  claim if goal is :drained { @drains_child_of(old self, at) }
  claim @waiting == old @waiting - (old @children)[at].batch.size
  claim if (old self).lower_buffers_fit_except(at, limits.buffer) {
    @lower_buffers_fit(limits.buffer)
  }

  stats.count_batch(@children[at].batch.size)
  @hand_down(at, limits, edit stats)
  @settle_child(at, goal, limits, edit stats)
}

// Moves a child's batch into its node, which may leave that over its limits.
fn Branch.hand_down(edit self, at: Size, limits: Limits, edit stats: Stats) {
  proved require at < @children.size and @children[at].node.is_sound(limits)
  proved require @children[at].batch.size <= max_batch(@level)
  claim @rearranges(old self)
  claim if @children[at].node is :leaf(leaf) {
    leaf.size() <= limits.max_entries() + (old @children)[at].batch.size
  }

  claim @replaces_child_of(old self, at) and @children.size == old @children.size
  claim @children[at].node.can_settle(limits)
  claim @waiting == old @waiting - (old @children)[at].batch.size
  claim every limit: Size {
    if (old @children)[at].node.lower_buffers_fit(limit) {
      @children[at].node.lower_buffers_fit(limit)
    }
  }

  batch = replace(edit @children[at].batch, Batch.new())
  @waiting -= batch.size
  @tally.reached -= batch.reach
  @tally.subtract(@children[at].node.tally())
  match edit @children[at].node {
    :leaf(leaf) => match leaf.receive(batch) {
      some(known) => @tags.learn(at, leaf.size(), batch, known)
      none => @tags.replace_children(at, at + 1, 1)
    }
    :branch(branch) => branch.receive(batch, limits, edit stats)
  }

  @tally.add(@children[at].node.tally())
  prove every key: K {
    identical(@children[at].value(key), (old @children)[at].value(key))
  }

  prove every restriction: Restriction<K> {
    not (old @children)[at].obeys(restriction) or @children[at].obeys(restriction)
  }
}

// Brings a child whose batch is empty to the goal, though it may still be too small.
inline fn Branch.settle_child(edit self, at: Size, goal: Goal, limits: Limits, edit stats: Stats) {
  proved require at < @children.size and @children[at].batch.size == 0
  proved require @children[at].node.can_settle(limits)
  claim @rearranges(old self)
  claim @settles_child_of(old self, at, limits)
  claim if goal is :no_range_update { @clears_child_of(old self, at) }
  claim if goal is :drained { @drains_child_of(old self, at) }
  claim @waiting == old @waiting
  claim if (old self).lower_buffers_fit_except(at, limits.buffer) {
    @lower_buffers_fit(limits.buffer)
  }

  if edit @children[at].node is :branch(branch) {
    @tally.subtract(branch.tally)

    // allow(may-not-terminate): each call is one level lower, and the tree is balanced.
    match goal {
      :settled => branch.settle(limits, edit stats)
      :no_range_update => branch.drain_range_updates(limits, edit stats)
      :drained => branch.drain(limits, edit stats)
    }

    @tally.add(branch.tally)
  }

  proof child_rearranged(self, old self, at)
  @fit_child(at, limits, edit stats)
}
