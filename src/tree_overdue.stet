// Sending range updates to their leaves once they've waited long enough.

part of tree

// Applies every waiting range update to the leaves of the tree that this is the root of. It sends
// just the batches that have one in or below them.
internal fn Branch.send_range_updates(edit self, limits: Limits, edit stats: Stats) {
  proved require @is_balanced(limits)
  claim @rearranges(old self)
  claim @has_no_range_update() and @is_balanced(limits)
  claim if (old self).buffers_fit(limits.buffer) { @buffers_fit(limits.buffer) }

  @drain_range_updates(limits, edit stats)
  @adjust_height(limits, edit stats)
}

// Like `drain`, but it leaves alone each child that no range update is waiting for.
fn Branch.drain_range_updates(edit self, limits: Limits, edit stats: Stats) {
  proved require @can_settle(limits)
  claim @rearranges(old self)
  claim @has_no_range_update() and @is_settled(limits) and @level == old @level
  claim if (old self).lower_buffers_fit(limits.buffer) { @buffers_fit(limits.buffer) }

  // The full batches are marked by position, so they have to go before a split moves them.
  @send_full_batches(limits, edit stats)

  // A split only moves the children that come after it, so this goes backward.
  for at in reverse 0..@children.size {
    invariant @rearranges(old self) and @level == old @level and at <= @children.size
    invariant @can_settle(limits) and @full.is_empty()

    // The children that are done have no range update left.
    invariant every i in at..@children.size { @children[i].obeys(:no_range_update) }

    // The batch goes even if they're all further down, since the child may then have to split.
    if @children[at].has_range_update(edit stats) {
      @send_batch(at, :no_range_update, limits, edit stats)
    }
  }

  @settle(limits, edit stats)
}

// Whether a range update is waiting in this child's batch, or anywhere below it.
fn Child.has_range_update(self, edit stats: Stats) -> Bool {
  claim result != @obeys(:no_range_update)

  if @batch.messages.any(message => message is :update_range(_)) { return true }
  :branch(branch) = @node else return false
  stats.count_search()
  for done, child in branch.children {
    invariant every at in 0..done { branch.children[at].obeys(:no_range_update) }

    if child.has_range_update(edit stats) { return true }
  }

  false
}

// The rest of this file is for claims and proofs.

// Whether every range update has reached its leaves.
pub spec fn Branch.has_no_range_update(self) -> Bool { @obeys(:no_range_update) }

// Whether no range update is waiting for the children that have replaced this one.
spec fn Branch.clears_child_of(self, before: Branch<K, U>, at: Int) -> Bool {
  every i, child in @children {
    if at <= i <= at + @children.size - before.children.size { child.obeys(:no_range_update) }
  }
}

proof fn drained_has_no_range_update<K: Ordered + Copy + Owned, U: Update>(branch: Branch<K, U>) {
  require branch.is_drained()
  claim branch.has_no_range_update()

  prove every child in branch.children { child.obeys(:no_range_update) } by {
    if child.node is :branch(inner) { drained_has_no_range_update(inner) }
  }
}
