// The words for claims about the tree's shape, and the lemmas that prove them. Nothing here runs.

part of tree

// A settled branch has no larger batch, since either its whole buffer is that small or the batch
// would be full.
const max_settled_batch = 512

// The largest that a batch can get before it's sent, counted in settled batches. At the root it can
// be two, since one call may add as many updates again, and this allows a third to spare. At each
// level on its way down, it can pick up one that was waiting there. So at the lowest it has at most
// 33,792 writes, which fit in a leaf's 65,535 slots beside the 16,384 entries of a full one.
spec fn max_batch(level: Int) -> Int { max_settled_batch * (3 + max_level - level) }

spec fn Branch.largest_batch_size(self) -> Int {
  opaque

  claim every child in @children { child.batch.size <= result }
  claim any child in @children { child.batch.size == result }

  @children.map(child => child.batch.size).max() else 0
}

// Whether the whole tree under this root is as it should be between calls.
pub spec fn Branch.is_balanced(self, limits: Limits) -> Bool {
  @is_settled(limits) and @is_fit_for_root(limits)
}

// Only a root that's directly above the leaves may have a single child.
spec fn Branch.is_fit_for_root(self, limits: Limits) -> Bool {
  @children.size <= limits.max_children() and (@children.size >= 2 or @level == 1)
}

// Whether all that's below this branch is within its limits, and no batch is full. The branch may
// still have too many or too few children, which is for its parent to mend.
spec fn Branch.is_settled(self, limits: Limits) -> Bool {
  @full.is_empty()
    and (@children.size == 1 or @has_no_small_child(limits))
    and every child in @children {
      child.batch.size < limits.full_batch()
        and child.batch.size <= max_settled_batch
        and not child.is_full_of_ranges()
        and child.node.is_sound(limits)
    }
}

spec fn Node.is_settled(self, limits: Limits) -> Bool {
  if self is :branch(branch) { branch.is_settled(limits) } else { true }
}

spec fn Node.is_sound(self, limits: Limits) -> Bool {
  @size() <= @max_size(limits) and @is_settled(limits)
}

spec fn Branch.has_sound_nodes(self, limits: Limits) -> Bool {
  every child in @children { child.node.is_sound(limits) }
}

spec fn Branch.has_no_small_child(self, limits: Limits) -> Bool {
  every child in @children { not child.node.is_too_small(limits) }
}

// Whether each full batch is marked. A small buffer may mark no other.
spec fn Branch.notes_full_batches(self, limits: Limits) -> Bool {
  every at, child in @children {
    if child.is_full_of_ranges() or child.batch.size >= limits.full_batch() {
      @full.has(at)
    } else {
      limits.has_large_buffer() or not @full.has(at)
    }
  }
}

spec fn Branch.notes_small_children(self, limits: Limits) -> Bool {
  @may_have_small_child or @children.size == 1 or @has_no_small_child(limits)
}

// Whether this branch has a note of everything that `settle` has to mend.
spec fn Branch.can_settle(self, limits: Limits) -> Bool {
  @has_sound_nodes(limits)
    and @notes_full_batches(limits)
    and @notes_small_children(limits)
    and @largest_batch_size() <= max_batch(@level)
}

spec fn Node.can_settle(self, limits: Limits) -> Bool {
  if self is :branch(branch) { branch.can_settle(limits) } else { true }
}

// Whether this branch differs from the other only as it would from parking `count` writes.
spec fn Branch.keeps_shape_of(self, before: Branch<K, U>, count: Int, limits: Limits) -> Bool {
  @level == before.level
    and @largest_batch_size() <= before.largest_batch_size() + count
    and @may_have_small_child == before.may_have_small_child
    and min(before.children.size, 2) <= @children.size <= before.children.size
    and (not before.has_sound_nodes(limits) or @has_sound_nodes(limits))
    and (not before.has_no_small_child(limits) or @has_no_small_child(limits))
    and (not before.notes_full_batches(limits) or @notes_full_batches(limits))
}

// Whether one batch has grown by one write, with a note if that made it full.
spec fn Branch.parks_one_in(self, before: Branch<K, U>, at: Int, full_batch: Int) -> Bool {
  @has_nodes_of(before)
    and @level == before.level
    and @may_have_small_child == before.may_have_small_child
    and @waiting == before.waiting + 1
    and (every i, child in @children {
      child.batch.size == before.children[i].batch.size + Int(i == at)
    })
    and every limits: Limits {
      if limits.full_batch() == full_batch and before.notes_full_batches(limits) {
        @notes_full_batches(limits)
      }
    }
}

// Whether one child has been replaced by one or more with empty batches, and the rest are as they
// were.
spec fn Branch.replaces_child_of(self, before: Branch<K, U>, at: Int) -> Bool {
  added = @children.size - before.children.size
  added >= 0
    and 0 <= at < before.children.size
    and @level == before.level
    and @full == before.full
    and (@may_have_small_child or not before.may_have_small_child)
    and every i, child in @children {
      if at <= i <= at + added {
        child.batch.size == 0
      } else {
        identical(child, before.children[if i < at { i } else { i - added }])
      }
    }
}

// The same, where the new children are within their limits. If one wasn't split, it may be too
// small, but then there's a note of that.
spec fn Branch.settles_child_of(self, before: Branch<K, U>, at: Int, limits: Limits) -> Bool {
  added = @children.size - before.children.size
  @replaces_child_of(before, at) and every i in at..at + added + 1 {
    @children[i].node.is_sound(limits)
      and (not @children[i].node.is_too_small(limits) or (added == 0 and @may_have_small_child))
  }
}

// Whether two children have been replaced by one with an empty batch, and the rest are as they
// were.
spec fn Branch.joins_children_of(self, before: Branch<K, U>, at: Int) -> Bool {
  0 <= at < @children.size
    and @children.size == before.children.size - 1
    and @level == before.level
    and @full == before.full
    and @may_have_small_child == before.may_have_small_child
    and @children[at].batch.size == 0
    and every i, child in @children {
      i == at or identical(child, before.children[if i < at { i } else { i + 1 }])
    }
}

spec fn Node.has_no_full_batch(self) -> Bool {
  if self is :branch(branch) { branch.full.is_empty() } else { true }
}

spec fn Node.is_cut_into(self, first: Node<K, U>, second: Node<K, U>, kept: Int) -> Bool {
  first.level() == @level()
    and second.level() == @level()
    and first.size() == kept
    and second.size() == @size() - kept
    and every limits: Limits {
      if @is_settled(limits) { first.is_settled(limits) and second.is_settled(limits) }
    }
}

// Whether the first has this branch's first `kept` children, and the second has the rest.
spec fn Branch.divides_into(
  self,
  first: Branch<K, U>,
  pivot: K,
  second: Branch<K, U>,
  kept: Int,
) -> Bool {
  0 < kept < @children.size
    and pivot == @pivots[kept - 1]
    and first.pivots == @pivots[..kept - 1]
    and second.pivots == @pivots[kept..]
    and identical(first.children[..], @children[..kept])
    and identical(second.children[..], @children[kept..])
}

spec fn Node.can_join(self, next: Node<K, U>) -> Bool {
  self is :branch(_) or @size() + next.size() <= max_slots
}

spec fn Node.is_join_of(self, first: Node<K, U>, second: Node<K, U>) -> Bool {
  @level() == first.level() and @size() == first.size() + second.size() and every limits: Limits {
    if first.can_settle(limits) and second.can_settle(limits) { @can_settle(limits) }
  }
}

// Whether nothing is waiting below the children that have replaced this one.
spec fn Branch.drains_child_of(self, before: Branch<K, U>, at: Int) -> Bool {
  every i, child in @children {
    if at <= i <= at + @children.size - before.children.size { child.node.buffers_fit(0) }
  }
}

// Whether no range update is waiting for the children that have replaced this one.
spec fn Branch.clears_child_of(self, before: Branch<K, U>, at: Int) -> Bool {
  every i, child in @children {
    if at <= i <= at + @children.size - before.children.size { child.has_no_range_update() }
  }
}

// The number of entries in the leaves.
pub spec fn Branch.stored(self) -> Int { @children.sum(child => child.node.stored()) }

spec fn Node.stored(self) -> Int {
  match self {
    :leaf(leaf) => leaf.size()
    :branch(branch) => branch.stored()
  }
}

proof fn tally_is_exact<K: Ordered + Copy + Owned, U: Update>(branch: Branch<K, U>) {
  claim branch.tally.stored == branch.stored()

  prove every child in branch.children { child.node.tally().stored == child.node.stored() } by {
    if child.node is :branch(inner) { tally_is_exact(inner) }
  }
}

// A balanced tree is only tall if it has many entries.
pub proof fn height_is_logarithmic<K: Ordered + Copy + Owned, U: Update>(
  root: Branch<K, U>,
  limits: Limits,
) {
  require root.is_settled(limits)
  claim root.children.size == 1 or 1 << root.level <= root.stored()

  if root.children.size == 1 { return }
  prove every child in root.children { 1 << (root.level - 1) <= child.node.stored() } by {
    if child.node is :branch(branch) { height_is_logarithmic(branch, limits) }
  }
}
