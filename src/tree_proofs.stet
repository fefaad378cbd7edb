// The words that the tree's claims use, and the lemmas that prove them. Nothing here runs.

part of tree

// What a read of the key should return: the stored value, after the messages that wait above it.
pub spec fn Branch.value(self, key: K) -> U.Value? { @children[owner(@pivots, key)].value(key) }

spec fn Child.value(self, key: K) -> U.Value? { @batch.effect(key, @node.value_under(key, @batch)) }

spec fn Node.value_under(self, key: K, batch: Batch<K, U>) -> U.Value? {
  if self is :leaf(leaf) { leaf.value_under(key, batch) } else { @value(key) }
}

spec fn Node.value(self, key: K) -> U.Value? {
  match self {
    :leaf(leaf) => leaf.value(key)
    :branch(branch) => branch.value(key)
  }
}

// The position of the child that a key belongs to.
spec fn owner<K: Ordered + Copy + Owned>(pivots: [K], key: K) -> Int {
  opaque

  claim 0 <= result <= pivots.size
  claim every i in 0..result { pivots[i] <= key }
  claim result == pivots.size or key < pivots[result]

  pivots.find_where(pivot => key < pivot) else pivots.size
}

pub spec fn Branch.reads_like(self, other: Branch<K, U>) -> Bool {
  every key: K { identical(@value(key), other.value(key)) }
}

// Whether this branch is the other with its writes and nodes moved around. That changes no answer,
// leaves each shortcut safe, and leaves nothing waiting if nothing was.
//
// It also keeps each restriction, so it brings in no key from outside a bound, and leaves no range
// update waiting if none was. The rule on overdue range updates rests on that, since the tree is
// settled and balanced again after they've gone.
pub spec fn Branch.rearranges(self, before: Branch<K, U>) -> Bool {
  @reads_like(before)
    and (every restriction: Restriction<K> { not before.obeys(restriction) or @obeys(restriction) })
    and @keeps_shortcuts_of(before)
    and (not before.is_drained() or @is_drained())
}

// Whether this branch's buffer, and each one below it, holds at most `limit` messages.
pub spec fn Branch.buffers_fit(self, limit: Int) -> Bool {
  @waiting <= limit and every child in @children { child.node.buffers_fit(limit) }
}

// Whether no write is waiting in or below this branch.
pub spec fn Branch.is_drained(self) -> Bool { @buffers_fit(0) }

spec fn Node.buffers_fit(self, limit: Int) -> Bool {
  if self is :branch(branch) { branch.buffers_fit(limit) } else { true }
}

spec fn Node.lower_buffers_fit(self, limit: Int) -> Bool {
  if self is :branch(branch) { branch.lower_buffers_fit(limit) } else { true }
}

spec fn Branch.lower_buffers_fit(self, limit: Int) -> Bool {
  every child in @children { child.node.buffers_fit(limit) }
}

// The same, but one child's own buffer may be too full.
spec fn Branch.lower_buffers_fit_except(self, at: Int, limit: Int) -> Bool {
  every i, child in @children {
    if child.node is :branch(branch) {
      branch.lower_buffers_fit(limit) and (i == at or branch.waiting <= limit)
    }
  }
}

// Whether the restriction allows all the keys, pivots and messages in and below this branch.
spec fn Branch.obeys(self, restriction: Restriction<K>) -> Bool {
  (every pivot in @pivots { restriction.allows(:pivot(pivot)) })
    and every child in @children { child.obeys(restriction) }
}

spec fn Child.obeys(self, restriction: Restriction<K>) -> Bool {
  @batch.obeys(restriction) and @node.obeys(restriction)
}

spec fn Node.obeys(self, restriction: Restriction<K>) -> Bool {
  match self {
    :leaf(leaf) => leaf.obeys(restriction)
    :branch(branch) => branch.obeys(restriction)
  }
}

// Whether all that it holds is on the bound's side of a pivot.
spec fn Branch.is_within(self, bound: Bound<K>) -> Bool { @obeys(:within(bound)) }
spec fn Child.is_within(self, bound: Bound<K>) -> Bool { @obeys(:within(bound)) }
spec fn Node.is_within(self, bound: Bound<K>) -> Bool { @obeys(:within(bound)) }

// Whether every range update has reached its leaves.
pub spec fn Branch.has_no_range_update(self) -> Bool { @obeys(:no_range_update) }
spec fn Child.has_no_range_update(self) -> Bool { @obeys(:no_range_update) }

// Whether this branch has the same pivots as the other, and the same nodes below them.
spec fn Branch.has_nodes_of(self, other: Branch<K, U>) -> Bool {
  @pivots == other.pivots
    and every at, child in @children { identical(child.node, other.children[at].node) }
}

// Whether a message is only about keys that belong to this child.
spec fn Branch.is_for_child(self, at: Int, message: Message<K, U>) -> Bool {
  0 <= at <= @pivots.size
    and (at == 0 or message.is_within(:at_least(@pivots[at - 1])))
    and (at == @pivots.size or message.is_within(:below(@pivots[at])))
}

proof fn drained_has_no_range_update<K: Ordered + Copy + Owned, U: Update>(branch: Branch<K, U>) {
  require branch.is_drained()
  claim branch.has_no_range_update()

  prove every child in branch.children { child.has_no_range_update() } by {
    if child.node is :branch(inner) { drained_has_no_range_update(inner) }
  }
}

proof fn loosen<K: Ordered + Copy + Owned, U: Update>(
  child: Child<K, U>,
  tight: Bound<K>,
  loose: Bound<K>,
) {
  claim if child.is_within(tight) and tight.implies(loose) { child.is_within(loose) }

  if child.node is :branch(branch) and child.is_within(tight) and tight.implies(loose) {
    prove every inner in branch.children { inner.is_within(loose) } by {
      loosen(inner, tight, loose)
    }
  }
}

// A pivot bounds all of a branch's children, and not just the two beside it.
proof fn pivot_divides<K: Ordered + Copy + Owned, U: Update>(branch: Branch<K, U>, at: Int) {
  claim if 0 <= at < branch.pivots.size {
    every i, child in branch.children {
      child.is_within(
        if i <= at { :below(branch.pivots[at]) } else { :at_least(branch.pivots[at]) }
      )
    }
  }

  if 0 <= at < branch.pivots.size {
    pivot = branch.pivots[at]
    prove every i in 0..=at { branch.children[i].is_within(:below(pivot)) } by {
      loosen(branch.children[i], :below(branch.pivots[i]), :below(pivot))
    }

    // The children after the pivot mirror those before it.
    prove every i in at + 1..branch.children.size { branch.children[i].is_within(:at_least(pivot)) }
  }
}

// Each part of a divided branch has just the keys on its side of the pivot, with the same values.
proof fn branch_divided<K: Ordered + Copy + Owned, U: Update>(
  whole: Branch<K, U>,
  first: Branch<K, U>,
  pivot: K,
  second: Branch<K, U>,
  kept: Int,
) {
  require whole.divides_into(first, pivot, second, kept)
  claim first.is_within(:below(pivot)) and second.is_within(:at_least(pivot)) by {
    // Without these, the proof isn't found for keys that are tuples.
    pivot_divides(whole, kept - 1)
    prove every at, child in first.children {
      identical(child, whole.children[at]) and child.is_within(:below(pivot))
    }

    prove every at, child in second.children {
      identical(child, whole.children[kept + at]) and child.is_within(:at_least(pivot))
    }

    prove every lower in first.pivots { lower <= pivot }
    prove every higher in second.pivots { pivot <= higher }
  }

  claim every key: K {
    identical(whole.value(key), if key < pivot { first.value(key) } else { second.value(key) })
  } by {
    // Each key still belongs to the same child.
    prove owner(whole.pivots, key)
      == if key < pivot { owner(first.pivots, key) } else { kept + owner(second.pivots, key) }
  }
}

// Cutting a child in two changes no answer.
proof fn child_cut<K: Ordered + Copy + Owned, U: Update>(
  after: Branch<K, U>,
  before: Branch<K, U>,
  at: Int,
) {
  require after.replaces_child_of(before, at) and after.children.size == before.children.size + 1
  require after.pivots == before.pivots[..at] + [after.pivots[at]] + before.pivots[at..]
  require before.children[at].batch.size == 0
  require every key: K {
    identical(
      before.children[at].node.value(key),
      after.children[if key < after.pivots[at] { at } else { at + 1 }].node.value(key),
    )
  }

  claim after.reads_like(before)

  prove every key: K { identical(after.value(key), before.value(key)) } by {
    // The keys from the new pivot on have moved to the next position.
    was = owner(before.pivots, key)
    prove owner(after.pivots, key) == if key < after.pivots[at] { was } else { was + 1 }
    cases was == at
  }
}

// Rearranging what's below one child rearranges the whole branch.
proof fn child_rearranged<K: Ordered + Copy + Owned, U: Update>(
  after: Branch<K, U>,
  before: Branch<K, U>,
  at: Int,
) {
  require after.pivots == before.pivots and 0 <= at < before.children.size
  require after.waiting == before.waiting and identical(after.tags, before.tags)
  require every i, child in after.children {
    was = before.children[i]
    identical(child, was)
      or (i == at
        and identical(child.batch, was.batch)
        and child.node is :branch(inner)
        and was.node is :branch(earlier)
        and inner.rearranges(earlier))
  }

  claim after.rearranges(before)
}
