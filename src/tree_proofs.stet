// The words that the tree's claims use. Nothing here runs.

part of tree

// What a read of the key should return: the stored value, after the messages that wait above it.
pub spec fn Branch.value(self, key: K) -> U.Value? { @children[owner(@pivots, key)].value(key) }

spec fn Child.value(self, key: K) -> U.Value? { @batch.effect(key, @node.value_under(key, @batch)) }

spec fn Node.value_under(self, key: K, batch: Batch<K, U>) -> U.Value? {
  if self is :leaf(leaf) { leaf.value_under(key, batch) } else { @value(key) }
}

spec fn Node.value(self, key: K) -> U.Value? {
  match self {
    :leaf(leaf) => leaf.value(key)
    :branch(branch) => branch.value(key)
  }
}

// The position of the child that a key belongs to.
spec fn owner<K: Ordered + Copy + Owned>(pivots: [K], key: K) -> Int {
  opaque

  claim 0 <= result <= pivots.size
  claim every i in 0..result { pivots[i] <= key }
  claim result == pivots.size or key < pivots[result]

  pivots.find_where(pivot => key < pivot) else pivots.size
}

pub spec fn Branch.reads_like(self, other: Branch<K, U>) -> Bool {
  every key: K { identical(@value(key), other.value(key)) }
}

// Whether this branch's buffer, and each one below it, holds at most `limit` messages.
pub spec fn Branch.buffers_fit(self, limit: Int) -> Bool {
  @waiting <= limit and every child in @children { child.node.buffers_fit(limit) }
}

spec fn Node.buffers_fit(self, limit: Int) -> Bool {
  if self is :branch(branch) { branch.buffers_fit(limit) } else { true }
}

spec fn Branch.lower_buffers_fit(self, limit: Int) -> Bool {
  every child in @children { child.node.buffers_fit(limit) }
}

// The same, but one child's own buffer may be too full.
spec fn Branch.lower_buffers_fit_except(self, at: Int, limit: Int) -> Bool {
  every i, child in @children {
    if child.node is :branch(branch) {
      branch.lower_buffers_fit(limit) and (i == at or branch.waiting <= limit)
    }
  }
}

// Whether all the keys, pivots and messages in and below this branch are within the bound.
spec fn Branch.obeys(self, bound: Bound<K>) -> Bool {
  (every pivot in @pivots { bound.admits_pivot(pivot) })
    and every child in @children { child.obeys(bound) }
}

spec fn Child.obeys(self, bound: Bound<K>) -> Bool { @batch.obeys(bound) and @node.obeys(bound) }

spec fn Node.obeys(self, bound: Bound<K>) -> Bool {
  match self {
    :leaf(leaf) => leaf.obeys(bound)
    :branch(branch) => branch.obeys(bound)
  }
}

// Whether each shortcut that hasn't ended leads to its key.
pub spec fn Branch.agrees_with<K: Key + Ordered + Copy + Owned, U: Update>(
  self,
  shortcuts: Shortcuts<K>,
) -> Bool {
  shortcuts.is_caught_up(@tags) and every key in shortcuts.keys() {
    if shortcuts.find(key, @tags) is some(target) {
      @children.get(target.child)?.node is some(:leaf(leaf))
        and target.slot < leaf.size()
        and leaf.key_in(target.slot) == key
    } else {
      true
    }
  }
}
