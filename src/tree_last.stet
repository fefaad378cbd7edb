// Finding the last entry of a range.

part of tree

// Returns the last entry that a range has after the writes above this branch. The range can't be
// empty. It goes backward through the children, and stops at the first that has an entry.
internal fn Branch.last(
  self,
  take range: Range<K>,
  above: Above<K, U>,
  edit nodes_touched: Int,
) -> Entry<K, U.Value>? {
  proved require not range.is_empty()
  claim is_last(result, old range, key => above.effect(key, @value(key)))

  // Unless it passes a stored key, it takes two paths down at most. One is enough if all of the
  // stored keys are on one side of the range's end.
  claim if @has_no_empty_leaf() and not @passes_stored(old range, result) {
    nodes_touched - old nodes_touched
      <= 1 + if @is_beside((old range).end) { @level } else { 2 * @level }
  }

  claim if @level == 1 { nodes_touched - old nodes_touched <= 1 + @children.size }

  spec top = @route_end(range)
  nodes_touched += 1
  var visited: Size = @children.size
  loop {
    invariant range.begins(old range)
    invariant every key: K {
      if (old range).covers(key) and not range.covers(key) {
        above.effect(key, @value(key)) is none
      }
    }

    invariant @route_end(range) <= visited <= @children.size
    invariant if @level == 1 {
      nodes_touched - old nodes_touched <= 1 + @children.size - visited
    } else {
      visited == @children.size
    }

    invariant if @has_no_empty_leaf() and @stores_only_in(range, old range) {
      nodes_touched - old nodes_touched
        <= 1 + Int(visited == @route_end(range)) + if @route_end(range) < top { @level } else { 0 }
    }

    proof is_near_end(self, range, old range)
    var part = copy range
    found = @last_in_part(edit part, above, edit visited, edit nodes_touched)
    prove if not @passes_stored(old range, found) {
      @stores_only_in(range, old range) and not @passes_stored(part, found)
    }

    if found is not none { return found }
    spec searched = range
    range = try range.before(part)
    prove if @stores_only_in(range, old range) {
      @stores_only_in(searched, old range) and not @passes_stored(part, found)
    }

    proof is_near_end(self, range, old range)
    proof is_near_end(self, range, searched)
  }
}

// Shortens a range to a last part that's either all deleted or all in one child, and returns that
// part's last entry. `visited` is the last leaf that was read, so that a leaf counts once however
// many parts it's cut into.
fn Branch.last_in_part(
  self,
  edit part: Range<K>,
  above: Above<K, U>,
  edit visited: Size,
  edit nodes_touched: Int,
) -> Entry<K, U.Value>? {
  spec top = @route_end(old part)

  proved require not part.is_empty()
  claim part.ends(old part)
  claim is_last(result, part, key => above.effect(key, @value(key)))
  claim (nodes_touched == old nodes_touched and visited == old visited)
    or if @level == 1 {
      visited == top and nodes_touched == old nodes_touched + Int(top < old visited)
    } else {
      visited == old visited
        and (part.start == (old part).start or (top > 0 and part.start == @pivots[top - 1]))
    }

  claim if @has_no_empty_leaf() and not @passes_stored(part, result) {
    is_one_path =
      @children[top].node.is_beside(part.end) or (result is none and part.start != (old part).start)
    nodes_touched - old nodes_touched <= if is_one_path { @level } else { 2 * @level - 1 }
  }

  at = @route_end(part)
  child = @children[at]
  prove every key: K {
    child.node.stores(key) == (@stores(key) and owner(@pivots, key) == at)
  } by {
    stored_by_owner(self, at, key)
  }

  above_child = Above.batch(child.batch, above)
  share = part.at_least(@pivots.get(at - 1))
  prove every key: K {
    not part.covers(key) or share.covers(key) == (owner(@pivots, key) == at)
  }

  // Nothing that's stored under a deletion matters, so this passes any number of children
  // unvisited.
  if above_child.keep_last_part(edit part) {
    prove every key: K {
      not part.covers(key)
        or identical(above.effect(key, @value(key)), above_child.effect(key, none))
    } by {
      if at > 0 {
        replay_outside(child.batch.messages, :at_least(@pivots[at - 1]), key, @value(key))
      }

      prove not part.covers(key)
        or share.covers(key)
        or identical(above_child.effect(key, @value(key)), above.effect(key, @value(key)))
    }

    return above_child.last_in_leaf(Leaf.new(), Batch.new(), part)
  }

  match child.node {
    :leaf(leaf) => {
      if at < visited { nodes_touched += 1 }
      visited = at
      spec uncut = part
      part = part.at_least(share.start)
      proof stays_uncut(above_child, uncut, part)
      above_child.last_in_leaf(leaf, child.batch, part)
    }
    :branch(branch) => {
      // A branch gets its whole share, so that it's only visited once.
      part = share
      branch.last(part, above_child, edit nodes_touched)
    }
  }
}

// The rest of this file is for claims and proofs.

// Whether a leaf has the key, even if a waiting write will remove it.
pub spec fn Branch.stores(self, key: K) -> Bool { @children[owner(@pivots, key)].node.stores(key) }

spec fn Node.stores(self, key: K) -> Bool {
  match self {
    :leaf(leaf) => leaf.value(key) is not none
    :branch(branch) => branch.stores(key)
  }
}

// Whether the range has a stored key beyond what was found.
pub spec fn Branch.passes_stored(self, range: Range<K>, found: Entry<K, U.Value>?) -> Bool {
  any key: K {
    range.covers(key) and @stores(key) and not (found is some(entry) and key <= entry.key)
  }
}

// Whether a part of a range has all of that range's stored keys.
spec fn Branch.stores_only_in(self, part: Range<K>, whole: Range<K>) -> Bool {
  every key: K {
    if @stores(key) and whole.covers(key) { part.covers(key) }
  }
}

// Whether all of the stored keys are below `end`, or none of them is.
spec fn Branch.is_beside(self, end: K?) -> Bool {
  limit = end else return true
  (every key: K { not @stores(key) or key < limit })
    or every key: K { not @stores(key) or limit <= key }
}

spec fn Node.is_beside(self, end: K?) -> Bool {
  if self is :branch(branch) { branch.is_beside(end) } else { true }
}

pub spec fn Branch.has_no_empty_leaf(self) -> Bool {
  every child in @children { child.node.has_no_empty_leaf() }
}

spec fn Node.has_no_empty_leaf(self) -> Bool {
  match self {
    :leaf(leaf) => leaf.size() > 0
    :branch(branch) => branch.has_no_empty_leaf()
  }
}

// Only a tree's only leaf can be empty.
pub proof fn leaves_are_filled<K: Ordered + Copy + Owned, U: Update>(
  branch: Branch<K, U>,
  limits: Limits,
) {
  require branch.is_settled(limits)
  claim branch.has_no_empty_leaf() or branch.children.size == 1

  if branch.children.size == 1 { return }
  prove every child in branch.children { child.node.has_no_empty_leaf() } by {
    if child.node is :branch(inner) { leaves_are_filled(inner, limits) }
  }
}

// With nothing waiting, each stored key has a value.
pub proof fn stored_is_live<K: Ordered + Copy + Owned, U: Update>(branch: Branch<K, U>, key: K) {
  claim if branch.is_drained() and branch.stores(key) { branch.value(key) is not none }

  if branch.children[owner(branch.pivots, key)].node is :branch(inner) {
    stored_is_live(inner, key)
  }
}

proof fn stored_is_admitted<K: Ordered + Copy + Owned, U: Update>(
  node: Node<K, U>,
  bound: Bound<K>,
  key: K,
) {
  claim if node.is_within(bound) and node.stores(key) { bound.admits(key) }

  if node is :branch(branch) {
    stored_is_admitted(branch.children[owner(branch.pivots, key)].node, bound, key)
  }
}

proof fn stored_by_owner<K: Ordered + Copy + Owned, U: Update>(
  branch: Branch<K, U>,
  at: Int,
  key: K,
) {
  require 0 <= at < branch.children.size
  claim if branch.children[at].node.stores(key) { owner(branch.pivots, key) == at }

  node = branch.children[at].node
  if at > 0 {
    stored_is_admitted(node, :at_least(branch.pivots[at - 1]), key)
  }

  if at < branch.pivots.size { stored_is_admitted(node, :below(branch.pivots[at]), key) }
}

proof fn child_stores_key<K: Ordered + Copy + Owned, U: Update>(branch: Branch<K, U>, at: Int) {
  require 0 <= at < branch.children.size and branch.has_no_empty_leaf()
  claim any key: K { branch.stores(key) and owner(branch.pivots, key) == at }

  node = branch.children[at].node
  prove every key: K {
    not node.stores(key) or (branch.stores(key) and owner(branch.pivots, key) == at)
  } by {
    stored_by_owner(branch, at, key)
  }

  match node {
    :leaf(leaf) => { prove node.stores(leaf.key_at(0)) }
    :branch(inner) => child_stores_key(inner, 0)
  }
}

// A search that has passed no stored key hasn't passed a whole child.
proof fn is_near_end<K: Ordered + Copy + Owned, U: Update>(
  branch: Branch<K, U>,
  rest: Range<K>,
  whole: Range<K>,
) {
  spec at = branch.route_end(rest)
  spec top = branch.route_end(whole)

  require rest.begins(whole) and not whole.is_empty()

  claim at <= top
  claim if branch.has_no_empty_leaf() and branch.stores_only_in(rest, whole) {
    top - at <= Int(not branch.is_beside(whole.end))
  }

  claim if branch.stores_only_in(rest, whole) and (at < top or branch.is_beside(whole.end)) {
    branch.children[at].node.is_beside(rest.end)
  }

  prove every key: K {
    not branch.children[at].node.stores(key)
      or (branch.stores(key) and owner(branch.pivots, key) == at)
  } by {
    stored_by_owner(branch, at, key)
  }

  if top > 0 and branch.has_no_empty_leaf() {
    child_stores_key(branch, top - 1)
    child_stores_key(branch, top)
  }
}
