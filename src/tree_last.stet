// Finding the last entry of a range.

part of tree

// Returns the last entry that a range has after the writes above this branch. The range can't be
// empty. It goes backward through the children, and stops at the first that has an entry.
internal fn Branch.last(
  self,
  take range: Range<K>,
  above: Above<K, U>,
  edit nodes_touched: Int,
) -> Entry<K, U.Value>? {
  proved require not range.is_empty()
  claim is_last(result, old range, key => above.effect(key, @value(key)))

  nodes_touched += 1
  var visited = @children.size
  loop {
    invariant range.begins(old range)
    invariant every key: K {
      if (old range).covers(key) and not range.covers(key) {
        above.effect(key, @value(key)) is none
      }
    }

    at = @route_end(range)
    child = @children[at]
    above_child = Above.batch(child.batch, above)
    var part = copy range
    is_deleted = above_child.keep_last_part(edit part)
    found = match child.node {
      // Nothing that's stored here matters, so this passes any number of children unvisited.
      _ if is_deleted => above_child.last_in_leaf(Leaf.new(), Batch.new(), part)
      :leaf(leaf) => {
        // Deletions may cut one visit to a leaf into several parts.
        if at < visited { nodes_touched += 1 }
        visited = at
        spec uncut = part
        part = part.at_least(@pivots.get(at - 1))
        proof stays_uncut(above_child, uncut, part)
        prove every key: K { not part.covers(key) or owner(@pivots, key) == at }
        above_child.last_in_leaf(leaf, child.batch, part)
      }
      :branch(branch) => {
        // It gets all of its share of the range, so that it's only visited once.
        part = range.at_least(@pivots.get(at - 1))
        prove every key: K { not part.covers(key) or owner(@pivots, key) == at }
        branch.last(part, above_child, edit nodes_touched)
      }
    }

    prove part.ends(range)
    prove is_last(found, part, key => above.effect(key, @value(key)))
    if found is not none { return found }
    range = try range.before(part)
  }
}
