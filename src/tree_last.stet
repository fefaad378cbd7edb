// Finding the last entry of a range.

part of tree

// Returns the last entry that a range has after the writes above this branch. The range can't be
// empty. It goes backward through the children, and stops at the first that has an entry.
internal fn Branch.last(
  self,
  take range: Range<K>,
  above: Above<K, U>,
  edit nodes_touched: Int,
) -> Entry<K, U.Value>? {
  nodes_touched += 1
  loop {
    at = @route_end(range)
    child = @children[at]
    above_child = Above.batch(child.batch, above)
    part = range.at_least(@pivots.get(at - 1))
    found = match child.node {
      :leaf(leaf) => {
        nodes_touched += 1
        above_child.last_in_leaf(leaf, child.batch, part)
      }
      :branch(branch) => branch.last(part, above_child, edit nodes_touched)
    }

    if found is not none { return found }
    range = try range.before(part)
  }
}
