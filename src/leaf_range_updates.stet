// Applying an update to each of a leaf's entries in a range.

part of leaf

// It goes backward, so that a removal doesn't move the entries that are still to be updated.
fn Leaf.update_range(edit self, range: Range<K>, update: U) {
  (first, after) = @span(range)
  size = @size()
  for at in reverse first..after {
    @edit_entry(at, (take value) => update.apply(value))
    if size - @size() == min_rebuilt { return @rebuild_updated(first, at, update) }
  }
}

// Updates the entries from `start` up to `end`, in the same time however many that removes.
fn Leaf.rebuild_updated(edit self, start: Size, end: Size, update: U) {
  order = copy @order
  var parts = @take_apart()
  for slot in order[start..end] { parts.values[slot] = update.apply(parts.values[slot].take()) }
  kept = order.filter(slot => parts.values[slot] is not none)
  self = parts.pick(kept)
}
