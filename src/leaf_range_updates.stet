// Applying an update to each of a leaf's entries in a range.

part of leaf

// It goes backward, so that a removal doesn't change the positions that are still to be updated.
// Once it has removed many entries, it's likely to remove more, so it rebuilds the leaf instead.
fn Leaf.update_range(edit self, range: Range<K>, update: U) {
  claim every key: K {
    before = (old self).value(key)
    identical(
      @value(key),
      if before is not none and range.covers(key) { outcome(update, before) } else { before },
    )
  }

  claim @size() < old @size() or @keys == old @keys

  (first, after) = @span(range)
  size = @size()
  for at in reverse first..after {
    invariant at <= @size() and every i in 0..at { @key_at(i) == (old self).key_at(i) }
    invariant @is_updated(old self, at, after, update)

    @edit_entry(at, (take value) => update.apply(value))
    if size - @size() == min_rebuilt { return @rebuild_updated(first, at, update) }
  }
}

// Updates the entries from `start` up to `end`, in the same time however many that removes.
fn Leaf.rebuild_updated(edit self, start: Size, end: Size, update: U) {
  claim @is_updated(old self, start, end, update) and @size() <= old @size()

  order = copy @order
  var parts = @take_apart()
  for at in start..end {
    invariant parts.values.size == order.size and every i, slot in order {
      before = some((old @values)[slot])
      identical(parts.values[slot], if start <= i < at { outcome(update, before) } else { before })
    }

    slot = order[at]
    parts.values[slot] = update.apply(parts.values[slot].take())
  }

  kept = order.filter(slot => parts.values[slot] is not none)
  self = parts.pick(kept)
}

// Whether this leaf is the other after an update to each entry from `start` up to `end`.
spec fn Leaf.is_updated(self, before: Leaf<K, U>, start: Int, end: Int, update: U) -> Bool {
  (every key: K { @value(key) is none or before.value(key) is not none })
    and every at in 0..before.size() {
      value = some(before.value_at(at))
      identical(
        @value(before.key_at(at)),
        if start <= at < end { outcome(update, value) } else { value },
      )
    }
}
