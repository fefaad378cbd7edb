// The words that a leaf's claims use, and the lemmas that prove them. Nothing here runs.

part of leaf

// Whether these are slots of keys that strictly ascend.
spec fn is_ascending<K: Ordered>(keys: [K], slots: [Slot]) -> Bool {
  (every slot in slots { slot < keys.size }) and every j in 0..slots.size {
    every i in 0..j { keys[slots[i]] < keys[slots[j]] }
  }
}

// Whether `order` sorts all of the keys.
spec fn is_ordered<K: Ordered>(keys: [K], order: [Slot]) -> Bool {
  order.size == keys.size and is_ascending(keys, order)
}

// An order has no slot twice, so it has room for no gap, and no two keys are equal.
proof fn lists_each_slot<K: Ordered>(keys: [K], order: [Slot]) {
  require is_ordered(keys, order)
  claim every slot in 0..keys.size {
    any at in 0..order.size { order[at] == slot }
  }

  claim keys.all_distinct(key => key)

  pigeonhole_in_range(order, slot => Int(slot), 0, keys.size)
}

// Whether each key that the other leaf has is still in the same slot.
pub spec fn Leaf.keeps_slots_of(self, other: Leaf<K, U>) -> Bool {
  other.keys.size <= @keys.size and every slot, key in other.keys { @keys[slot] == key }
}

// The item that was in a slot before the last one took the place of a removed one.
spec fn after_removal<T: Exact>(items: [T], removed: Int, slot: Int) -> T? {
  if slot == removed {
    none
  } else {
    items.get(if slot == items.size { removed } else { slot })
  }
}

// Whether this leaf has the other's entries, except for `count` of them from the position `first`.
spec fn Leaf.is_without(self, whole: Leaf<K, U>, first: Int, count: Int) -> Bool {
  0 <= count
    and @size() == whole.size() - count
    and 0 <= first <= @size()
    and every at in 0..@size() {
      slot = whole.order[if at < first { at } else { at + count }]
      @keys[@order[at]] == whole.keys[slot] and identical(@values[@order[at]], whole.values[slot])
    }
}

proof fn removed_positions<K: Ordered + Copy + Owned, U: Update>(
  whole: Leaf<K, U>,
  rest: Leaf<K, U>,
  first: Int,
  count: Int,
) {
  require rest.is_without(whole, first, count)
  claim every key: K {
    rest.value(key) is none or identical(rest.value(key), whole.value(key))
  }

  claim every at in 0..whole.size() {
    (rest.value(whole.key_at(at)) is none) == (first <= at < first + count)
  }

  prove every at in first + count..whole.size() { rest.key_at(at - count) == whole.key_at(at) }
  prove every at in 0..first { rest.key_at(at) == whole.key_at(at) }
}
