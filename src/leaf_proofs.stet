// The words that a leaf's claims use, and the lemmas that prove them. Nothing here runs.

part of leaf

// Whether these are slots of keys that strictly ascend.
spec fn is_ascending<K: Ordered>(keys: [K], slots: [Slot]) -> Bool {
  (every slot in slots { slot < keys.size }) and every j in 0..slots.size {
    every i in 0..j { keys[slots[i]] < keys[slots[j]] }
  }
}

// Whether `order` sorts all of the keys.
spec fn is_ordered<K: Ordered>(keys: [K], order: [Slot]) -> Bool {
  order.size == keys.size and is_ascending(keys, order)
}

// An order has no slot twice, so it has room for no gap, and no two keys are equal.
proof fn lists_each_slot<K: Ordered>(keys: [K], order: [Slot]) {
  require is_ordered(keys, order)
  claim every slot in 0..keys.size {
    any at in 0..order.size { order[at] == slot }
  }

  claim keys.all_distinct(key => key)

  pigeonhole_in_range(order, slot => Int(slot), 0, keys.size)
}

// Whether each key that the other leaf has is still in the same slot.
pub spec fn Leaf.keeps_slots_of(self, other: Leaf<K, U>) -> Bool {
  other.keys.size <= @keys.size and every slot, key in other.keys { @keys[slot] == key }
}

// The item that was in a slot before the last one took the place of a removed one.
spec fn after_removal<T: Exact>(items: [T], removed: Int, slot: Int) -> T? {
  if slot == removed {
    none
  } else {
    items.get(if slot == items.size { removed } else { slot })
  }
}

// Whether this leaf has the other's entries, except for `count` of them from the position `first`.
spec fn Leaf.is_without(self, whole: Leaf<K, U>, first: Int, count: Int) -> Bool {
  0 <= count
    and @size() == whole.size() - count
    and 0 <= first <= @size()
    and every at in 0..@size() {
      slot = whole.order[if at < first { at } else { at + count }]
      @keys[@order[at]] == whole.keys[slot] and identical(@values[@order[at]], whole.values[slot])
    }
}

proof fn removed_positions<K: Ordered + Copy + Owned, U: Update>(
  whole: Leaf<K, U>,
  rest: Leaf<K, U>,
  first: Int,
  count: Int,
) {
  require rest.is_without(whole, first, count)
  claim every key: K {
    rest.value(key) is none or identical(rest.value(key), whole.value(key))
  }

  claim every at in 0..whole.size() {
    (rest.value(whole.key_at(at)) is none) == (first <= at < first + count)
  }

  prove every at in first + count..whole.size() { rest.key_at(at - count) == whole.key_at(at) }
}

// Whether these are all of the updates whose keys the leaf has, in the batch's order.
spec fn Leaf.are_known(self, updates: [KeyedUpdate<K, U>], known: [Known]) -> Bool {
  @has_keys_of(updates, known)
    and (every j in 0..known.size {
      every i in 0..j { known[i].index < known[j].index }
    })
    and every i, keyed in updates {
      @value(keyed.key) is none or known.any(found => found.index == i)
    }
}

// Whether each of these updates' keys is in the slot that was found for it.
pub spec fn Leaf.has_keys_of(self, updates: [KeyedUpdate<K, U>], known: [Known]) -> Bool {
  are_in_slots(@keys, updates, known)
}

spec fn are_in_slots<K: Ordered, U>(
  keys: [K],
  updates: [KeyedUpdate<K, U>],
  known: [Known],
) -> Bool {
  every found in known {
    found.index < updates.size
      and found.slot < keys.size
      and keys[found.slot] == updates[found.index].key
  }
}

spec fn known_picks(known: [Known]) -> [Int] { known.map(found => Int(found.index)) }

// The value that a key should have after the first `count` of some updates, which are picked from a
// batch by their indexes.
spec fn replay_picks<K: Ordered + Copy + Owned, U: Update>(
  updates: [KeyedUpdate<K, U>],
  picks: [Int],
  count: Int,
  key: K,
  value: U.Value?,
) -> U.Value? {
  if count <= 0 { return value }
  before = replay_picks(updates, picks, count - 1, key, value)
  if is_pick_for(updates, picks, count - 1, key) {
    outcome(updates[picks[count - 1]].update, before)
  } else {
    before
  }
}

spec fn is_pick_for<K: Ordered, U>(
  updates: [KeyedUpdate<K, U>],
  picks: [Int],
  at: Int,
  key: K,
) -> Bool {
  0 <= at < picks.size and 0 <= picks[at] < updates.size and updates[picks[at]].key == key
}

// Updates to other keys do nothing to this one.
proof fn picks_skip<K: Ordered + Copy + Owned, U: Update>(
  updates: [KeyedUpdate<K, U>],
  picks: [Int],
  start: Int,
  end: Int,
  key: K,
  value: U.Value?,
) {
  require 0 <= start <= end and every at in start..end { not is_pick_for(updates, picks, at, key) }
  decreases end
  claim identical(
    replay_picks(updates, picks, end, key, value),
    replay_picks(updates, picks, start, key, value),
  )

  if start < end { picks_skip(updates, picks, start, end - 1, key, value) }
}

// Updates can be applied in any order that has each of one key's once, and doesn't swap two of
// them.
proof fn picks_replay<K: Ordered + Copy + Owned, U: Update>(
  updates: [KeyedUpdate<K, U>],
  picks: [Int],
  key: K,
  value: U.Value?,
) {
  require every i, keyed in updates { keyed.key != key or picks.has(i) }
  require keeps_order_of(updates, picks, key)
  claim identical(
    replay_picks(updates, picks, picks.size, key, value),
    replay_updates(updates, key, value),
  )

  picks_replay_to(updates, picks, picks.size, updates.size, key, value)
}

spec fn keeps_order_of<K: Ordered, U>(updates: [KeyedUpdate<K, U>], picks: [Int], key: K) -> Bool {
  every j in 0..picks.size {
    every i in 0..j {
      if is_pick_for(updates, picks, i, key) and is_pick_for(updates, picks, j, key) {
        picks[i] < picks[j]
      }
    }
  }
}

proof fn picks_replay_to<K: Ordered + Copy + Owned, U: Update>(
  updates: [KeyedUpdate<K, U>],
  picks: [Int],
  count: Int,
  end: Int,
  key: K,
  value: U.Value?,
) {
  require 0 <= count <= picks.size and 0 <= end <= updates.size
  require keeps_order_of(updates, picks, key)
  require every i in 0..end {
    updates[i].key != key or any at in 0..count { picks[at] == i }
  }

  require every at in 0..count { not is_pick_for(updates, picks, at, key) or picks[at] < end }
  decreases count + end
  claim identical(
    replay_picks(updates, picks, count, key, value),
    replay_updates(updates[..end], key, value),
  )

  if count > 0 and not is_pick_for(updates, picks, count - 1, key) {
    picks_replay_to(updates, picks, count - 1, end, key, value)
  } else if end > 0 and updates[end - 1].key != key {
    picks_replay_to(updates, picks, count, end - 1, key, value)
  } else if count > 0 {
    picks_replay_to(updates, picks, count - 1, end - 1, key, value)
  }
}

// Once a leaf has a batch's new keys, the updates to its old ones finish the batch's work.
proof fn known_replay<K: Ordered + Copy + Owned, U: Update>(
  leaf: Leaf<K, U>,
  grown: Leaf<K, U>,
  updates: [KeyedUpdate<K, U>],
  known: [Known],
) {
  spec picks = known_picks(known)

  require leaf.are_known(updates, known)
  require every key: K {
    identical(grown.value(key), leaf.value(key) else replay_updates(updates, key, none))
  }

  claim every key: K {
    identical(
      replay_picks(updates, picks, known.size, key, grown.value(key)),
      replay_updates(updates, key, leaf.value(key)),
    )
  } by {
    if leaf.value(key) is none {
      picks_skip(updates, picks, 0, known.size, key, grown.value(key))
    } else {
      picks_replay(updates, picks, key, leaf.value(key))
    }
  }
}

// An update by slot applies to the key in that slot, and to no other.
pub proof fn slot_update_applies<K: Ordered + Copy + Owned, U: Update>(
  leaf: Leaf<K, U>,
  before: Batch<K, U>,
  after: Batch<K, U>,
  slot: Slot,
  keyed: KeyedUpdate<K, U>,
) {
  require slot < leaf.size() and leaf.key_in(slot) == keyed.key
  require after.slots == before.slots + [slot]
  require identical(after.slot_updates, before.slot_updates + [keyed.update])
  claim every key: K {
    identical(leaf.value_under(key, after), keyed.effect(key, leaf.value_under(key, before)))
  }
}
