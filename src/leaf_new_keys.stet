// Adding a batch's new keys to a leaf, all in one pass.

part of leaf

// An update whose key isn't in the leaf, by its index in the batch, and the position where that key
// would go.
data Fresh { index: u32, position: u32 }

// Applies the updates whose keys are new, and leaves the other entries as they are.
fn Leaf.add_fresh(edit self, updates: [KeyedUpdate<K, U>], take fresh: List<Fresh>) {
  proved require @are_fresh(updates, fresh)
  proved require @size() + fresh.size <= max_slots
  claim @keeps_slots_of(old self) and @size() <= old @size() + (old fresh).size
  claim every key: K {
    identical(@value(key), (old self).value(key) else replay_updates(updates, key, none))
  }

  if fresh.is_empty() { return }
  sort_fresh(edit fresh, updates, @size())
  proof sorted_by_key(self, updates, old fresh, fresh)
  @make_room(fresh.size)
  positions = push_entries(edit @keys, edit @values, updates, fresh)
  insert_slots(edit @order, positions)
  proof merge_is_ordered(old self, @keys, @order, positions)
}

// Gives each new key the next slot, unless its updates leave it missing. Returns those keys'
// positions.
inline fn push_entries<K: Ordered + Copy + Owned, U: Update>(
  edit keys: List<K>,
  edit values: List<U.Value>,
  updates: [KeyedUpdate<K, U>],
  fresh: [Fresh],
) -> List<u32> {
  spec start = old keys.size
  spec picks = fresh_picks(fresh)

  proved require values.size == keys.size and is_by_key(fresh, updates)
  claim keys.size == start + result.size and values.size == keys.size and result.size <= fresh.size
  claim keys[..start] == old keys and identical(values[..start], old values)
  claim are_entries_of(keys[start..], values[start..], result, updates, fresh, fresh.size)

  var positions = List<u32>(), at = 0
  positions.reserve_exact(fresh.size)
  while at < fresh.size {
    invariant 0 <= positions.size <= at <= fresh.size
    invariant at == 0
      or at == fresh.size
      or updates[fresh[at - 1].index].key < updates[fresh[at].index].key
    invariant are_entries_of(keys[start..], values[start..], positions, updates, fresh, at)

    spec run = at
    position = fresh[at].position
    first = updates[fresh[at].index]
    var value = first.update.apply(none)
    at += 1
    while at < fresh.size and updates[fresh[at].index].key == first.key {
      invariant identical(value, replay_picks(updates, picks, at, first.key, none))

      value = updates[fresh[at].index].update.apply(value)
      at += 1
    }

    prove every key: K {
      key == first.key
        or identical(
          replay_picks(updates, picks, at, key, none),
          replay_picks(updates, picks, run, key, none),
        )
    }

    if take value is some(added) {
      keys.push(first.key)
      values.push(added)
      positions.push(position)
    }
  }

  positions
}

// Whether there are enough new keys to pay for a pass over all of the leaf's positions.
fn is_dense(fresh_count: Size, leaf_size: Size) -> Bool { fresh_count * 16 > leaf_size }

// Puts the next unused slots in the order, one in front of each of these ascending positions.
fn insert_slots(edit order: List<Slot>, positions: [u32]) {
  proved require are_positions_in(positions, order.size)
  proved require order.size + positions.size <= max_slots
  claim is_spread(order, old order, positions, 0)
  claim every i, position in positions { order[position + i] == old order.size + i }

  old_size = order.size
  order.grow_by(positions.size, 0)
  if is_dense(positions.size, old_size) {
    var added_before = List.filled(old_size + 1, u16(0)), shift = positions.size
    for done, position in positions {
      invariant every at, added in added_before {
        added == positions[..done].count(other => other == at)
      }

      added_before[position] += 1
    }

    for at in reverse 0..old_size {
      invariant shift == shift_of(positions, at)
      invariant is_spread(order, old order, positions, at)

      proof shifts_add(positions, at + 1)
      shift -= added_before[at + 1]
      order[at + shift] = order[at]
    }
  } else {
    var end = old_size
    for i, position in reverse positions {
      invariant end == if i == positions.size { old_size } else { Int(positions[i]) }
      invariant is_spread(order, old order, positions, end)

      order.copy_items(position, position + i + 1, end - position)
      end = position
    }
  }

  for i, position in positions {
    invariant is_spread(order, old order, positions, 0)
    invariant every done in 0..i { order[positions[done] + done] == old_size + done }

    order[position + i] = new_slot(old_size + i)
  }
}

// The rest of this file is for claims and proofs.

// Whether these are all of the updates whose keys the leaf lacks, in the batch's order.
spec fn Leaf.are_fresh(self, updates: [KeyedUpdate<K, U>], fresh: [Fresh]) -> Bool {
  is_in_batch_order(fresh)
    and (every item in fresh {
      item.index < updates.size and @is_gap_for(updates[item.index].key, item.position)
    })
    and every i, keyed in updates {
      @value(keyed.key) is not none or fresh.any(item => item.index == i)
    }
}

// Whether a key is between the entry at this position and the one before.
spec fn Leaf.is_gap_for(self, key: K, position: Int) -> Bool {
  0 <= position <= @order.size
    and (position == 0 or @keys[@order[position - 1]] < key)
    and (position == @order.size or key < @keys[@order[position]])
}

spec fn fresh_picks(fresh: [Fresh]) -> [Int] { fresh.map(item => Int(item.index)) }

spec fn is_by_key<K: Ordered, U>(fresh: [Fresh], updates: [KeyedUpdate<K, U>]) -> Bool {
  (every item in fresh { item.index < updates.size }) and every j in 0..fresh.size {
    every i in 0..j { applies_before(fresh[i], fresh[j], updates) }
  }
}

// Whether these are the entries that the first `count` new keys' updates make, in order of key.
spec fn are_entries_of<K: Ordered + Copy + Owned, U: Update>(
  keys: [K],
  values: [U.Value],
  positions: [u32],
  updates: [KeyedUpdate<K, U>],
  fresh: [Fresh],
  count: Int,
) -> Bool {
  keys.size == values.size
    and keys.size == positions.size
    and 0 <= count <= fresh.size
    and keys.strictly_sorted((a, b) => a < b)
    and (every i, key in keys {
      identical(replay_picks(updates, fresh_picks(fresh), count, key, none), some(values[i]))
        and any at in 0..count {
          updates.get(fresh[at].index)?.key == key and fresh[at].position == positions[i]
        }
    })
    and every key: K {
      replay_picks(updates, fresh_picks(fresh), count, key, none) is none or keys.has(key)
    }
}

// Updates that are sorted by position, and by key where those tie, are sorted by key.
proof fn sorted_by_key<K: Ordered + Copy + Owned, U: Update>(
  leaf: Leaf<K, U>,
  updates: [KeyedUpdate<K, U>],
  fresh: [Fresh],
  sorted: [Fresh],
) {
  require leaf.are_fresh(updates, fresh) and has_same_items(sorted, fresh)
  require is_by_position(sorted) and are_ties_sorted(sorted, updates)
  claim is_by_key(sorted, updates)
  claim every item in sorted { leaf.is_gap_for(updates[item.index].key, item.position) }
  claim every key: K {
    leaf.value(key) is not none
      or identical(
        replay_picks(updates, fresh_picks(sorted), sorted.size, key, none),
        replay_updates(updates, key, none),
      )
  }

  prove every key: K {
    leaf.value(key) is not none
      or identical(
        replay_picks(updates, fresh_picks(sorted), sorted.size, key, none),
        replay_updates(updates, key, none),
      )
  } by {
    picks_replay(updates, fresh_picks(sorted), key, none)
  }
}

spec fn are_positions_in(positions: [u32], size: Int) -> Bool {
  (every position in positions { position <= size }) and positions.sorted((a, b) => a < b)
}

// How many new slots go in front of the one that's at this position now.
spec fn shift_of(positions: [u32], at: Int) -> Int {
  opaque

  require positions.sorted((a, b) => a < b)
  claim 0 <= result <= positions.size
  claim every i, position in positions { (position <= at) == (i < result) }

  positions.find_where(position => at < position) else positions.size
}

proof fn shifts_add(positions: [u32], at: Int) {
  require positions.sorted((a, b) => a < b)
  claim shift_of(positions, at) - shift_of(positions, at - 1)
    == positions.count(position => position == at)
}

// Whether the slots from position `from` on have moved up to make way for the new ones.
spec fn is_spread(order: [Slot], before: [Slot], positions: [u32], from: Int) -> Bool {
  are_positions_in(positions, before.size)
    and order.size == before.size + positions.size
    and every at, slot in before {
      order[if at < from { at } else { at + shift_of(positions, at) }] == slot
    }
}

// Each new slot has gone in the gap for its key, so the order sorts all of the keys.
proof fn merge_is_ordered<K: Ordered + Copy + Owned, U: Update>(
  leaf: Leaf<K, U>,
  keys: [K],
  order: [Slot],
  positions: [u32],
) {
  spec size = leaf.keys.size

  require keys.size == size + positions.size and keys[..size] == leaf.keys
  require keys[size..].strictly_sorted((a, b) => a < b)
  require every i, position in positions { leaf.is_gap_for(keys[size + i], position) }
  require is_spread(order, leaf.order, positions, 0)
  require every i, position in positions { order[position + i] == size + i }

  claim is_ordered(keys, order)

  // Each position has either a new slot, or an old one that has moved up.
  prove every at in 0..order.size {
    added = added_below(positions, at)
    if added < positions.size and positions[added] + added == at {
      order[at] == size + added
    } else {
      0 <= at - added < size
        and shift_of(positions, at - added) == added
        and order[at] == leaf.order[at - added]
    }
  }
}

// How many of the new slots are in front of a position in the new order.
spec fn added_below(positions: [u32], at: Int) -> Int {
  opaque

  require positions.sorted((a, b) => a < b)
  claim 0 <= result <= positions.size
  claim every i, position in positions { (position + i < at) == (i < result) }

  range_list(0, positions.size).find_where(i => at <= positions[i] + i) else positions.size
}
