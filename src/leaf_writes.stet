// Applying writes to a leaf.

part of leaf

// An update whose key is already in the leaf, by its index in the batch.
pub data Known { index: u32, slot: Slot }

// Removing this many entries one by one takes about as long as rebuilding the leaf without them.
const min_rebuilt = 32

// Fewer updates than this are quicker to apply one by one.
const min_searched_together = 8

// Applies a whole batch. Returns which of its keyed updates were for keys that the leaf had, or
// none if an entry may have changed slot.
internal fn Leaf.receive(edit self, batch: Batch<K, U>) -> List<Known>? {
  proved require every slot in batch.slots { slot < @size() }
  proved require @size() + batch.size <= max_slots
  claim every key: K {
    identical(@value(key), batch.effect(key, (old self).value_under(key, batch)))
  }

  claim every restriction: Restriction<K> {
    if (old self).obeys(restriction) and batch.obeys(restriction) { @obeys(restriction) }
  }

  claim @size() <= old @size() + batch.size
  claim if result is some(known) {
    @keeps_slots_of(old self) and @has_keys_of(batch.updates, known)
  }

  has_kept_slots = @apply_slot_updates(batch)
  known = @apply_updates(batch.updates)
  @prefetch_for(batch.messages.size)
  spec updated = self
  var has_removed = false
  for done, message in batch.messages {
    invariant every key: K {
      identical(@value(key), replay(batch.messages[..done], key, updated.value(key)))
    }

    invariant @size() <= updated.size() + done and (has_removed or @keeps_slots_of(updated))

    size = @size()
    @apply(message)
    has_removed = has_removed or @size() < size
  }

  if has_kept_slots and not has_removed { known } else { none }
}

// Returns false if an update removed its entry.
fn Leaf.apply_slot_updates(edit self, batch: Batch<K, U>) -> Bool {
  proved require every slot in batch.slots { slot < @size() }
  proved require @size() + batch.slots.size <= max_slots
  claim every key: K { identical(@value(key), (old self).value_under(key, batch)) }
  claim @size() <= old @size() + batch.slots.size
  claim if result { @keys == old @keys }

  (slots, updates) = (batch.slots[..], batch.slot_updates[..])
  for slot in slots { @values.prefetch(slot) }
  removal = edit_by_slot(edit @values, batch) else return true

  // The rest have to be looked up by key, while the keys are still in their old slots.
  later_keys = slots[removal + 1..].map(slot => @keys[slot])
  remove_key(edit @keys, edit @order, slots[removal])
  for i, key in later_keys {
    invariant @size() <= old @size() + i
    invariant every other: K {
      done = removal + 1 + i
      identical(@value(other), (old self).value_after(other, slots[..done], updates[..done]))
    }

    @edit_value(key, (take value) => updates[removal + 1 + i].apply(value))
  }

  false
}

// Applies a batch's updates by slot. If one removes its value, the last value takes that slot, and
// this stops and returns which update it was.
inline fn edit_by_slot<K: Ordered + Copy + Owned, U: Update>(
  edit values: List<U.Value>,
  batch: Batch<K, U>,
) -> Int? {
  claim if result is some(i) {
    0 <= i < batch.slots.size and batch.slots[i] < old values.size
  }

  claim values.size == old values.size - Int(result is not none)
  claim every slot, value in old values {
    if result is some(i) {
      identical(
        after_removal(values, batch.slots[i], slot),
        batch.slot_effect(slot, i + 1, some(value)),
      )
    } else {
      identical(some(values[slot]), batch.slot_effect(slot, batch.slots.size, some(value)))
    }
  }

  if batch.slots.is_empty() { return none }
  var last = values.pop() else panic("an edited slot has a value")
  for i, slot in batch.slots {
    // With `last` back on the end, each value has had the updates so far.
    invariant every other, value in old values {
      identical(some(values.get(other) else last), batch.slot_effect(other, i, some(value)))
    }

    last = edit_slot(edit values, last, slot, (take value) => batch.slot_updates[i].apply(value))
      else return i
  }

  values.push(last)
  none
}

// Applies a batch's updates. Those for different keys don't affect each other, so it adds all of
// the new keys in one pass, and then updates the keys that were already there.
fn Leaf.apply_updates(edit self, updates: [KeyedUpdate<K, U>]) -> List<Known>? {
  proved require @size() + updates.size <= max_slots
  claim every restriction: Restriction<K> {
    if (old self).obeys(restriction) and updates.all(keyed => restriction.allows(:key(keyed.key))) {
      @obeys(restriction)
    }
  }

  claim every key: K {
    identical(@value(key), replay_updates(updates, key, (old self).value(key)))
  }

  claim @size() <= old @size() + updates.size
  claim if result is some(known) { @keeps_slots_of(old self) and @has_keys_of(updates, known) }

  if updates.size < min_searched_together {
    var has_kept_slots = true
    for done, keyed in updates {
      invariant @size() <= old @size() + done and (not has_kept_slots or @keeps_slots_of(old self))

      has_kept_slots = @update(keyed) and has_kept_slots
    }

    return if has_kept_slots { some([]) } else { none }
  }

  (known, fresh) = @locate(updates)
  @add_fresh(updates, fresh)
  proof known_replay(old self, self, updates, known)
  if @update_known(updates, known) { known } else { none }
}

// Applies the updates whose keys were found in the leaf. Returns false if one removed its entry.
inline fn Leaf.update_known(edit self, updates: [KeyedUpdate<K, U>], known: [Known]) -> Bool {
  spec picks = known_picks(known)

  proved require @has_keys_of(updates, known)
  proved require @size() + known.size <= max_slots
  claim every key: K {
    identical(@value(key), replay_picks(updates, picks, known.size, key, (old self).value(key)))
  }

  claim @size() <= old @size() + known.size
  claim if result { @keys == old @keys }

  proof lists_each_slot(@keys, @order)
  prove every count in 0..=known.size {
    every key: K {
      @value(key) is not none or replay_picks(updates, picks, count, key, none) is none
    }
  }

  removal = edit_known(edit @values, @keys, updates, known) else return true

  // The removal moves an entry to another slot, so the rest have to be looked up again.
  remove_key(edit @keys, edit @order, known[removal].slot)
  for at in removal + 1..known.size {
    invariant @size() <= old @size() + at
    invariant every key: K {
      identical(@value(key), replay_picks(updates, picks, at, key, (old self).value(key)))
    }

    @update(updates[known[at].index])
  }

  false
}

// Like `edit_by_slot`, but for the updates whose keys were found in the leaf. Only its claims use
// the keys.
inline fn edit_known<K: Ordered + Copy + Owned, U: Update>(
  edit values: List<U.Value>,
  _keys: [K],
  updates: [KeyedUpdate<K, U>],
  known: [Known],
) -> Int? {
  spec picks = known_picks(known)

  proved require _keys.size == values.size and _keys.all_distinct(key => key)
  proved require are_in_slots(_keys, updates, known)
  claim if result is some(i) { 0 <= i < known.size }
  claim values.size == old values.size - Int(result is not none)
  claim every slot, value in old values {
    if result is some(i) {
      identical(
        after_removal(values, known[i].slot, slot),
        replay_picks(updates, picks, i + 1, _keys[slot], some(value)),
      )
    } else {
      identical(
        some(values[slot]),
        replay_picks(updates, picks, known.size, _keys[slot], some(value)),
      )
    }
  }

  if known.is_empty() { return none }
  var last = values.pop() else panic("an edited slot has a value")
  for i, found in known {
    update = updates[found.index].update
    last =
      edit_slot(edit values, last, found.slot, (take value) => update.apply(value)) else return i
  }

  values.push(last)
  none
}

// Finds each update's key, or the position where that would go.
fn Leaf.locate(self, updates: [KeyedUpdate<K, U>]) -> (List<Known>, List<Fresh>) {
  claim @are_known(updates, result.0) and @are_fresh(updates, result.1)
  claim result.0.size + result.1.size == updates.size

  (keys, order) = (@keys[..], @order[..])
  if order.is_empty() {
    return ([], List.filled_by(updates.size, i => Fresh { index: u32(i), position: 0 }))
  }

  @prefetch_for(updates.size)
  positions = count_before_each(order.size, updates, (at, keyed) => keys[order[at]] < keyed.key)

  // Each update is written to both lists and kept in one, which needs no unpredictable branch.
  var known = List.filled(updates.size, Known { index: 0, slot: 0 }), known_count = 0
  var fresh = List.filled(updates.size, Fresh { index: 0, position: 0 })
  for i, keyed in updates {
    invariant @are_known(updates[..i], known[..known_count])
    invariant @are_fresh(updates[..i], fresh[..i - known_count])

    slot = order[min(positions[i], order.size - 1)]
    @values.prefetch(slot)
    known[known_count] = Known { index: u32(i), slot }
    fresh[i - known_count] = Fresh { index: u32(i), position: u32(positions[i]) }
    known_count += Int(keys[slot] == keyed.key)
  }

  known.truncate(known_count)
  fresh.truncate(updates.size - known_count)
  (known, fresh)
}

fn Leaf.apply(edit self, message: Message<K, U>) {
  proved require @size() < max_slots
  claim every restriction: Restriction<K> {
    if (old self).obeys(restriction) and message.obeys(restriction) { @obeys(restriction) }
  }

  claim every key: K {
    identical(@value(key), message.effect(key, (old self).value(key)))
  }

  claim @size() <= old @size() + 1
  claim @size() < old @size() or @keeps_slots_of(old self)

  match message {
    :change(key, change) => @edit_value(key, (take value) => change.apply(value))
    :delete(range) => @delete(range)
    :update_range(ranged) => @update_range(ranged.range, ranged.update)
  }
}

// Returns false if that removed an entry.
fn Leaf.update(edit self, keyed: KeyedUpdate<K, U>) -> ignorable Bool {
  proved require @size() < max_slots
  claim every key: K {
    identical(@value(key), keyed.effect(key, (old self).value(key)))
  }

  claim @size() <= old @size() + 1
  claim if result { @keeps_slots_of(old self) }

  size = @size()
  @edit_value(keyed.key, (take value) => keyed.update.apply(value))
  @size() >= size
}

fn Leaf.edit_value(edit self, key: K, apply: fn(take U.Value?) -> U.Value?) {
  proved require @size() < max_slots
  claim identical(@value(key), apply((old self).value(key)))
  claim every other: K {
    other == key or identical(@value(other), (old self).value(other))
  }

  claim @size() <= old @size() + 1
  claim @size() < old @size() or @keeps_slots_of(old self)

  at = @position(key)
  if at < @order.size and @key_at(at) == key {
    @edit_entry(at, apply)
  } else if take apply(none) is some(value) {
    @make_room(1)
    @order.insert(at, new_slot(@keys.size))
    @keys.push(key)
    @values.push(value)
  }
}

// Edits the value at a position, and removes the entry if that leaves none.
inline fn Leaf.edit_entry(edit self, at: Size, apply: fn(take U.Value?) -> U.Value?) {
  proved require at < @size()
  claim identical(@value((old self).key_at(at)), apply((old self).value_at(at)))
  claim every other: K {
    other == (old self).key_at(at) or identical(@value(other), (old self).value(other))
  }

  claim @size() == old @size() - 1 or @keys == old @keys
  claim every earlier in 0..at { @key_at(earlier) == (old self).key_at(earlier) }

  slot = @order[at]
  last = @values.pop() else panic("an edited slot has a value")
  match take edit_slot(edit @values, last, slot, apply) {
    some(value) => @values.push(value)
    none => remove_key(edit @keys, edit @order, slot)
  }
}

// Edits the value in a slot, where `last` has been taken off the end of the values, and returns
// what belongs at the end now. If the edit removes its value, `last` takes that slot and this
// returns none.
//
// The value is moved out and back, so that appending to a long log doesn't copy it. The last one
// stands in for it meanwhile.
inline fn edit_slot<V: Owned>(
  edit values: List<V>,
  take last: V,
  slot: Slot,
  apply: fn(take V?) -> V?,
) -> V? {
  if slot == values.size { return apply(last) }
  value = try apply(replace(edit values[slot], last))
  replace(edit values[slot], value)
}

// Removes the rest of an entry whose value has made way for the last one.
fn remove_key<K: Ordered>(edit keys: List<K>, edit order: List<Slot>, slot: Slot) {
  proved require is_ordered(keys, order)
  claim is_ordered(keys, order) and keys.size == old keys.size - 1
  claim every other, key in keys {
    key == (old keys)[if other == slot { keys.size } else { other }]
  }

  claim every at, other in old order {
    (old keys)[slot] <= (old keys)[other]
      or (at < order.size and keys[order[at]] == (old keys)[other])
  }

  proof lists_each_slot(keys, order)
  at = position_of(keys[slot], keys, order)
  order[position_of(keys[keys.size - 1], keys, order)] = slot
  order.remove(at)
  _ = keys.swap_remove(slot)
}

// Like `position`, for a leaf that has just been searched, and so is likely to be in the cache.
fn position_of<K: Ordered>(key: K, keys: [K], order: [Slot]) -> Size {
  proved require is_ordered(keys, order)
  claim result <= order.size
  claim every at, slot in order { (keys[slot] < key) == (at < result) }

  count_before(order.size, at => keys[order[at]] < key)
}

fn Leaf.delete(edit self, range: Range<K>) {
  claim every key: K {
    identical(@value(key), if range.covers(key) { none } else { (old self).value(key) })
  }

  claim @size() < old @size() or identical(self, old self)

  (first, after) = @span(range)
  if after - first < min_rebuilt {
    for at in first..after {
      invariant @is_without(old self, first, at - first)

      slot = @order[first]
      _ = @values.swap_remove(slot)
      remove_key(edit @keys, edit @order, slot)
    }

    proof removed_positions(old self, self, first, max(after - first, 0))
    return
  }

  kept = @order[..first] + @order[after..]
  self = @take_apart().pick(kept)
}
