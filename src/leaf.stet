// The bottom of the tree, where values are stored.

part leaf_writes, leaf_range_updates, leaf_new_keys, leaf_sorting, leaf_proofs

import ./batch { Batch, KeyedUpdate, Slot, replay_slots, replay_updates }
import ./change { Update, outcome }
import ./message { Message, replay }
import ./range { Range, accounts_for, stays_below }
import ./restriction { Restriction }
import ./search { count_before, count_before_each, count_before_uncached }

pub data Entry<K, V> { key: K, value: V }

// The most entries that a leaf can have, even for a moment, so that a slot or a count fits in a
// u16.
pub const max_slots = 65_535

// A new entry takes the next slot, and only `order` is kept sorted. So adding one moves two bytes
// for each later entry, however large the keys and values are. An entry's *position* is its place
// in that order.
pub type Leaf<K: Ordered + Copy + Owned, U: Update> {
  keys: List<K> = [],
  values: List<U.Value> = [],
  order: List<Slot> = [],
}
  claim @values.size == @order.size <= max_slots
  claim is_ordered(@keys, @order)

pub fn Leaf.new() -> Leaf<K, U> { Leaf {} }

pub fn Leaf.size(self) -> Size { @order.size }
pub fn Leaf.slot_at(self, at: Size) -> Slot { @order[at] }
pub fn Leaf.key_at(self, at: Size) -> read K { @keys[@order[at]] }
pub fn Leaf.value_at(self, at: Size) -> read U.Value { @values[@order[at]] }
pub fn Leaf.key_in(self, slot: Slot) -> read K { @keys[slot] }

// Returns where the key is, or where it would go, in a leaf that may not have been read lately.
fn Leaf.position(self, key: K) -> Size {
  claim result <= @size()
  claim every at in 0..@size() { (@key_at(at) < key) == (at < result) }

  count_before_uncached(@order.size, at => @keys[@order[at]] < key)
}

// Returns the positions where the range's entries start and end. The range can't be reversed.
pub fn Leaf.span(self, range: Range<K>) -> (Size, Size) {
  claim result.0 <= @size() and result.1 <= @size()
  claim range.is_empty() or result.0 <= result.1
  claim every at in 0..@size() { range.covers(@key_at(at)) == (result.0 <= at < result.1) }
  claim every at in result.0..@size() {
    if range.start is some(start) { start <= @key_at(at) }
  }

  first = if range.start is some(start) { @position(start) } else { 0 }
  after = if range.end is some(end) { @position(end) } else { @order.size }
  (first, after)
}

// Returns the greatest key that's stored below `end`.
pub fn Leaf.last_key(self, end: K?) -> read K? {
  from self
  claim stays_below(result, end)
  claim every key: K { @value(key) is none or accounts_for(result, key, end) }

  after = if end is some(limit) { @position(limit) } else { @size() }
  if after > 0 { @key_at(after - 1) } else { none }
}

// Returns a key's value, after the updates in the leaf's batch that took a shortcut.
pub fn Leaf.get(self, key: K, batch: Batch<K, U>) -> U.Value? {
  claim identical(result, @value_under(key, batch))

  at = @position(key)
  slot = try @order.get(at)
  if @keys[slot] == key { batch.apply_to_slot(slot, @values[slot]) } else { none }
}

// If this many searches will read most of the keys, it's much quicker to fetch them all at once.
fn Leaf.prefetch_for(self, search_count: Size) {
  if search_count * 16 <= @keys.size { return }
  for at in 0..@order.size by 32 { @order.prefetch(at) }
  for slot in 0..@keys.size by 4 { @keys.prefetch(slot) }
}

pub fn Leaf.prefetch_entries(self, start: Size, end: Size) {
  // Neighboring slots come together, so for most of a leaf it's quicker to fetch all of it.
  if 2 * (end - start) > @keys.size {
    for slot in 0..@keys.size by 4 {
      @keys.prefetch(slot)
      @values.prefetch(slot)
    }

    return
  }

  for slot in @order[start..end] {
    @keys.prefetch(slot)
    @values.prefetch(slot)
  }
}

// Moves the entries from `at` on to a new leaf, and returns the first of their keys too.
pub fn Leaf.split_off(edit self, at: Size) -> (K, Leaf<K, U>) {
  claim @size() == at and result.1.size() == old @size() - at
  claim (old self).value(result.0) is not none
  claim every key: K {
    identical(@value(key), if key < result.0 { (old self).value(key) } else { none })
      and identical(result.1.value(key), if key < result.0 { none } else { (old self).value(key) })
  }

  order = copy @order
  var parts = @take_apart()
  self = parts.pick(order[..at])
  next = parts.pick(order[at..])
  (next.keys[0], next)
}

// Adds the entries of a leaf whose keys are all greater.
internal fn Leaf.append(edit self, take next: Leaf<K, U>) {
  proved require @size() == 0 or next.size() == 0 or @key_at(@size() - 1) < next.key_at(0)
  proved require @size() + next.size() <= max_slots
  claim @size() == old @size() + (old next).size()
  claim every key: K {
    identical(@value(key), (old self).value(key) else (old next).value(key))
  }

  Leaf { keys, values, order } = take next
  @make_room(order.size)
  for done, slot in order {
    invariant @order.size == @keys.size + done and @order[..@keys.size] == old @order
    invariant every at in 0..done { @order[@keys.size + at] == @keys.size + order[at] }

    @order.push(new_slot(@keys.size + slot))
  }

  @keys.append(keys)
  @values.append(values)
}

// A leaf whose entries are being moved to new ones.
type Parts<K: Ordered + Copy + Owned, U: Update> { keys: List<K>, values: List<U.Value?> }

// Empties the leaf, and returns its entries.
fn Leaf.take_apart(edit self) -> Parts<K, U> {
  claim result.keys == old @keys and result.values.size == old @values.size
  claim every slot, value in old @values { identical(result.values[slot], some(value)) }

  Leaf { keys, values, .. } = replace(edit self, Leaf {})
  var movable = List<U.Value?>()
  movable.reserve_exact(values.size)
  for value in take values { movable.push(value) }
  Parts { keys, values: movable }
}

// Returns a leaf of the entries in these slots, which have to be in order of key.
fn Parts.pick(edit self, slots: [Slot]) -> Leaf<K, U> {
  proved require is_ascending(@keys, slots) and @values.size == @keys.size
  proved require slots.size <= max_slots
  claim @keys == old @keys and @values.size == old @values.size
  claim every slot, value in old @values {
    slots.any(picked => picked == slot) or identical(@values[slot], value)
  }

  claim result.size() == slots.size
  claim every at, slot in slots {
    result.key_at(at) == @keys[slot] and identical(some(result.value_at(at)), (old @values)[slot])
  }

  keys = slots.map(slot => @keys[slot])
  var values = List<U.Value>()
  values.reserve_exact(slots.size)
  for done, slot in slots {
    invariant values.size == done and @values.size == old @values.size
    invariant every at in 0..done { identical(some(values[at]), (old @values)[slots[at]]) }
    invariant every other, value in old @values {
      slots[..done].any(picked => picked == other) or identical(@values[other], value)
    }

    values.push(@values[slot].take() else panic("a slot is picked once"))
  }

  Leaf { keys, values, order: List.filled_by(slots.size, slot => Slot(slot)) }
}

inline fn new_slot(number: Size) -> Slot {
  proved require number < max_slots

  Slot(number)
}

// Lists that doubled would leave about a quarter of a map's memory unused, so a leaf's grow by an
// eighth or less.
fn Leaf.make_room(edit self, more: Size) {
  claim identical(self, old self)

  needed = @keys.size + more
  step = 1 << max(needed.bit_width() - 4, 0)
  room = needed.round_up(step) - @keys.size
  @keys.reserve_exact(room)
  @values.reserve_exact(room)
  @order.reserve_exact(room)
}

pub spec fn Leaf.obeys(self, restriction: Restriction<K>) -> Bool {
  every key: K { @value(key) is none or restriction.allows(:key(key)) }
}

// The value that's stored for a key.
pub spec fn Leaf.value(self, key: K) -> U.Value? {
  opaque

  claim every slot, stored in @keys {
    if stored == key { identical(result, some(@values[slot])) }
  }

  claim result is none or any at in 0..@order.size { @keys[@order[at]] == key }

  lists_each_slot(@keys, @order)
  @values.get(try @keys.find(key))
}

// The value that a key has after the updates in the leaf's batch that took a shortcut.
pub spec fn Leaf.value_under(self, key: K, batch: Batch<K, U>) -> U.Value? {
  @value_after(key, batch.slots, batch.slot_updates)
}

// The value that a key has after these updates by slot.
spec fn Leaf.value_after(self, key: K, slots: [Slot], updates: [U]) -> U.Value? {
  opaque

  require slots.size == updates.size
  claim if @value(key) is none or slots.is_empty() { identical(result, @value(key)) }
  claim every slot, stored in @keys {
    if stored == key {
      identical(result, replay_slots(slots, updates, slot, some(@values[slot])))
    }
  }

  lists_each_slot(@keys, @order)
  replay_slots(slots, updates, try @keys.find(key), @value(key))
}

// Whether this is the entry with the greatest of the keys in a range that have values, or is none
// because there's no such key.
pub spec fn is_last<K: Ordered + Copy + Owned, V>(
  found: Entry<K, V>?,
  range: Range<K>,
  value_of: fn(K) -> V?,
) -> Bool {
  (if found is some(entry) {
    range.covers(entry.key) and identical(value_of(entry.key), some(entry.value))
  } else {
    true
  })
    and every key: K {
      if range.covers(key) and value_of(key) is not none {
        found is some(entry) and key <= entry.key
      }
    }
}
