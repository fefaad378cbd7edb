// The bottom of the tree, where values are stored.

part leaf_writes

import ./batch { Batch, KeyedUpdate, Slot, replay_updates }
import ./bound { Bound }
import ./change { Update }
import ./message { Message }
import ./range { Range }
import ./search { count_before, count_before_each, count_before_uncached }

pub data Entry<K, V> { key: K, value: V }

// A new entry takes the next slot, and only `order` is kept sorted. So adding one moves two bytes
// for each later entry, however large the keys and values are. An entry's *position* is its place
// in that order.
pub type Leaf<K: Ordered + Copy + Owned, U: Update> {
  keys: List<K> = [],
  values: List<U.Value> = [],
  order: List<Slot> = [],
}
  claim @keys.size == @order.size and @values.size == @order.size
  tested claim every slot in @order { slot < @keys.size }
  tested claim every at in 1..@order.size { @keys[@order[at - 1]] < @keys[@order[at]] }

pub fn Leaf.new() -> Leaf<K, U> { Leaf {} }

pub fn Leaf.size(self) -> Size { @order.size }
pub fn Leaf.slot_at(self, at: Size) -> Slot { @order[at] }
pub fn Leaf.key_at(self, at: Size) -> read K { @keys[@order[at]] }
pub fn Leaf.value_at(self, at: Size) -> read U.Value { @values[@order[at]] }
pub fn Leaf.key_in(self, slot: Slot) -> read K { @keys[slot] }

// Returns where the key is, or where it would go, in a leaf that may not have been read lately.
fn Leaf.position(self, key: K) -> Size {
  claim result <= @size()
  tested claim every at in 0..@size() { (@key_at(at) < key) == (at < result) }

  count_before_uncached(@order.size, at => @keys[@order[at]] < key)
}

// Returns the positions where the range's entries start and end. The range can't be reversed.
pub fn Leaf.span(self, range: Range<K>) -> (Size, Size) {
  first = if range.start is some(start) { @position(start) } else { 0 }
  after = if range.end is some(end) { @position(end) } else { @order.size }
  (first, after)
}

// Returns a key's value, after the updates in the leaf's batch that took a shortcut.
pub fn Leaf.get(self, key: K, batch: Batch<K, U>) -> U.Value? {
  tested claim identical(result, @value_under(key, batch))

  at = @position(key)
  slot = try @order.get(at)
  if @keys[slot] == key { batch.apply_to_slot(slot, @values[slot]) } else { none }
}

// If this many searches will read most of the keys, it's much quicker to fetch them all at once.
fn Leaf.prefetch_for(self, search_count: Size) {
  if search_count * 16 <= @keys.size { return }
  for at in 0..@order.size by 32 { @order.prefetch(at) }
  for slot in 0..@keys.size by 4 { @keys.prefetch(slot) }
}

pub fn Leaf.prefetch_entries(self, start: Size, end: Size) {
  for slot in @order[start..end] {
    @keys.prefetch(slot)
    @values.prefetch(slot)
  }
}

// Moves the entries from `at` on to a new leaf, and returns the first of their keys too.
pub fn Leaf.split_off(edit self, at: Size) -> (K, Leaf<K, U>) {
  tested claim every key: K {
    identical((old self).value(key), if key < result.0 { @value(key) } else { result.1.value(key) })
  }

  order = copy @order
  var parts = @take_apart()
  self = parts.pick(order[..at])
  next = parts.pick(order[at..])
  (next.keys[0], next)
}

// Adds the entries of a leaf whose keys are all greater.
internal fn Leaf.append(edit self, take next: Leaf<K, U>) {
  require @size() == 0 or next.size() == 0 or @key_at(@size() - 1) < next.key_at(0)
  tested claim every key: K {
    identical(@value(key), (old self).value(key) else (old next).value(key))
  }

  Leaf { keys, values, order } = take next
  @make_room(order.size)
  for slot in order { @order.push(Slot(@keys.size + slot)) }
  @keys.append(keys)
  @values.append(values)
}

// A leaf whose entries are being moved to new ones.
type Parts<K: Ordered + Copy + Owned, U: Update> { keys: List<K>, values: List<U.Value?> }

// Empties the leaf, and returns its entries.
fn Leaf.take_apart(edit self) -> Parts<K, U> {
  Leaf { keys, values, .. } = replace(edit self, Leaf {})
  var movable = List<U.Value?>()
  movable.reserve_exact(values.size)
  for value in take values { movable.push(value) }
  Parts { keys, values: movable }
}

// Returns a leaf of the entries in these slots, which have to be in order of key.
fn Parts.pick(edit self, slots: [Slot]) -> Leaf<K, U> {
  Leaf {
    keys: slots.map(slot => @keys[slot]),
    values: slots.map(slot => @values[slot].take() else panic("a slot is picked once")),
    order: List.filled_by(slots.size, slot => Slot(slot)),
  }
}

// Lists that doubled would leave about a quarter of a map's memory unused, so a leaf's grow by an
// eighth or less.
fn Leaf.make_room(edit self, more: Size) {
  needed = @keys.size + more
  step = 1 << max(needed.bit_width() - 4, 0)
  room = needed.round_up(step) - @keys.size
  @keys.reserve_exact(room)
  @values.reserve_exact(room)
  @order.reserve_exact(room)
}

pub spec fn Leaf.obeys(self, bound: Bound<K>) -> Bool {
  every key in @keys { bound.admits(key) }
}

// The value that's stored for a key.
pub spec fn Leaf.value(self, key: K) -> U.Value? { @values.get(try @keys.find(key)) }

// The value that a key has after the updates in the leaf's batch that took a shortcut.
pub spec fn Leaf.value_under(self, key: K, batch: Batch<K, U>) -> U.Value? {
  batch.slot_effect(try Slot.of(try @keys.find(key)), batch.slots.size, @value(key))
}
