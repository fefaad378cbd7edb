// The bottom of the tree, where values are stored.

import ./batch { KeyedUpdate }
import ./bound { Bound }
import ./change { Change, Update }
import ./message { Message }
import ./range { Range }

pub data Entry<K, V> { key: K, value: V }

pub type Leaf<K: Ordered + Copy + Owned, U: Update> {
  pub readonly entries: List<Entry<K, U.Value>>,
}
  tested claim every j in 0..@entries.size {
    every i in 0..j { @entries[i].key < @entries[j].key }
  }

pub fn Leaf.new() -> Leaf<K, U> { Leaf { entries: [] } }

pub fn Leaf.key_at(self, at: Size) -> read K { @entries[at].key }
pub fn Leaf.value_at(self, at: Size) -> read U.Value { @entries[at].value }

// Returns where the key is, or where it would go.
fn Leaf.position(self, key: K) -> Size {
  tested claim result <= @entries.size
  tested claim every i, entry in @entries { (entry.key < key) == (i < result) }

  @entries.partition_point(entry => entry.key < key)
}

// Returns the positions where the range's entries start and end. The range can't be reversed.
pub fn Leaf.span(self, range: Range<K>) -> (Size, Size) {
  first = if range.start is some(start) { @position(start) } else { 0 }
  after = if range.end is some(end) { @position(end) } else { @entries.size }
  (first, after)
}

pub fn Leaf.get(self, key: K) -> U.Value? {
  tested claim identical(result, @value(key))

  entry = try @entries.get(@position(key))
  if entry.key == key { entry.value } else { none }
}

pub fn Leaf.apply(edit self, message: Message<K, U>) {
  tested claim every bound: Bound<K> {
    if (old self).obeys(bound) and message.obeys(bound) { @obeys(bound) }
  }

  tested claim every key: K {
    identical(@value(key), message.effect(key, (old self).value(key)))
  }

  match message {
    :change(key, change) => @change(key, change)
    :delete(range) => {
      (first, after) = @span(range)
      @entries.remove_range(first, after)
    }
  }
}

fn Leaf.change(edit self, key: K, change: Change<U>) {
  tested claim every bound: Bound<K> {
    if (old self).obeys(bound) and bound.admits(key) { @obeys(bound) }
  }

  tested claim identical(@value(key), change.effect((old self).value(key)))
  tested claim every other: K {
    other == key or identical(@value(other), (old self).value(other))
  }

  @edit_value(key, (take value) => change.apply(value))
}

pub fn Leaf.update(edit self, keyed: KeyedUpdate<K, U>) {
  @edit_value(keyed.key, (take value) => keyed.update.apply(value))
}

fn Leaf.edit_value(edit self, key: K, apply: fn(take U.Value?) -> U.Value?) {
  at = @position(key)
  if at == @entries.size or @entries[at].key != key {
    if apply(none) is some(value) { @entries.insert(at, Entry { key, value }) }
    return
  }

  // The value is moved out and back, so that appending to a long log doesn't copy it. Swapping it
  // with the last entry does that without shifting the others.
  last = @entries.size - 1
  entry = @entries.swap_remove(at)
  match take apply(take entry.value) {
    some(value) => {
      @entries.push(Entry { key: take entry.key, value })
      @entries.swap(at, last)
    }
    none => if at < last { @entries[at..].rotate_left(1) }
  }
}

// Moves the entries from `at` on to a new leaf, and returns the first of their keys too.
pub fn Leaf.split_off(edit self, at: Size) -> (K, Leaf<K, U>) {
  tested claim every key: K {
    identical((old self).value(key), if key < result.0 { @value(key) } else { result.1.value(key) })
  }

  entries = @entries.split_off(at)
  (entries[0].key, Leaf { entries })
}

internal fn Leaf.append(edit self, take next: Leaf<K, U>) {
  proved require every entry in @entries { next.entries.all(later => entry.key < later.key) }
  tested claim every key: K {
    identical(@value(key), (old self).value(key) else (old next).value(key))
  }

  @entries.append(take next.entries)
}

pub spec fn Leaf.obeys(self, bound: Bound<K>) -> Bool {
  every entry in @entries { bound.admits(entry.key) }
}

// The value that's stored for a key.
pub spec fn Leaf.value(self, key: K) -> U.Value? {
  opaque

  tested claim every entry in @entries {
    if entry.key == key { identical(result, some(entry.value)) }
  }

  tested claim result is none or any entry in @entries { entry.key == key }

  at = try @entries.find_where(entry => entry.key == key)
  @entries[at].value
}
