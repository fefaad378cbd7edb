// The bottom of the tree, where values are stored.

import ./change { Change, Update }
import ./message { Message }
import ./range { Range }

pub data Entry<K, V> { key: K, value: V }

// The entries are in ascending order of key.
pub data Leaf<K: Ordered + Copy + Owned, U: Update> { entries: List<Entry<K, U.Value>> = [] }

// Returns where the key is, or where it would go.
fn Leaf.position(self, key: K) -> Size { @entries.partition_point(entry => entry.key < key) }

// Returns the positions where the range's entries start and end. The range can't be reversed.
fn Leaf.span(self, range: Range<K>) -> (Size, Size) {
  first = if range.start is some(start) { @position(start) } else { 0 }
  after = if range.end is some(end) { @position(end) } else { @entries.size }
  (first, after)
}

pub fn Leaf.get(self, key: K) -> U.Value? {
  entry = try @entries.get(@position(key))
  if entry.key == key { entry.value } else { none }
}

pub fn Leaf.copy_range(self, range: Range<K>) -> Leaf<K, U> {
  (first, after) = @span(range)
  Leaf { entries: copy @entries[first..after] }
}

pub fn Leaf.apply(edit self, message: Message<K, U>) {
  match message {
    :change(key, change) => @change(key, change)
    :delete(range) => {
      (first, after) = @span(range)
      @entries.remove_range(first, after)
    }
  }
}

fn Leaf.change(edit self, key: K, change: Change<U>) {
  at = @position(key)
  if at == @entries.size or @entries[at].key != key {
    if change.apply(none) is some(value) { @entries.insert(at, Entry { key, value }) }
    return
  }

  // The value is moved out and back, so that appending to a long log doesn't copy it. Swapping it
  // with the last entry does that without shifting the others.
  last = @entries.size - 1
  entry = @entries.swap_remove(at)
  match take change.apply(take entry.value) {
    some(value) => {
      @entries.push(Entry { key: take entry.key, value })
      @entries.swap(at, last)
    }
    none => if at < last { @entries[at..].rotate_left(1) }
  }
}
