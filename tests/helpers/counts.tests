// A map of counters, which most tests of the public calls use.

import deferred { DeferredMap, Entry, Limits, Update }

// `decrement` and `halve` are for range updates, and remove a count that they bring to 0.
pub type CountEdit = add(Int) | decrement | halve

pub CountEdit is Update {
  Value = Int

  fn apply(self, take value: Int?) -> Int? {
    if self is :add(amount) { return (value else 0) + amount }
    count = value else panic("a range update is never applied to a missing value")
    left = if self is :halve { count / 2 } else { count - 1 }
    if left == 0 { none } else { left }
  }
}

pub type Counts = DeferredMap<Int, CountEdit>
pub type TextCounts = DeferredMap<Text, CountEdit>

// A key is a group, such as a minute or a user, and a number within that.
pub type GroupedCounts = DeferredMap<(Int, Int), CountEdit>

// Adds to each key from `start` up to `end`, by one update for each.
pub fn count_keys(edit counts: Counts, start: Int, end: Int, amount: Int = 1) {
  for key in start..end { counts.update(key, :add(amount)) }
}

// Returns a map that stores `count` at each key from 0 up to `key_count`, with nothing waiting.
pub fn flushed(limits: Limits, key_count: Int, count: Int = 1) -> Counts {
  var counts = Counts.new(limits)
  count_keys(edit counts, 0, key_count, count)
  counts.flush()
  counts
}

// Returns a whole scan, as pairs of key and count.
pub fn pairs<K: Key + Ordered + Copy + Owned>(counts: DeferredMap<K, CountEdit>) -> List<(K, Int)> {
  counts.scan().map(found => (found.key, found.value))
}

pub fn entry<V: Owned>(key: Int, take value: V) -> Entry<Int, V> { Entry { key, value } }
