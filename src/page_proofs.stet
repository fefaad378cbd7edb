// The words that a page's claims use, and the lemmas that prove them. Nothing here runs.

part of page

// Whether this page is the first part of a range.
pub spec fn Page.begins(self, whole: Range<K>) -> Bool { @range.begins(whole) }

pub spec fn Page.is_sorted(self) -> Bool { @writes.sorted((a, b) => b.key < a.key) }

// The value that a sorted page will give for a key, if that's still to come.
pub spec fn Page.value(self, key: K) -> U.Value? { replay_backward(@writes, key, @stored(key)) }

// The value that a page will give for a key once it has been sorted.
pub spec fn Page.unsorted_value(self, key: K) -> U.Value? {
  replay_writes(@writes, key, @stored(key))
}

// A key's value in the leaf, if that's still to come.
spec fn Page.stored(self, key: K) -> U.Value? {
  if @leaf is some(leaf) and has_key_between(leaf, @at, @end, key) { leaf.value(key) } else { none }
}

spec fn has_key_between<K: Ordered + Copy + Owned, U: Update>(
  leaf: Leaf<K, U>,
  start: Int,
  end: Int,
  key: K,
) -> Bool {
  0 <= start and end <= leaf.size() and any at in start..end { leaf.key_at(at) == key }
}

spec fn Write.effect(self, key: K, value: U.Value?) -> U.Value? {
  if @key != key { return value }
  match @action {
    :update(_, update) => outcome(update, value)
    :change(_, change) => change.effect(value)
  }
}

// The value that a key should have after each of these writes, from the first to the last.
spec fn replay_writes<K: Ordered + Copy + Owned, U: Update>(
  writes: [Write<K, U>],
  key: K,
  value: U.Value?,
) -> U.Value? {
  claim writes.any(write => write.key == key) or identical(result, value)

  if writes.size == 0 { return value }
  writes[writes.size - 1].effect(key, replay_writes(writes[..writes.size - 1], key, value))
}

// The same, from the last to the first.
spec fn replay_backward<K: Ordered + Copy + Owned, U: Update>(
  writes: [Write<K, U>],
  key: K,
  value: U.Value?,
) -> U.Value? {
  claim writes.any(write => write.key == key) or identical(result, value)

  if writes.size == 0 { return value }
  replay_backward(writes[..writes.size - 1], key, writes[writes.size - 1].effect(key, value))
}

// A reversed list's writes apply in the same order. This is about the first `count` of them.
proof fn replay_reversed<K: Ordered + Copy + Owned, U: Update>(
  writes: [Write<K, U>],
  count: Int,
  key: K,
  value: U.Value?,
) {
  require 0 <= count <= writes.size
  decreases count
  claim identical(
    replay_backward(writes.reversed(), key, value),
    replay_backward(
      writes.reversed()[..writes.size - count],
      key,
      replay_writes(writes[..count], key, value),
    ),
  )

  if count > 0 { replay_reversed(writes, count - 1, key, value) }
}

// A stable sort by key leaves each key's writes in order. There's only one such sort, so this goes
// by an insertion sort.
proof fn sort_keeps_effect<K: Ordered + Copy + Owned, U: Update>(
  sorted: [Write<K, U>],
  writes: [Write<K, U>],
  key: K,
  value: U.Value?,
) {
  require sorted.sorted((a, b) => a.key < b.key)
    and keeps_ties(sorted, writes, (a, b) => a.key < b.key)
  claim identical(replay_writes(sorted, key, value), replay_writes(writes, key, value))

  sources = sorted_indexes(writes, writes.size)
  inserted = sources.map(i => writes[i])
  keeps_ties_by_indexes(inserted, writes, sources, (a, b) => a.key < b.key)
  stable_sorts_agree(sorted, inserted, writes, (a, b) => a.key < b.key)
  insertions_keep_effect(writes, writes.size, key, value)
}

// The indexes of the first `count` writes, in order of key and then of index.
spec fn sorted_indexes<K: Ordered + Copy + Owned, U: Update>(
  writes: [Write<K, U>],
  count: Int,
) -> [Int] {
  opaque

  require 0 <= count <= writes.size
  decreases count
  claim result.size == count and every i in result { 0 <= i < count }
  claim every i in 0..count { result.count_of(i) == 1 }
  claim every b in 0..count {
    every a in 0..b {
      writes[result[a]].key < writes[result[b]].key
        or (writes[result[a]].key == writes[result[b]].key and result[a] < result[b])
    }
  }

  if count == 0 { return [] }
  earlier = sorted_indexes(writes, count - 1)
  at = earlier.find_where(i => writes[count - 1].key < writes[i].key) else earlier.size
  earlier[..at] + [count - 1] + earlier[at..]
}

proof fn insertions_keep_effect<K: Ordered + Copy + Owned, U: Update>(
  writes: [Write<K, U>],
  count: Int,
  key: K,
  value: U.Value?,
) {
  require 0 <= count <= writes.size
  decreases count
  claim identical(
    replay_writes(sorted_indexes(writes, count).map(i => writes[i]), key, value),
    replay_writes(writes[..count], key, value),
  )

  if count == 0 { return }
  insertions_keep_effect(writes, count - 1, key, value)
  unfold sorted_indexes(writes, count)
  earlier = sorted_indexes(writes, count - 1)
  at = earlier.find_where(i => writes[count - 1].key < writes[i].key) else earlier.size
  items = earlier.map(i => writes[i])
  prove identical(
    sorted_indexes(writes, count).map(i => writes[i]),
    items[..at] + [writes[count - 1]] + items[at..],
  )
  replay_inserted(items, at, writes[count - 1], key, value)
}

// A write can go in front of those that are to other keys.
proof fn replay_inserted<K: Ordered + Copy + Owned, U: Update>(
  writes: [Write<K, U>],
  at: Int,
  write: Write<K, U>,
  key: K,
  value: U.Value?,
) {
  require 0 <= at <= writes.size and every i in at..writes.size { writes[i].key != write.key }
  decreases writes.size
  claim identical(
    replay_writes(writes[..at] + [write] + writes[at..], key, value),
    write.effect(key, replay_writes(writes, key, value)),
  )

  if at < writes.size {
    replay_inserted(writes[..writes.size - 1], at, write, key, value)
  }
}
