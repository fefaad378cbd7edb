// The words that a page's claims use, and the lemmas that prove them. Nothing here runs.

part of page

// Whether this page is the first part of a range.
pub spec fn Page.begins(self, whole: Range<K>) -> Bool { @range.begins(whole) }

// Whether the writes are in order for a scan, which takes the least key from their end.
pub spec fn Page.is_descending(self) -> Bool { @writes.sorted((a, b) => b.key < a.key) }

// Whether the writes are in order for `last`, which takes the greatest key from their end.
spec fn Page.is_ascending(self) -> Bool { @writes.sorted((a, b) => a.key < b.key) }

// The value that a sorted page will give for a key, if that's still to come.
pub spec fn Page.value(self, key: K) -> U.Value? {
  finish(@sweeps, key, replay_writes(@writes.reversed(), @sweeps, key, unswept(@stored(key))))
}

// The value that a page will give for a key once it has been sorted.
pub spec fn Page.unsorted_value(self, key: K) -> U.Value? {
  finish(@sweeps, key, replay_writes(@writes, @sweeps, key, unswept(@stored(key))))
}

// A key's value in the leaf, if that's still to come.
spec fn Page.stored(self, key: K) -> U.Value? {
  if @leaf is some(leaf) and has_key_between(leaf, @at, @end, key) { leaf.value(key) } else { none }
}

spec fn has_key_between<K: Ordered + Copy + Owned, U: Update>(
  leaf: Leaf<K, U>,
  start: Int,
  end: Int,
  key: K,
) -> Bool {
  0 <= start and end <= leaf.size() and any at in start..end { leaf.key_at(at) == key }
}

// A key's value partway through a page, and how many of the range updates it has been through.
spec type Progress<V> { value: V?, swept: Int }

spec fn unswept<V>(value: V?) -> Progress<V> { Progress { value, swept: 0 } }

// The value that a key should have after the rest of the range updates.
spec fn finish<K: Ordered + Copy + Owned, U: Update>(
  sweeps: [Sweep<K, U>],
  key: K,
  progress: Progress<U.Value>,
) -> U.Value? {
  replay_sweeps(sweeps, progress.swept, sweeps.size, key, progress.value)
}

spec fn Sweep.effect(self, key: K, value: U.Value?) -> U.Value? {
  is_reached = @covers_page or @ranged.range.covers(key)
  if value is not none and is_reached { outcome(@ranged.update, value) } else { value }
}

// The value that a key should have after the range updates from `start` up to `end`.
spec fn replay_sweeps<K: Ordered + Copy + Owned, U: Update>(
  sweeps: [Sweep<K, U>],
  start: Int,
  end: Int,
  key: K,
  value: U.Value?,
) -> U.Value? {
  decreases end
  claim value is not none or result is none

  if not (0 <= start < end <= sweeps.size) { return value }
  sweeps[end - 1].effect(key, replay_sweeps(sweeps, start, end - 1, key, value))
}

// A write applies after the range updates that are older than it.
spec fn Write.effect(
  self,
  sweeps: [Sweep<K, U>],
  key: K,
  start: Progress<U.Value>,
) -> Progress<U.Value> {
  if @key != key { return start }
  before = replay_sweeps(sweeps, start.swept, @older_sweeps(), key, start.value)
  value = match @action {
    :update(_, update) => outcome(update, before)
    :change(_, change) => change.effect(before)
  }

  Progress { value, swept: @older_sweeps() }
}

// The value that a key should have after each of these writes, from the first to the last.
spec fn replay_writes<K: Ordered + Copy + Owned, U: Update>(
  writes: [Write<K, U>],
  sweeps: [Sweep<K, U>],
  key: K,
  start: Progress<U.Value>,
) -> Progress<U.Value> {
  claim writes.any(write => write.key == key) or identical(result, start)

  if writes.size == 0 { return start }
  writes[writes.size - 1].effect(
    sweeps,
    key,
    replay_writes(writes[..writes.size - 1], sweeps, key, start),
  )
}

// A list of writes does what its first part does, and then the rest.
proof fn replay_in_two<K: Ordered + Copy + Owned, U: Update>(
  writes: [Write<K, U>],
  count: Int,
  sweeps: [Sweep<K, U>],
  key: K,
  start: Progress<U.Value>,
) {
  require 0 <= count <= writes.size
  decreases writes.size
  claim identical(
    replay_writes(writes, sweeps, key, start),
    replay_writes(writes[count..], sweeps, key, replay_writes(writes[..count], sweeps, key, start)),
  )

  if count < writes.size {
    replay_in_two(writes[..writes.size - 1], count, sweeps, key, start)
  }
}

// A stable sort by key leaves each key's writes in order. There's only one such sort, so this goes
// by an insertion sort.
proof fn sort_keeps_effect<K: Ordered + Copy + Owned, U: Update>(
  sorted: [Write<K, U>],
  writes: [Write<K, U>],
  sweeps: [Sweep<K, U>],
  key: K,
  start: Progress<U.Value>,
) {
  require sorted.sorted((a, b) => a.key < b.key)
    and keeps_ties(sorted, writes, (a, b) => a.key < b.key)
  claim identical(
    replay_writes(sorted, sweeps, key, start),
    replay_writes(writes, sweeps, key, start),
  )

  sources = sorted_indexes(writes, writes.size)
  inserted = sources.map(i => writes[i])
  keeps_ties_by_indexes(inserted, writes, sources, (a, b) => a.key < b.key)
  stable_sorts_agree(sorted, inserted, writes, (a, b) => a.key < b.key)
  insertions_keep_effect(writes, writes.size, sweeps, key, start)
}

// The indexes of the first `count` writes, in order of key and then of index.
spec fn sorted_indexes<K: Ordered + Copy + Owned, U: Update>(
  writes: [Write<K, U>],
  count: Int,
) -> [Int] {
  opaque

  require 0 <= count <= writes.size
  decreases count
  claim result.size == count and every i in result { 0 <= i < count }
  claim every i in 0..count { result.count_of(i) == 1 }
  claim every b in 0..count {
    every a in 0..b {
      writes[result[a]].key < writes[result[b]].key
        or (writes[result[a]].key == writes[result[b]].key and result[a] < result[b])
    }
  }

  if count == 0 { return [] }
  earlier = sorted_indexes(writes, count - 1)
  at = earlier.find_where(i => writes[count - 1].key < writes[i].key) else earlier.size
  earlier[..at] + [count - 1] + earlier[at..]
}

proof fn insertions_keep_effect<K: Ordered + Copy + Owned, U: Update>(
  writes: [Write<K, U>],
  count: Int,
  sweeps: [Sweep<K, U>],
  key: K,
  start: Progress<U.Value>,
) {
  require 0 <= count <= writes.size
  decreases count
  claim identical(
    replay_writes(sorted_indexes(writes, count).map(i => writes[i]), sweeps, key, start),
    replay_writes(writes[..count], sweeps, key, start),
  )

  if count == 0 { return }
  insertions_keep_effect(writes, count - 1, sweeps, key, start)
  earlier = sorted_indexes(writes, count - 1)
  at = earlier.find_where(i => writes[count - 1].key < writes[i].key) else earlier.size
  items = earlier.map(i => writes[i])
  prove identical(
    sorted_indexes(writes, count).map(i => writes[i]),
    items[..at] + [writes[count - 1]] + items[at..],
  )
  replay_inserted(items, at, writes[count - 1], sweeps, key, start)
}

// A write can go in front of those that are to other keys.
proof fn replay_inserted<K: Ordered + Copy + Owned, U: Update>(
  writes: [Write<K, U>],
  at: Int,
  write: Write<K, U>,
  sweeps: [Sweep<K, U>],
  key: K,
  start: Progress<U.Value>,
) {
  require 0 <= at <= writes.size and every i in at..writes.size { writes[i].key != write.key }
  decreases writes.size
  claim identical(
    replay_writes(writes[..at] + [write] + writes[at..], sweeps, key, start),
    write.effect(sweeps, key, replay_writes(writes, sweeps, key, start)),
  )

  if at < writes.size {
    replay_inserted(writes[..writes.size - 1], at, write, sweeps, key, start)
  }
}

// A new range update applies after all that a page already has.
proof fn sweep_comes_last<K: Ordered + Copy + Owned, U: Update>(
  writes: [Write<K, U>],
  sweeps: [Sweep<K, U>],
  sweep: Sweep<K, U>,
  key: K,
  stored: U.Value?,
) {
  spec before = replay_writes(writes, sweeps, key, unswept(stored))

  require every write in writes { write.older_sweeps() <= sweeps.size }
  decreases writes.size

  claim identical(replay_writes(writes, sweeps + [sweep], key, unswept(stored)), before)
  claim 0 <= before.swept <= sweeps.size
  claim identical(
    finish(sweeps + [sweep], key, before),
    sweep.effect(key, finish(sweeps, key, before)),
  )

  if writes.last() is some(write) {
    sweep_comes_last(writes[..writes.size - 1], sweeps, sweep, key, stored)
  }
}
