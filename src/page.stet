// A scan reads the tree a page at a time.

part page_last, page_proofs

import ./batch { Batch, KeyedUpdate, replay_updates }
import ./change { Change, Update, outcome }
import ./leaf { Entry, Leaf, is_last }
import ./message { Message, overwrite_hides, replay }
import ./range { Range }
import ./range_update { RangeUpdate }

pub type PageSize = Size where 1 <= it

// A run of one leaf's entries, and the waiting writes in the same range. It only borrows them, and
// works out each value when it's asked for, so a scan copies no value that it doesn't give.
pub type Page<K: Ordered + Copy + Owned, U: Update> {
  pub readonly range: Range<K>,

  // The stored entries still to come are at the positions from `at` up to `end`.
  leaf: read Leaf<K, U>? = none,
  at: Size = 0,
  end: Size = 0,

  // These are added oldest first. They're taken from the end, since keeping a position would slow
  // every scan. So a scan reverses them once they're sorted, and `last` doesn't.
  writes: List<Write<K, U>> = [],

  // The range updates, oldest first.
  sweeps: List<Sweep<K, U>> = [],
}
  claim if @leaf is some(leaf) {
    @end <= leaf.size() and every at in @at..@end { @range.covers(leaf.key_at(at)) }
  }

  claim every write in @writes {
    @range.covers(write.key) and write.older_sweeps() <= @sweeps.size
  }

type Write<K: Ordered + Copy + Owned, U: Update> { key: read K, action: Action<U> }

// The number is how many of the page's range updates came before. It takes no room here, beside the
// tag, but as a field of `Write` it would slow the sort.
type Action<U: Update> = update(u32, read U) | change(u32, read Change<U>)

inline fn Write.older_sweeps(self) -> Size {
  match @action {
    :update(count, _) | :change(count, _) => count
  }
}

inline fn Write.is_overwrite(self) -> Bool {
  @action is :change(_, change) and change.is_overwrite()
}

inline fn Write.apply(self, take value: U.Value?) -> U.Value? {
  match @action {
    :update(_, update) => update.apply(value)
    :change(_, change) => change.apply(value)
  }
}

// A range update that reaches the page. Most cover all of it, and then no key has to be compared.
type Sweep<K: Ordered + Copy + Owned, U: Update> {
  ranged: read RangeUpdate<K, U>,
  covers_page: Bool,
}

// Returns a page with no stored entries.
pub fn Page.blank(take range: Range<K>) -> Page<K, U> {
  claim result.range == old range and result.is_descending()
  claim every key: K {
    result.unsorted_value(key) is none and result.value(key) is none
  }

  Page { range }
}

// Returns a page of what a batch writes to a range after its last deletion there, which has to
// cover all of the range. Nothing older matters, so the page needs no leaf.
internal inline fn Page.after_deletion(
  batch: Batch<K, U>,
  deletion: Int,
  take range: Range<K>,
) -> Page<K, U> {
  from batch
  proved require batch.is_last_deletion(deletion, range, batch.messages.size)
  claim result.range == old range
  claim every key: K {
    every value: U.Value? {
      identical(
        result.unsorted_value(key),
        if result.range.covers(key) { batch.effect(key, value) } else { none },
      )
    }
  }

  later = batch.messages[deletion + 1..]
  prove every key: K {
    every value: U.Value? {
      if range.covers(key) {
        identical(batch.effect(key, value), replay(later, key, none))
      }
    }
  } by {
    overwrite_hides(batch.messages, deletion, key, replay_updates(batch.updates, key, value))
  }

  var page = Page<K, U>.blank(range)
  page.add_messages(later)
  page
}

// Returns a page for as much of the range as has at most `max_stored` of the leaf's entries, with
// the updates by slot that are waiting for those.
pub fn Page.of_leaf(
  leaf: Leaf<K, U>,
  batch: Batch<K, U>,
  take range: Range<K>,
  max_stored: PageSize,
) -> Page<K, U> {
  claim (old range).is_empty() or result.begins(old range)
  claim if leaf.size() <= max_stored { result.range == old range }
  claim every key: K {
    identical(
      result.unsorted_value(key),
      if result.range.covers(key) { leaf.value_under(key, batch) } else { none },
    )
  }

  (at, range_end) = leaf.span(range)
  end = min(range_end, at + max_stored)
  leaf.prefetch_entries(at, end)
  if end < range_end { range.end = leaf.key_at(end) }
  Page { range, leaf, at, end, writes: slot_writes(leaf, batch, at, end) }
}

// Returns those of a batch's updates by slot that are to the entries from `start` up to `end`.
fn slot_writes<K: Ordered + Copy + Owned, U: Update>(
  leaf: Leaf<K, U>,
  batch: Batch<K, U>,
  start: Size,
  end: Size,
) -> List<Write<K, U>> {
  proved require end <= leaf.size()
  claim every write in result {
    has_key_between(leaf, start, end, write.key) and write.older_sweeps() == 0
  }

  claim every at in start..end {
    key = leaf.key_at(at)
    identical(
      replay_writes(result, [], key, unswept(leaf.value(key))).value,
      leaf.value_under(key, batch),
    )
  }

  var writes = List<Write<K, U>>()
  if batch.slots.is_empty() { return writes }
  var is_in_page = List.filled(leaf.size(), false)
  for at in start..end {
    invariant every slot, is_in in is_in_page {
      is_in == any done in start..at { leaf.slot_at(done) == slot }
    }

    is_in_page[leaf.slot_at(at)] = true
  }

  for i, slot in batch.slots {
    invariant every at in start..end {
      stored = some(leaf.value_at(at))
      identical(
        replay_writes(writes, [], leaf.key_at(at), unswept<U.Value>(stored)).value,
        batch.slot_effect(leaf.slot_at(at), i, stored),
      )
    }

    if is_in_page[slot] {
      writes.push(Write { key: leaf.key_in(slot), action: :update(0, batch.slot_updates[i]) })
    }
  }

  writes
}

// Adds those of the updates that are in the page's range.
pub fn Page.add_updates(edit self, updates: [KeyedUpdate<K, U>]) {
  from updates
  claim every key: K {
    before = (old self).unsorted_value(key)
    identical(
      @unsorted_value(key),
      if @range.covers(key) { replay_updates(updates, key, before) } else { before },
    )
  }

  older_sweeps = u32(@sweeps.size)
  for keyed in updates {
    if @range.has(keyed.key) {
      @writes.push(Write { key: keyed.key, action: :update(older_sweeps, keyed.update) })
    }
  }
}

// Adds those of the messages that are in the page's range, where none of them may be a deletion.
pub fn Page.add_messages(edit self, messages: [Message<K, U>]) {
  from messages
  claim every key: K {
    before = (old self).unsorted_value(key)
    (@range.covers(key) and messages.any(message => message.deletes(key)))
      or identical(
        @unsorted_value(key),
        if @range.covers(key) { replay(messages, key, before) } else { before },
      )
  }

  for done, message in messages {
    invariant every key: K {
      before = (old self).unsorted_value(key)
      (@range.covers(key) and messages.any(each => each.deletes(key)))
        or identical(
          @unsorted_value(key),
          if @range.covers(key) { replay(messages[..done], key, before) } else { before },
        )
    }

    if message is :change(key, change) and @range.has(key) {
      @writes.push(Write { key, action: :change(u32(@sweeps.size), change) })
    } else if message is :update_range(ranged) and ranged.range.overlaps(@range) {
      @add_sweep(Sweep { ranged, covers_page: ranged.range.has_all_of(@range) })
    }
  }
}

fn Page.add_sweep(edit self, take sweep: Sweep<K, U>) {
  from sweep
  claim every key: K {
    identical(@unsorted_value(key), (old sweep).effect(key, (old self).unsorted_value(key)))
  } by {
    sweep_comes_last(@writes, old @sweeps, old sweep, key, @stored(key))
  }

  @sweeps.push(sweep)
}

// Gets the page ready for `next`, once it has all of its writes.
pub fn Page.sort(edit self) {
  claim @is_descending()
  claim every key: K { identical(@value(key), (old self).unsorted_value(key)) }

  @writes.sort_with((a, b) => a.key < b.key)
  spec sorted = @writes
  @writes.reverse()
  prove every key: K { identical(@value(key), (old self).unsorted_value(key)) } by {
    sort_keeps_effect(sorted, old @writes, @sweeps, key, unswept(@stored(key)))
  }
}

// Returns the entry with the least key of those still to come.
internal inline fn Page.next(edit self) -> Entry<K, U.Value>? {
  proved require @is_descending()
  claim @is_descending()
  claim if result is some(given) { identical((old self).value(given.key), some(given.value)) }
  claim every key: K {
    if result is some(given) and given.key < key {
      identical(@value(key), (old self).value(key))
    } else {
      @value(key) is none
        and ((old self).value(key) is none or (result is some(given) and given.key == key))
    }
  }

  // Most entries have nothing waiting for them.
  if @sweeps.is_empty() and @at < @end and @leaf is some(leaf) {
    at = @at
    if not (@writes.last() is some(write) and write.key <= leaf.key_at(at)) {
      @at += 1
      return Entry { key: leaf.key_at(at), value: leaf.value_at(at) }
    }
  }

  loop {
    invariant every other: K { identical(@value(other), (old self).value(other)) }

    (key, stored) = try @take_first_key()
    if take @apply_first_writes(key, stored) is some(value) { return Entry { key, value } }
  }
}

// Takes the writes to the least key that's still to come, and returns that key's value.
inline fn Page.apply_first_writes(edit self, key: K, stored: read U.Value?) -> U.Value? {
  spec in_order = (old @writes).reversed()

  proved require @is_descending() and every write in @writes { key <= write.key }
  claim @is_descending() and every write in @writes { key < write.key }
  claim identical(
    result,
    finish(@sweeps, key, replay_writes(in_order, @sweeps, key, unswept<U.Value>(stored))),
  )
  claim every other: K {
    other == key or identical(@value(other), (old self).value(other))
  } by {
    replay_in_two(in_order, in_order.size - @writes.size, @sweeps, other, unswept(@stored(other)))
  }

  first = @start_of_last_writes(key)
  proof replay_in_two(in_order, @writes.size - first, @sweeps, key, unswept<U.Value>(stored))
  value = apply_writes(@writes[first..], :newest_first, @sweeps, key, stored)
  @writes.truncate(first)
  value
}

// Returns where the run of writes to this key at the end of the list starts.
inline fn Page.start_of_last_writes(self, key: K) -> Size {
  if @writes.find_last_where(write => write.key != key) is some(at) { at + 1 } else { 0 }
}

type WriteOrder = oldest_first | newest_first

// Returns the value that a key has after its own writes and the range updates. It starts from the
// newest put or removal, so it copies no value that's gone.
//
// `History` does that job for a single key. It only points into the batches, so that a `get`
// needn't build or sort a list, which only pays when a page of keys shares it.
inline fn apply_writes<K: Ordered + Copy + Owned, U: Update>(
  writes: [Write<K, U>],
  order: WriteOrder,
  sweeps: [Sweep<K, U>],
  key: K,
  stored: read U.Value?,
) -> U.Value? {
  spec in_order = if order is :oldest_first { writes } else { writes.reversed() }

  proved require every write in writes { write.key == key and write.older_sweeps() <= sweeps.size }
  claim identical(
    result,
    finish(sweeps, key, replay_writes(in_order, sweeps, key, unswept<U.Value>(stored))),
  )

  // `overwrite` and `at` count from the oldest write.
  last = writes.size - 1
  overwrite = match order {
    :oldest_first => writes.find_last_where(write => write.is_overwrite())
    :newest_first => writes.find_where(write => write.is_overwrite()).map(at => last - at)
  }

  var value: U.Value? = if overwrite is none { stored } else { none }, swept = 0
  for at in (overwrite else 0)..writes.size {
    invariant overwrite == at
      or identical(
        Progress { value, swept },
        replay_writes(in_order[..at], sweeps, key, unswept<U.Value>(stored)),
      )

    write = writes[if order is :oldest_first { at } else { last - at }]
    value = write.apply(apply_sweeps(sweeps, swept, write.older_sweeps(), key, value))
    swept = write.older_sweeps()
  }

  apply_sweeps(sweeps, swept, sweeps.size, key, value)
}

// Returns the value that one of a page's keys has after the range updates from `start` up to `end`.
inline fn apply_sweeps<K: Ordered + Copy + Owned, U: Update>(
  sweeps: [Sweep<K, U>],
  start: Size,
  end: Size,
  key: K,
  take value: U.Value?,
) -> U.Value? {
  proved require end <= sweeps.size
  claim identical(result, replay_sweeps(sweeps, start, end, key, old value))

  // This keeps the loop's setup out of scans that meet no range update.
  if sweeps.is_empty() { return value }
  var updated = value
  for at in start..end {
    invariant identical(updated, replay_sweeps(sweeps, start, at, key, old value))

    sweep = sweeps[at]
    if updated is not none and (sweep.covers_page or sweep.ranged.range.has(key)) {
      updated = sweep.ranged.update.apply(updated)
    }
  }

  updated
}

// Returns the least key that's still to come, and takes its stored value.
inline fn Page.take_first_key(edit self) -> (K, read U.Value?)? {
  proved require @is_descending()
  claim if result is some((least, stored)) {
    identical(stored, (old self).stored(least)) and every write in @writes { least <= write.key }
  } else {
    @writes.is_empty()
  }

  claim every key: K {
    if result is some((least, _)) and least < key {
      identical(@stored(key), (old self).stored(key))
    } else {
      @stored(key) is none
        and ((old self).stored(key) is none or (result is some((least, _)) and least == key))
    }
  }

  if @at < @end and @leaf is some(leaf) {
    at = @at
    if not (@writes.last() is some(write) and write.key < leaf.key_at(at)) {
      @at += 1
      return (leaf.key_at(at), leaf.value_at(at))
    }
  }

  ((try @writes.last()).key, none)
}
