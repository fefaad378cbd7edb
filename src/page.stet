// A scan reads the tree a page at a time.

import ./batch { Batch, KeyedUpdate }
import ./change { Change, Update, outcome }
import ./leaf { Entry, Leaf }
import ./message { Message }
import ./range { Range }

pub type PageSize = Size where 1 <= it

// A run of one leaf's entries, and the waiting writes in the same range. It only borrows them, and
// works out each value when it's asked for, so a scan copies no value that it doesn't give.
pub type Page<K: Ordered + Copy + Owned, U: Update> {
  pub readonly range: Range<K>,

  // The stored entries still to come are at the positions from `at` up to `end`.
  leaf: read Leaf<K, U>? = none,
  at: Size = 0,
  end: Size = 0,

  // These are added oldest first. `sort` then puts the one that applies first at the end.
  writes: List<Write<K, U>> = [],
}

type Write<K: Ordered + Copy + Owned, U: Update> { key: read K, action: Action<U> }
type Action<U: Update> = update(read U) | change(read Change<U>)

// Returns a page with no stored entries.
pub fn Page.blank(take range: Range<K>) -> Page<K, U> { Page { range } }

// Returns a page for as much of the range as has at most `max_stored` of the leaf's entries.
pub fn Page.of_leaf(leaf: Leaf<K, U>, take range: Range<K>, max_stored: PageSize) -> Page<K, U> {
  (at, range_end) = leaf.span(range)
  end = min(range_end, at + max_stored)
  leaf.prefetch_entries(at, end)
  if end < range_end { range.end = leaf.key_at(end) }
  Page { range, leaf, at, end }
}

// Adds those of a batch's updates by slot that are to the page's stored entries.
pub fn Page.add_slot_updates(edit self, batch: Batch<K, U>) {
  from batch

  if batch.slots.is_empty() { return }
  leaf = @leaf else panic("only a leaf's batch has slots")
  var is_in_page = List.filled(leaf.size(), false)
  for at in @at..@end { is_in_page[leaf.slot_at(at)] = true }
  for i, slot in batch.slots {
    if is_in_page[slot] {
      @writes.push(Write { key: leaf.key_in(slot), action: :update(batch.slot_updates[i]) })
    }
  }
}

// Adds those of the updates that are in the page's range.
pub fn Page.add_updates(edit self, updates: [KeyedUpdate<K, U>]) {
  from updates

  for keyed in updates {
    if @range.has(keyed.key) {
      @writes.push(Write { key: keyed.key, action: :update(keyed.update) })
    }
  }
}

// Adds those of the messages that are in the page's range, where none of them may be a deletion.
pub fn Page.add_messages(edit self, messages: [Message<K, U>]) {
  from messages

  for message in messages {
    if message is :change(key, change) and @range.has(key) {
      @writes.push(Write { key, action: :change(change) })
    }
  }
}

// Gets the page ready for `next`, once it has all of its writes.
pub fn Page.sort(edit self) {
  @writes.sort_with((a, b) => a.key < b.key)
  @writes.reverse()
}

// Returns the entry with the least key of those still to come.
pub inline fn Page.next(edit self) -> Entry<K, U.Value>? {
  loop {
    (key, stored) = try @next_key()
    var value = stored
    while @writes.last() is some(write) and write.key == key {
      value = match write.action {
        :update(update) => update.apply(value)
        :change(change) => change.apply(value)
      }

      @writes.pop()
    }

    if take value is some(found) { return Entry { key, value: found } }
  }
}

// Returns the least key that's still to come, and its stored value.
inline fn Page.next_key(edit self) -> (K, U.Value?)? {
  if @at < @end and @leaf is some(leaf) {
    at = @at
    if not (@writes.last() is some(write) and write.key < leaf.key_at(at)) {
      @at += 1
      return (leaf.key_at(at), leaf.value_at(at))
    }
  }

  ((try @writes.last()).key, none)
}

pub spec fn Page.is_sorted(self) -> Bool {
  every i in 1..@writes.size { @writes[i].key <= @writes[i - 1].key }
}

// The value that a sorted page will give for a key, if that's still to come.
pub spec fn Page.value(self, key: K) -> U.Value? {
  stored = if @leaf is some(leaf) and any at in @at..@end { leaf.key_at(at) == key } {
    leaf.value(key)
  } else {
    none
  }

  replay_backward(@writes, key, stored)
}

spec fn replay_backward<K: Ordered + Copy + Owned, U: Update>(
  writes: [Write<K, U>],
  key: K,
  value: U.Value?,
) -> U.Value? {
  if writes.size == 0 { return value }
  before = replay_backward(writes[1..], key, value)
  if writes[0].key != key { return before }
  match writes[0].action {
    :update(update) => outcome(update, before)
    :change(change) => change.effect(before)
  }
}

// Whether this page is the first part of a range.
pub spec fn Page.begins(self, whole: Range<K>) -> Bool {
  @range.start == whole.start
    and (whole.is_empty() or not @range.is_empty())
    and (if whole.end is some(limit) { @range.end is some(end) and end <= limit } else { true })
}
