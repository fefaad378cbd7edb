// The writes that are waiting above one node. A search for the last entry brings them down with it,
// since they decide which of the node's keys still have values, and may add others.

import ./batch { Batch, KeyedUpdate, apply_updates, last_updated }
import ./change { Update }
import ./leaf { Entry, Leaf, max_slots }
import ./page { Page }
import ./range { Range }

// Trying a key looks through all of the waiting writes. So once this many have turned out to be
// removed, it's quicker to sort the writes into a page.
const max_tries = 8

// It goes up from the node's own batch, whose writes are the oldest, to the root's inbox.
pub type Above<K: Ordered + Copy + Owned, U: Update> =
  | batch(read Batch<K, U>, read Above<K, U>)
  | inbox([KeyedUpdate<K, U>])

// Shortens a range to a last part that each deletion covers either all of or none of, and returns
// whether any covers it.
pub fn Above.keep_last_part(self, edit range: Range<K>) -> Bool {
  :batch(batch, higher) = self else return false
  is_deleted = batch.keep_last_part(edit range)
  higher.keep_last_part(edit range) or is_deleted
}

// Returns the last entry that a range of the leaf has after these writes. The batch is the leaf's.
// Each deletion has to cover either all of the range or none of it.
pub fn Above.last_in_leaf(
  self,
  leaf: Leaf<K, U>,
  batch: Batch<K, U>,
  take range: Range<K>,
) -> Entry<K, U.Value>? {
  for _ in 0..max_tries {
    key = copy try @last_key(range.end, leaf.last_key(range.end))
    if not range.has(key) { return none }
    if take @apply(key, leaf.get(key, batch)) is some(value) { return Entry { key, value } }
    range.end = key
  }

  if range.is_empty() { return none }
  var page = Page.of_leaf(leaf, batch, range, max_slots)
  @add_to(edit page)
  page.last()
}

// Adds these writes to a page, which each deletion has to cover either all of or none of.
fn Above.add_to(self, edit page: Page<K, U>) {
  from self

  match self {
    :batch(batch, higher) => {
      if batch.messages.find_last_where(message => message.deletes_all(page.range)) is some(i) {
        page = Page.blank(page.range)
        page.add_messages(batch.messages[i + 1..])
      } else {
        page.add_updates(batch.updates)
        page.add_messages(batch.messages)
      }

      higher.add_to(edit page)
    }
    :inbox(updates) => page.add_updates(updates)
  }
}

// Returns the greatest of `known` and the keys below `end` that have a write of their own.
fn Above.last_key(self, end: K?, known: read K?) -> read K? {
  from self, known

  match self {
    :batch(batch, higher) => higher.last_key(end, batch.last_key(end, known))
    :inbox(updates) => last_updated(updates, end, known)
  }
}

// Returns the value that the key has after these writes.
fn Above.apply(self, key: K, take value: U.Value?) -> U.Value? {
  match self {
    :batch(batch, higher) => higher.apply(key, batch.apply(key, value))
    :inbox(updates) => apply_updates(updates, key, value)
  }
}
