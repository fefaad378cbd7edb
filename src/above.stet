// The writes that are waiting above one node, which `get` and `last` bring down with them. At the
// leaf, both work out a key's value from them. For `last`, they also decide which of the node's
// keys still have values, and may add others.

import ./batch { Batch, KeyedUpdate, apply_updates, last_updated, replay_updates }
import ./change { Update }
import ./history { History }
import ./leaf { Entry, Leaf, is_last, max_slots }
import ./message { overwrite_hides, replay }
import ./page { Page }
import ./range { Range, accounts_for, stays_below }

// Trying a key looks through all of the waiting writes. So once this many have turned out to be
// removed, it's quicker to sort the writes into a page.
const max_tries = 8

// It goes up from the node's own batch, whose writes are the oldest, to the root's inbox.
pub type Above<K: Ordered + Copy + Owned, U: Update> =
  | batch(read Batch<K, U>, read Above<K, U>)
  | inbox([KeyedUpdate<K, U>])

// Shortens a range to a last part that each deletion covers either all of or none of, and returns
// whether any covers it.
internal fn Above.keep_last_part(self, edit range: Range<K>) -> Bool {
  proved require not range.is_empty()
  claim range.ends(old range) and @leaves_uncut(range)
  claim if result {
    every key: K { not range.covers(key) or @hides(key) }
  }

  :batch(batch, higher) = self else return false
  is_deleted = batch.keep_last_part(edit range)
  prove every key: K {
    if is_deleted and range.covers(key) { @hides(key) }
  } by {
    if batch.messages.find_where(message => message.deletes_all(range)) is some(i) {
      prove every value: U.Value? {
        identical(batch.effect(key, value), replay(batch.messages[i + 1..], key, none))
      } by {
        overwrite_hides(batch.messages, i, key, replay_updates(batch.updates, key, value))
      }
    }
  }

  higher.keep_last_part(edit range) or is_deleted
}

// Returns the last entry that a range of the leaf has after these writes. The batch is the leaf's.
// Each deletion has to cover either all of the range or none of it.
internal fn Above.last_in_leaf(
  self,
  leaf: Leaf<K, U>,
  batch: Batch<K, U>,
  take range: Range<K>,
) -> Entry<K, U.Value>? {
  proved require @leaves_uncut(range)
  claim is_last(result, old range, key => @effect(key, leaf.value_under(key, batch)))

  for _ in 0..max_tries {
    invariant range.start == (old range).start
    invariant if (old range).end is some(limit) { range.end is some(end) and end <= limit }
    invariant every passed: K {
      if (old range).covers(passed) and not range.covers(passed) {
        @effect(passed, leaf.value_under(passed, batch)) is none
      }
    }

    key = copy try @last_key(range.end, leaf.last_key(range.end))
    if not range.has(key) { return none }
    if take @get(key, :stored(leaf, batch)) is some(value) { return Entry { key, value } }
    range.end = key
  }

  if range.is_empty() { return none }
  proof stays_uncut(self, old range, range)
  var page = Page.of_leaf(leaf, batch, range, max_slots)
  @add_to(edit page)
  page.last()
}

// Adds these writes to a page, which each deletion has to cover either all of or none of.
//
// `Branch.first_page` builds a scan's pages from the same steps. It doesn't use this, because it
// has already found each batch's last deletion in cutting its range, and this would search again.
fn Above.add_to(self, edit page: Page<K, U>) {
  from self
  proved require @leaves_uncut(page.range)
  claim page.range == old page.range
  claim every key: K {
    if page.range.covers(key) {
      identical(page.unsorted_value(key), @effect(key, (old page).unsorted_value(key)))
    }
  }

  match self {
    :batch(batch, higher) => {
      if batch.messages.find_last_where(message => message.deletes_all(page.range)) is some(i) {
        page = Page.after_deletion(batch, i, page.range)
      } else {
        page.add_updates(batch.updates)
        page.add_messages(batch.messages)
      }

      higher.add_to(edit page)
    }
    :inbox(updates) => page.add_updates(updates)
  }
}

// Returns the greatest of `known` and the keys below `end` that have a write of their own.
fn Above.last_key(self, end: K?, known: read K?) -> read K? {
  from self, known
  claim if stays_below(known, end) { stays_below(result, end) }
  claim every key: K {
    if accounts_for(known, key, end) or @effect(key, none) is not none {
      accounts_for(result, key, end)
    }
  }

  match self {
    :batch(batch, higher) => higher.last_key(end, batch.last_key(end, known))
    :inbox(updates) => last_updated(updates, end, known)
  }
}

// Returns the value that the key has after these writes, given its history below them.
pub fn Above.get(self, key: K, below: History<K, U>) -> U.Value? {
  claim identical(result, @effect(key, below.value(key)))

  match self {
    :batch(batch, higher) => higher.get(key, below.followed_by(batch, key))
    :inbox(updates) => apply_updates(updates, key, below.get(key))
  }
}

// The rest of this file is for claims and proofs.

// The value that a key should have after these writes.
pub spec fn Above.effect(self, key: K, value: U.Value?) -> U.Value? {
  match self {
    :batch(batch, higher) => higher.effect(key, batch.effect(key, value))
    :inbox(updates) => replay_updates(updates, key, value)
  }
}

// Whether it makes no difference what value a key had before these writes.
pub spec fn Above.hides(self, key: K) -> Bool {
  every value: U.Value? { identical(@effect(key, value), @effect(key, none)) }
}

// Whether each deletion covers either all of a range or none of it.
pub spec fn Above.leaves_uncut(self, part: Range<K>) -> Bool {
  :batch(batch, higher) = self else return true
  batch.messages.all(message => message.leaves_uncut(part)) and higher.leaves_uncut(part)
}

pub proof fn stays_uncut<K: Ordered + Copy + Owned, U: Update>(
  above: Above<K, U>,
  whole: Range<K>,
  part: Range<K>,
) {
  require above.leaves_uncut(whole)
    and not part.is_empty()
    and (part.begins(whole) or part.ends(whole))
  claim above.leaves_uncut(part)

  if above is :batch(_, higher) { stays_uncut(higher, whole, part) }
}
