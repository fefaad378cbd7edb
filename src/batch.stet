// The writes that are waiting to go down to one child.

import ./change { Update, outcome }
import ./message { Message, all_obey, overwrite_hides, replay, replay_unreached }
import ./range { Range, accounts_for, stays_below }
import ./restriction { Restriction }

pub data KeyedUpdate<K, U> { key: K, update: U }

// Where an entry's key and value are stored in its leaf.
pub type Slot = u16

// Most writes are updates, so those are kept in smaller forms that are quicker to route and apply.
// The writes to any one key are in order from the first of these lists to the last. So once a batch
// has a message, an update has to be one too.
pub type Batch<K: Ordered + Copy + Owned, U: Update> {
  // The updates that took a shortcut, each with the slot of its entry in the child, which is a
  // leaf.
  pub readonly slots: List<Slot> = [],
  pub readonly slot_updates: List<U> = [],

  pub readonly updates: List<KeyedUpdate<K, U>> = [],
  pub readonly messages: List<Message<K, U>> = [],
  pub readonly size: Size = 0,

  // How many of the entries under the child the deletions reach, counted again for each. The child
  // doesn't change while they wait.
  pub readonly reach: Size = 0,

  // No message from here on is a put, a removal or a deletion, so a read needn't look for one
  // there.
  overwrites_end: Size = 0,
}
  claim @slots.size == @slot_updates.size
  claim @size == @slots.size + @updates.size + @messages.size
  claim every message in @messages { not message.is_empty() }
  claim if @messages.is_empty() { @reach == 0 }
  claim @overwrites_end <= @messages.size
  claim every at in @overwrites_end..@messages.size { not @messages[at].is_overwrite() }

pub fn Batch.new() -> Batch<K, U> { Batch {} }

pub inline fn Batch.add_update(edit self, take keyed: KeyedUpdate<K, U>) {
  if @messages.is_empty() {
    @updates.push(keyed)
    @size += 1
  } else {
    @add(:change(take keyed.key, :update(take keyed.update)))
  }
}

// This goes ahead of the updates by key and the messages, so none of those can be for its key.
// `Branch.park_by_slot` makes its callers prove that.
pub inline fn Batch.add_slot_update(edit self, slot: Slot, take update: U) {
  @slots.push(slot)
  @slot_updates.push(update)
  @size += 1
}

// These fetch the memory that the next update will be written to.
pub inline fn Batch.prefetch_end(self) { @updates.prefetch(@updates.size) }

pub inline fn Batch.prefetch_slot_end(self) {
  @slots.prefetch(@slots.size)
  @slot_updates.prefetch(@slots.size)
}

internal fn Batch.add(edit self, take message: Message<K, U>, reach: Size = 0) {
  proved require not message.is_empty()
  claim every key: K {
    every value: U.Value? {
      identical(@effect(key, value), (old message).effect(key, (old self).effect(key, value)))
    }
  }

  if message.is_overwrite() { @overwrites_end = @messages.size + 1 }
  @messages.push(message)
  @messages.prefetch(@messages.size + 1)
  @size += 1
  @reach += reach
}

pub fn Batch.into_parts(take self) -> (List<KeyedUpdate<K, U>>, List<Message<K, U>>) {
  (take @updates, take @messages)
}

// Returns a first part of the range, and which message is the last to delete all of that, if any
// does. No later one deletes any of it.
pub fn Batch.cut_at_deletions(self, take range: Range<K>) -> (Range<K>, Int?) {
  claim (old range).is_empty() or result.0.begins(old range)
  claim @is_last_deletion(result.1, result.0, @messages.size)

  var part = range, last_deletion: Int? = none
  for i, message in @messages {
    // The part only shrinks, so what was true of the earlier messages stays true.
    invariant @is_last_deletion(last_deletion, part, i)

    :delete(deleted) = message else continue
    if deleted.has_start_of(part) {
      part = part.below(deleted.end)
      last_deletion = i
    } else if deleted.start is some(start) and part.has(start) {
      part = part.below(start)
    }
  }

  (part, last_deletion)
}

// Shortens a range to a last part that each deletion covers either all of or none of, and returns
// whether any covers it.
internal fn Batch.keep_last_part(self, edit range: Range<K>) -> Bool {
  proved require not range.is_empty()
  claim range.ends(old range) and @messages.all(message => message.leaves_uncut(range))
  claim if result { @messages.any(message => message.deletes_all(range)) }

  var is_deleted = false
  for done, message in @messages {
    invariant range.ends(old range) and @messages[..done].all(each => each.leaves_uncut(range))
    invariant if is_deleted { @messages.any(each => each.deletes_all(range)) }

    :delete(deleted) = message else continue
    if deleted.has_end_of(range) {
      range = range.at_least(deleted.start)
      is_deleted = true
    } else if deleted.end is some(end) and range.has(end) {
      range.start = end
    }
  }

  is_deleted
}

// Returns the value that a slot of the leaf has after the updates that took a shortcut to it.
pub inline fn Batch.apply_to_slot(self, slot: Slot, take value: U.Value?) -> U.Value? {
  claim identical(result, @slot_effect(slot, @slots.size, old value))

  var updated = value
  for i, waiting in @slots {
    if waiting == slot { updated = @slot_updates[i].apply(updated) }
  }

  updated
}

// Returns a run of the messages that does the same to the key as all of them do. If any of them
// overwrites the key, the run starts with the last that does.
pub inline fn Batch.messages_for(self, key: K) -> [Message<K, U>] {
  from self
  claim every value: U.Value? {
    identical(replay(result, key, value), replay(@messages, key, value))
  }

  claim every at in 1..result.size { not result[at].overwrites(key) }

  // It ends at the key's last message, so that few are compared both here and when they're applied.
  last = @messages.find_last_where(message => message.reaches(key))
  end = if last is some(at) { at + 1 } else { 0 }
  may_overwrite = @messages[..min(end, @overwrites_end)]
  start = may_overwrite.find_last_where(message => message.overwrites(key)) else 0
  prove every value: U.Value? {
    identical(replay(@messages[start..end], key, value), replay(@messages, key, value))
  } by {
    replay_unreached(@messages, end, key, value)
    if start > 0 {
      overwrite_hides(@messages[..end], start, key, value)
      overwrite_hides(@messages[start..end], 0, key, value)
    }
  }

  @messages[start..end]
}

// Returns the value that the key has after these updates.
pub fn apply_updates<K: Ordered + Copy + Owned, U: Update>(
  updates: [KeyedUpdate<K, U>],
  key: K,
  take value: U.Value?,
) -> U.Value? {
  claim identical(result, replay_updates(updates, key, old value))

  var updated = value
  for keyed in updates {
    if keyed.key == key { updated = keyed.update.apply(updated) }
  }

  updated
}

// Returns the greatest of `known` and the keys below `end` that this batch writes to by key.
pub fn Batch.last_key(self, end: K?, known: read K?) -> read K? {
  from self, known
  claim if stays_below(known, end) { stays_below(result, end) }
  claim every key: K {
    if accounts_for(known, key, end) or @effect(key, none) is not none {
      accounts_for(result, key, end)
    }
  }

  var last = last_updated(@updates, end, known)
  spec before = last
  for done, message in @messages {
    invariant if stays_below(known, end) { stays_below(last, end) }
    invariant if before is some(key) { accounts_for(last, key, none) }
    invariant every each in @messages[..done] {
      if each is :change(key, _) { accounts_for(last, key, end) }
    }

    if message is :change(key, _) and is_inside(key, last, end) { last = key }
  }

  last
}

// Returns the greatest of `known` and those of the updates' keys that are below `end`.
pub fn last_updated<K: Ordered + Copy + Owned, U: Update>(
  updates: [KeyedUpdate<K, U>],
  end: K?,
  known: read K?,
) -> read K? {
  from updates, known
  claim if stays_below(known, end) { stays_below(result, end) }
  claim if known is some(key) { accounts_for(result, key, none) }
  claim every keyed in updates { accounts_for(result, keyed.key, end) }

  var last: read K? = known
  for keyed in updates {
    if is_inside(keyed.key, last, end) { last = keyed.key }
  }

  last
}

// Both limits are left out. Like `Range.has`, it makes both comparisons.
inline fn is_inside<K: Ordered>(key: K, low: read K?, high: K?) -> Bool {
  is_below = low is some(limit) and key <= limit
  is_above = high is some(limit) and limit <= key
  not (is_below | is_above)
}

// The value that a slot should have after the first `count` updates that took a shortcut.
pub spec fn Batch.slot_effect(self, slot: Int, count: Int, value: U.Value?) -> U.Value? {
  require 0 <= count <= @slots.size

  replay_slots(@slots[..count], @slot_updates[..count], slot, value)
}

// The value that a slot should have after each of these updates by slot, in order.
pub spec fn replay_slots<U: Update>(
  slots: [Slot],
  updates: [U],
  slot: Int,
  value: U.Value?,
) -> U.Value? {
  require slots.size == updates.size

  if slots.size == 0 { return value }
  last = slots.size - 1
  before = replay_slots(slots[..last], updates[..last], slot, value)
  if slots[last] == slot { outcome(updates[last], before) } else { before }
}

// The value that a key should have after this update.
pub spec fn KeyedUpdate.effect<K: Ordered + Copy + Owned, U: Update>(
  self,
  key: K,
  value: U.Value?,
) -> U.Value? {
  if @key == key { outcome(@update, value) } else { value }
}

// The value that a key should have after this batch's updates by key, and then its messages. It
// leaves out the updates by slot, since only the leaf knows their keys. `Leaf.value_under` has
// those.
pub spec fn Batch.effect(self, key: K, value: U.Value?) -> U.Value? {
  replay(@messages, key, replay_updates(@updates, key, value))
}

// The value that a key should have after each of these updates, in order.
pub spec fn replay_updates<K: Ordered + Copy + Owned, U: Update>(
  updates: [KeyedUpdate<K, U>],
  key: K,
  value: U.Value?,
) -> U.Value? {
  claim updates.any(keyed => keyed.key == key) or identical(result, value)

  if updates.size == 0 { return value }
  updates[updates.size - 1].effect(key, replay_updates(updates[..updates.size - 1], key, value))
}

// Whether the message at `last` deletes all of the range, and no later one of the first `count`
// deletes any of it. If `last` is none, then none of them does.
pub spec fn Batch.is_last_deletion(self, last: Int?, range: Range<K>, count: Int) -> Bool {
  count <= @messages.size and (last is none or 0 <= (last else 0) < count) and every key: K {
    if range.covers(key) {
      every i in (last else 0)..count { @messages[i].deletes(key) == (i == last) }
    }
  }
}

// Whether the restriction allows each of this batch's writes.
pub spec fn Batch.obeys(self, restriction: Restriction<K>) -> Bool {
  (every keyed in @updates { restriction.allows(:key(keyed.key)) })
    and all_obey(@messages, restriction)
}
