// A write that's on its way down the tree.

import ./bound { Bound }
import ./change { Change, Update }
import ./range { Range }
import ./range_update { RangeUpdate }
import ./restriction { Restriction }

// The box keeps every other message as small as it would be without range updates.
pub type Message<K: Ordered + Copy + Owned, U: Update> =
  | change(K, Change<U>)
  | delete(Range<K>)
  | update_range(Box<RangeUpdate<K, U>>)

// Returns the value that the key has after this message.
pub fn Message.apply(self, key: K, take value: U.Value?) -> U.Value? {
  claim identical(result, @effect(key, old value))

  match self {
    :change(changed, change) => if changed == key { change.apply(value) } else { value }
    :delete(range) => if range.has(key) { none } else { value }
    :update_range(ranged) => ranged.apply(key, value)
  }
}

// Returns the value that the key has after these messages.
pub inline fn apply_messages<K: Ordered + Copy + Owned, U: Update>(
  messages: [Message<K, U>],
  key: K,
  take value: U.Value?,
) -> U.Value? {
  claim identical(result, replay(messages, key, old value))

  var updated = value
  for message in messages { updated = message.apply(key, updated) }
  updated
}

pub inline fn Message.reaches(self, key: K) -> Bool {
  match self {
    :change(changed, _) => changed == key
    :delete(range) => range.has(key)
    :update_range(ranged) => ranged.range.has(key)
  }
}

// Whether this is a put, a removal or a range deletion, which does away with the values it reaches.
pub inline fn Message.is_overwrite(self) -> Bool {
  match self {
    :change(_, change) => change.is_overwrite()
    :delete(_) => true
    :update_range(_) => false
  }
}

pub inline fn Message.overwrites(self, key: K) -> Bool { @is_overwrite() and @reaches(key) }

// Whether this is a deletion whose range has no keys. A scan couldn't get past one.
pub fn Message.is_empty(self) -> Bool { self is :delete(range) and range.is_empty() }

pub fn Message.deletes_all(self, part: Range<K>) -> Bool {
  self is :delete(range) and range.has_all_of(part)
}

// Whether this is a range deletion or a range update.
pub fn Message.has_range(self) -> Bool { self is not :change(_, _) }

pub spec fn Message.obeys(self, restriction: Restriction<K>) -> Bool {
  match self {
    :change(key, _) => restriction.allows(:key(key))
    :delete(range) => restriction.allows(:deletion(range))
    :update_range(ranged) => restriction.allows(:range_update(ranged.range))
  }
}

pub spec fn Message.is_within(self, bound: Bound<K>) -> Bool { @obeys(:within(bound)) }

pub spec fn Message.deletes(self, key: K) -> Bool { self is :delete(range) and range.covers(key) }

// Whether this message deletes either all of a range or none of it.
pub spec fn Message.leaves_uncut(self, part: Range<K>) -> Bool {
  @deletes_all(part) or every key: K { not (part.covers(key) and @deletes(key)) }
}

pub spec fn all_obey<K: Ordered + Copy + Owned, U: Update>(
  batch: [Message<K, U>],
  restriction: Restriction<K>,
) -> Bool {
  every message in batch { message.obeys(restriction) }
}

// The value that a key should have after this message.
pub spec fn Message.effect(self, key: K, value: U.Value?) -> U.Value? {
  match self {
    :change(changed, change) => if changed == key { change.effect(value) } else { value }
    :delete(range) => if range.covers(key) { none } else { value }
    :update_range(ranged) => ranged.effect(key, value)
  }
}

// The value that a key should have after each of these messages, in order.
pub spec fn replay<K: Ordered + Copy + Owned, U: Update>(
  batch: [Message<K, U>],
  key: K,
  value: U.Value?,
) -> U.Value? {
  // Only a write to the key itself can make it.
  claim if value is none and result is not none {
    batch.any(message => message is :change(changed, _) and changed == key)
  }

  if batch.size == 0 { return value }
  batch[batch.size - 1].effect(key, replay(batch[..batch.size - 1], key, value))
}

// Messages do nothing to a key that's on the other side of a pivot.
pub proof fn replay_outside<K: Ordered + Copy + Owned, U: Update>(
  batch: [Message<K, U>],
  bound: Bound<K>,
  key: K,
  value: U.Value?,
) {
  claim if all_obey(batch, :within(bound)) and not bound.admits(key) {
    identical(replay(batch, key, value), value)
  }

  if batch.size > 0 { replay_outside(batch[..batch.size - 1], bound, key, value) }
}

// After an overwrite, it doesn't matter what happened to the key before.
pub proof fn overwrite_hides<K: Ordered + Copy + Owned, U: Update>(
  batch: [Message<K, U>],
  at: Int,
  key: K,
  value: U.Value?,
) {
  require 0 <= at < batch.size and batch[at].overwrites(key)
  claim identical(
    replay(batch, key, value),
    replay(batch[at + 1..], key, batch[at].effect(key, none)),
  )

  if at < batch.size - 1 { overwrite_hides(batch[..batch.size - 1], at, key, value) }
}

// The messages after a key's last one do nothing to it.
pub proof fn replay_unreached<K: Ordered + Copy + Owned, U: Update>(
  batch: [Message<K, U>],
  end: Int,
  key: K,
  value: U.Value?,
) {
  require 0 <= end <= batch.size and every at in end..batch.size { not batch[at].reaches(key) }
  claim identical(replay(batch, key, value), replay(batch[..end], key, value))

  if end < batch.size { replay_unreached(batch[..batch.size - 1], end, key, value) }
}
