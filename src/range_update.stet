// An update to each key in a range that has a value.

import ./change { Update, outcome }
import ./range { Range }

pub type RangeUpdate<K: Ordered + Copy + Owned, U: Update> {
  pub readonly range: Range<K>,
  pub readonly update: U,

  // Each child needs a copy, but the tree also has to take updates that can't be copied, so this
  // brings its own way to make one. A `Frozen` would rule out updates that have a cleanup.
  copier: fn(U) -> U,
}
  claim if @copy_update() returns copied { identical(copied, @update) }

pub fn RangeUpdate.new<K: Ordered + Copy + Owned, U: Update + Copy>(
  take range: Range<K>,
  take update: U,
) -> RangeUpdate<K, U> {
  claim result.range == old range and identical(result.update, old update)

  RangeUpdate { range, update, copier: copy_of }
}

fn copy_of<U: Copy + Owned>(update: U) -> U { update }

fn RangeUpdate.copy_update(self) -> U { @copier(@update) }

// Returns the same update over another range.
pub fn RangeUpdate.over(self, take range: Range<K>) -> RangeUpdate<K, U> {
  claim result.range == old range and identical(result.update, @update)

  RangeUpdate { range, update: @copy_update(), copier: @copier }
}

// Returns the value that the key has after this update.
pub fn RangeUpdate.apply(self, key: K, take value: U.Value?) -> U.Value? {
  claim identical(result, @effect(key, old value))

  if value is not none and @range.has(key) { @update.apply(value) } else { value }
}

// What `apply` should return, for claims to use.
pub spec fn RangeUpdate.effect(self, key: K, value: U.Value?) -> U.Value? {
  if value is not none and @range.covers(key) { outcome(@update, value) } else { value }
}
