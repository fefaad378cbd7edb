// A write that's on its way down the tree.

import ./change { Change, Update }
import ./range { Range }

pub type Message<K: Ordered + Copy + Owned, U: Update> = change(K, Change<U>) | delete(Range<K>)

// Returns the value that the key has after this message.
pub fn Message.apply(self, key: K, take value: U.Value?) -> U.Value? {
  match self {
    :change(changed, change) => if changed == key { change.apply(value) } else { value }
    :delete(range) => if range.has(key) { none } else { value }
  }
}
