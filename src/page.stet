// A scan reads the tree a page at a time.

import ./change { Update }
import ./leaf { Leaf }
import ./message { Message }
import ./range { Range }

// A copy of all the entries in a range, to which waiting messages can be applied.
pub data Page<K: Ordered + Copy + Owned, U: Update> { range: Range<K>, leaf: Leaf<K, U> }

pub fn Page.apply(edit self, message: Message<K, U>) {
  if message is :change(key, _) and not @range.has(key) { return }
  @leaf.apply(message)
}
