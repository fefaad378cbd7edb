// A scan reads the tree a page at a time.

import ./batch { KeyedUpdate }
import ./change { Update }
import ./leaf { Leaf }
import ./message { Message }
import ./range { Range }

// A copy of all the entries in a range, to which waiting messages can be applied.
pub data Page<K: Ordered + Copy + Owned, U: Update> { range: Range<K>, leaf: Leaf<K, U> }

pub fn Page.apply(edit self, message: Message<K, U>) {
  tested claim @range == old @range
  tested claim every key: K {
    before = (old @leaf).value(key)
    if @range.covers(key) {
      identical(@leaf.value(key), message.effect(key, before))
    } else {
      before is not none or @leaf.value(key) is none
    }
  }

  if message is :change(key, _) and not @range.has(key) { return }
  @leaf.apply(message)
}

pub fn Page.apply_updates(edit self, updates: [KeyedUpdate<K, U>]) {
  for keyed in updates {
    if @range.has(keyed.key) { @leaf.update(keyed) }
  }
}

// Whether this page is the first part of a range, and holds nothing outside that part.
pub spec fn Page.begins(self, whole: Range<K>) -> Bool {
  @range.start == whole.start
    and (whole.is_empty() or not @range.is_empty())
    and (if whole.end is some(limit) { @range.end is some(end) and end <= limit } else { true })
    and every key: K { @range.covers(key) or @leaf.value(key) is none }
}
