// A hash table of where the busiest keys are stored, while the root is directly above the leaves.
// An update that finds its key here still waits in its batch, but it needs no comparisons, on the
// way there or in the leaf.
//
// Keys are only added just as their leaf's batch is emptied. So if a batch has updates to one key
// both by slot and by key, those by slot are the older.

import ./batch { Slot }
import ./leaf_tags { LeafTags, Shortcut }

// A table that doesn't stay in the processor's cache saves no more time than it takes. One that
// fills up starts again, which also makes way for keys that have become busy since.
const max_keys = 1 << 15
const max_tags = 1 << 13

// A key's entry is in this slot of this child of the root.
pub data Target { child: Size, slot: Slot }

pub type Shortcuts<K: Key + Ordered + Copy + Owned> { by_key: Map<K, Shortcut> = Map() }

pub fn Shortcuts.new() -> Shortcuts<K> { Shortcuts {} }

pub fn Shortcuts.is_empty(self) -> Bool { @by_key.is_empty() }

pub inline fn Shortcuts.find(self, key: K, tags: LeafTags<K>) -> Target? {
  shortcut = try @by_key.get(key)
  Target { child: try tags.child(shortcut.tag), slot: shortcut.slot }
}

// Takes in what has happened at the root. This has to follow every change to the tree.
pub fn Shortcuts.catch_up(edit self, edit tags: LeafTags<K>) {
  is_full = @by_key.size + tags.learned.size > max_keys or tags.children.size > max_tags
  if is_full or not tags.is_in_use {
    @by_key = Map()
    tags.restart()
  } else {
    for (key, shortcut) in take tags.take_learned() { @by_key.put(key, shortcut) }
  }
}

pub spec fn Shortcuts.keys(self) -> List<K> { @by_key.keys() }

pub spec fn Shortcuts.is_caught_up(self, tags: LeafTags<K>) -> Bool {
  tags.learned.is_empty() and every _, shortcut in @by_key { shortcut.tag < tags.children.size }
}
