// A hash table of where the busiest keys are stored, while the root is directly above the leaves.
// An update that finds its key here still waits in its batch, but it needs no comparisons, on the
// way there or in the leaf.
//
// Keys are only added just as their leaf's batch is emptied. So if a batch has updates to one key
// both by slot and by key, those by slot are the older. tree_shortcuts.stet proves that.

import ./batch { Slot }
import ./leaf_tags { LeafTags, Shortcut }

// A table that doesn't stay in the processor's cache saves no more time than it takes. One that
// fills up starts again, which also makes way for keys that have become busy since.
const max_keys = 1 << 15
const max_tags = 1 << 13

// A key's entry is in this slot of this child of the root.
pub data Target { child: Size, slot: Slot }

pub type Shortcuts<K: Key + Ordered + Copy + Owned> { by_key: Map<K, Shortcut> = Map() }
  claim @by_key.size <= max_keys

pub fn Shortcuts.new() -> Shortcuts<K> { Shortcuts {} }

pub fn Shortcuts.is_empty(self) -> Bool { @by_key.is_empty() }

pub inline fn Shortcuts.find(self, key: K, tags: LeafTags<K>) -> Target? {
  shortcut = try @by_key.get(key)
  Target { child: try tags.child(shortcut.tag), slot: shortcut.slot }
}

// Takes in what has happened at the root. This has to follow every change to the tree.
pub fn Shortcuts.catch_up(edit self, edit tags: LeafTags<K>) {
  claim tags.learned.is_empty()

  // No shortcut outlives the tags that it was made with.
  claim every key: K {
    if @get(key) is some(shortcut) {
      (old tags).is_in_use
        and tags.children == (old tags).children
        and ((old self).get(key) == shortcut or (old tags).learned.has((key, shortcut)))
    }
  }

  is_full = @by_key.size + tags.learned.size > max_keys or tags.children.size > max_tags
  if is_full or not tags.is_in_use {
    @by_key = Map()
    tags.restart()
  } else {
    for done, (key, shortcut) in take tags.take_learned() {
      invariant @by_key.size <= old @by_key.size + done

      @by_key.put(key, shortcut)
    }

    // A shortcut that has ended may hold the last copy of a deleted key. Finding those takes a pass
    // through the table, so they wait until they outnumber the others.
    if @by_key.size > 2 * tags.live_count {
      @by_key.retain((_, shortcut) => tags.child(shortcut.tag) is not none)
      @by_key.shrink_to_fit()
    }
  }
}

// The key's shortcut, whether or not that has ended.
pub spec fn Shortcuts.get(self, key: K) -> Shortcut? { @by_key.get(key) }
