// A hash table of where a branch's busiest keys are stored. An update that finds its key here still
// waits in its batch, but it needs no comparisons, on the way there or in the leaf.
//
// Keys are only added just as their leaf's batch is emptied. So if a batch has updates to one key
// both by slot and by key, those by slot are the older.

import ./batch { Batch, Slot }
import ./change { Update }
import ./leaf { Known }

// A table that doesn't stay in the processor's cache is slower than the comparisons that it saves.
// One that fills up starts again, which also makes way for keys that have become busy since.
const max_keys = 1 << 15
const max_tags = 1 << 13

// A key is busy if one batch has this many updates to it.
const busy_count = 3

// After this many updates, the table is turned on if a quarter were to busy keys, and otherwise
// off.
const review_period = 1 << 14

const no_child = -1

// A key's entry is in this slot of the leaf that has this tag.
data Shortcut { tag: u16, slot: Slot }

// The same, with the leaf's position among the branch's children.
pub data Target { child: Size, slot: Slot }

pub type Shortcuts<K: Key + Ordered + Copy + Owned> {
  by_key: Map<K, Shortcut> = Map(),

  // The child that has each tag. A leaf loses its tag if any of its entries changes slot, which
  // ends all of its shortcuts at once.
  children: List<i32> = [],

  is_on: Bool = false,
  updates_seen: Int = 0,
  busy_updates_seen: Int = 0,
}
  claim every _, shortcut in @by_key { shortcut.tag < @children.size }

pub fn Shortcuts.new() -> Shortcuts<K> { Shortcuts {} }

pub fn Shortcuts.is_empty(self) -> Bool { @by_key.is_empty() }

pub inline fn Shortcuts.find(self, key: K) -> Target? {
  shortcut = try @by_key.get(key)
  Target { child: try Size.of(@children[shortcut.tag]), slot: shortcut.slot }
}

// Learns from a batch that a leaf has just applied, without moving any of its entries.
pub fn Shortcuts.learn<K: Key + Ordered + Copy + Owned, U: Update>(
  edit self,
  child: Size,
  leaf_size: Size,
  batch: Batch<K, U>,
  known: [Known],
) {
  if known.size >= busy_count {
    var counts = List.filled(leaf_size, u16(0)), busy = List<Known>(), busy_updates = 0
    for found in known {
      count = counts[found.slot] + 1
      counts[found.slot] = count
      busy_updates += Int(count >= busy_count)
      if @is_on and count == busy_count { busy.push(found) }
    }

    @busy_updates_seen += busy_updates
    if not busy.is_empty() {
      if @by_key.size + busy.size > max_keys or @children.size == max_tags { @clear() }
      tag = @tag_of(child)
      for found in busy {
        @by_key[batch.updates[found.index].key] = Shortcut { tag, slot: found.slot }
      }
    }
  }

  @busy_updates_seen += batch.slots.size
  @updates_seen += batch.size
  if @updates_seen >= review_period { @review() }
}

fn Shortcuts.review(edit self) {
  @is_on = 4 * @busy_updates_seen >= @updates_seen
  if not @is_on { @clear() }
  (@updates_seen, @busy_updates_seen) = (0, 0)
}

fn Shortcuts.tag_of(edit self, child: Size) -> u16 {
  if @children.find(i32(child)) is some(tag) { return u16(tag) }
  @children.push(i32(child))
  u16(@children.size - 1)
}

// Ends the shortcuts to the children from `start` up to `end`, which `count` others have replaced.
pub fn Shortcuts.replace_children(edit self, start: Size, end: Size, count: Size) {
  moved_by = i32(count - (end - start))
  for edit child in @children {
    child = if child >= end { child + moved_by } else if child >= start { no_child } else { child }
  }
}

pub fn Shortcuts.clear(edit self) { (@by_key, @children) = (Map(), []) }

pub spec fn Shortcuts.keys(self) -> List<K> { @by_key.keys() }
