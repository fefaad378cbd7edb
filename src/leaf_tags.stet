// The root's side of the shortcuts: which of its leaves is where, and which keys have become busy.
//
// The hash table itself is kept outside the tree. A scan borrows the tree, and its type doesn't ask
// for keys that can be hashed.

import ./batch { Batch, KeyedUpdate, Slot }
import ./change { Update }
import ./leaf { Known }

// A key is busy if one batch has this many updates to it.
const busy_count = 3

// After this many updates, shortcuts are turned on if a quarter were to busy keys, and otherwise
// they're turned off.
const review_period = 1 << 14

const no_child = -1

// A key's entry is in this slot of the leaf that has this tag.
pub data Shortcut { tag: u32, slot: Slot }

pub type LeafTags<K: Ordered + Copy + Owned> {
  // The child that has each tag. A leaf loses its tag if any of its entries changes slot, which
  // ends all of its shortcuts at once.
  pub readonly children: List<i32> = [],

  // How many shortcuts were made with each tag, and how many of them all haven't ended.
  shortcut_counts: List<Size> = [],
  pub readonly live_count: Size = 0,

  // The shortcuts that the table hasn't taken yet.
  pub readonly learned: List<(K, Shortcut)> = [],

  // Whether the table's shortcuts use these tags. Only the root's are ever in use.
  pub readonly is_in_use: Bool = false,

  is_on: Bool = false,
  updates_seen: Int = 0,
  busy_updates_seen: Int = 0,
}

pub fn LeafTags.new() -> LeafTags<K> { LeafTags {} }

pub inline fn LeafTags.child(self, tag: u32) -> Size? { Size.of(@children[tag]) }

// Learns from a batch that a leaf has just applied, without moving any of its entries.
pub fn LeafTags.learn<K: Ordered + Copy + Owned, U: Update>(
  edit self,
  child: Size,
  leaf_size: Size,
  batch: Batch<K, U>,
  known: [Known],
) {
  // It only adds tags, and shortcuts to where the leaf found the batch's keys.
  claim if @is_in_use { @has_learned_from(old self, child, batch.updates, known) }

  if not @is_in_use { return }
  if known.size >= busy_count {
    var counts = List.filled(leaf_size, u16(0)), busy = List<Known>(), busy_updates = 0
    for found in known {
      invariant every each in busy { known.has(each) }

      count = counts[found.slot] + 1
      counts[found.slot] = count
      busy_updates += Int(count >= busy_count)
      if @is_on and count == busy_count { busy.push(found) }
    }

    @busy_updates_seen += busy_updates
    if not busy.is_empty() {
      tag = @tag_of(child)
      @shortcut_counts[tag] += busy.size
      @live_count += busy.size
      for found in busy {
        @learned.push((batch.updates[found.index].key, Shortcut { tag, slot: found.slot }))
      }
    }
  }

  @busy_updates_seen += batch.slots.size
  @updates_seen += batch.size
  if @updates_seen >= review_period { @review() }
}

fn LeafTags.review(edit self) {
  @is_on = 4 * @busy_updates_seen >= @updates_seen
  if not @is_on { @clear() }
  (@updates_seen, @busy_updates_seen) = (0, 0)
}

fn LeafTags.tag_of(edit self, child: Size) -> u32 {
  claim (old @children).is_prefix_of(@children) and @children.get(result) == child

  if @children.find(i32(child)) is some(tag) { return u32(tag) }
  @children.push(i32(child))
  @shortcut_counts.push(0)
  u32(@children.size - 1)
}

// Ends the shortcuts to the children from `start` up to `end`, which `count` others have replaced.
pub fn LeafTags.replace_children(edit self, start: Size, end: Size, count: Size) {
  claim @children.size == old @children.size
  claim every tag, child in old @children {
    @children[tag]
      == if child >= end {
        child + count - (end - start)
      } else if child >= start {
        no_child
      } else {
        child
      }
  }

  for tag, child in @children {
    if start <= child < end { @live_count -= @shortcut_counts[tag] }
  }

  moved_by = i32(count - (end - start))
  for edit child in @children {
    child = if child >= end { child + moved_by } else if child >= start { no_child } else { child }
  }
}

// Ends all of the shortcuts.
pub fn LeafTags.clear(edit self) {
  (@children, @shortcut_counts, @live_count, @learned, @is_in_use) = ([], [], 0, [], false)
}

// Starts again, for a table that's empty.
pub fn LeafTags.restart(edit self) {
  @clear()
  @is_in_use = true
}

pub fn LeafTags.take_learned(edit self) -> List<(K, Shortcut)> { @learned.take() }

pub spec fn LeafTags.has_learned_from<K: Ordered + Copy + Owned, U: Update>(
  self,
  before: LeafTags<K>,
  child: Int,
  updates: [KeyedUpdate<K, U>],
  known: [Known],
) -> Bool {
  before.is_in_use
    and before.children.is_prefix_of(@children)
    and every (key, shortcut) in @learned {
      before.learned.has((key, shortcut))
        or (@children.get(shortcut.tag) is some(tagged)
          and tagged == child
          and known.any(
            found => found.slot == shortcut.slot and updates.get(found.index)?.key == key
          ))
    }
}
