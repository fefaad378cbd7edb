// A B-tree whose branches have buffers.
//
// Writes only move down, a whole batch at a time, so for any one key, a write is newer than all
// those below it. That's why they need no timestamps: a read applies a key's writes from the bottom
// up. It starts from the newest put, removal or range deletion that's waiting for the key, and only
// from the leaf's value if there's none.
//
// A function with a `proved require` is at most `internal`. If it were `pub`, each program that
// imports the package would have to prove the whole tree again for its own types.

part tree_writes, tree_routing, tree_parking, tree_shortcuts, tree_tallies, tree_sending
part tree_balance, tree_last, tree_proofs, tree_shape

import ./above { Above, stays_uncut }
import ./batch { Batch, KeyedUpdate, Slot, replay_updates }
import ./bound { Bound }
import ./change { Update }
import ./leaf { Entry, Leaf, is_last, max_slots, slot_update_applies }
import ./leaf_tags { LeafTags, Shortcut }
import ./limits { Limits, full_ranges }
import ./message { Message, replay, replay_outside }
import ./page { Page, PageSize }
import ./range { Range }
import ./range_update { RangeUpdate }
import ./restriction { Restriction }
import ./search { count_before_each, is_sorted }
import ./shortcuts { Shortcuts, Target }
import ./stats { Shape, Stats }
import ./tally { Tally }

pub type Node<K: Ordered + Copy + Owned, U: Update> = leaf(Leaf<K, U>) | branch(Branch<K, U>)

// Each level at least doubles the number of leaves, so no memory could hold a tree that's near this
// limit. `max_batch` relies on there being one.
const max_level = 64

// How far a branch is above its leaves.
pub type Level = u8 where 1 <= it <= max_level

// A branch's buffer is its children's batches. Child i has the keys from pivots[i - 1] up to, but
// not including, pivots[i].
pub type Branch<K: Ordered + Copy + Owned, U: Update> {
  pivots: List<K>,
  children: List<Child<K, U>>,
  pub readonly waiting: Size,
  pub readonly level: Level,

  // The total of the children's tallies, so that a deletion needn't visit what it covers.
  tally: Tally,

  // Only the root uses these, so the box keeps every other node small.
  tags: Box<LeafTags<K>> = Box.of(LeafTags.new()),

  // What `settle` has to mend, so that it doesn't have to look at every child. These are the
  // children whose batches are full, and whether any child may be too small.
  full: List<Size> = [],
  may_have_small_child: Bool = false,

  // The span of children that the last updates went to. It's only a guess at where the next will.
  first_routed: Size = 0,
  last_routed: Size = 0,
}
  claim @waiting == @children.sum(child => child.batch.size)
  claim @tally.stored == @children.sum(child => child.node.tally().stored)
  claim @tally.reached == @children.sum(child => child.node.tally().reached + child.batch.reach)
  claim @children.size == @pivots.size + 1
  claim every child in @children { child.node.level() + 1 == @level }
  claim every at in @full { at < @children.size }
  claim every j in 0..@pivots.size {
    every i in 0..j { @pivots[i] <= @pivots[j] }
  }

  claim every i, pivot in @pivots {
    @children[i].is_within(:below(pivot)) and @children[i + 1].is_within(:at_least(pivot))
  }

// The batch holds the messages that haven't been sent to the node yet.
type Child<K: Ordered + Copy + Owned, U: Update> { batch: Batch<K, U>, node: Node<K, U> }
  claim every slot in @batch.slots { @node is :leaf(leaf) and slot < leaf.size() }

// Returns a branch with one child and an empty buffer.
pub fn Branch.above(take node: Node<K, U>) -> Branch<K, U> {
  level = Level(node.level() + 1)
  tally = node.tally()
  Branch { pivots: [], children: [Child { batch: Batch.new(), node }], waiting: 0, level, tally }
}

fn Node.level(self) -> Int {
  if self is :branch(branch) { branch.level } else { 0 }
}

// Returns the value that a key has after the writes above this branch.
pub fn Branch.get(self, key: K, above: Above<K, U>, edit nodes_touched: Int) -> U.Value? {
  claim nodes_touched == old nodes_touched + @level + 1
  claim identical(result, above.effect(key, @value(key)))

  nodes_touched += 1
  child = @children[@route(key)]
  above_child = Above.batch(child.batch, above)
  match child.node {
    :leaf(leaf) => {
      nodes_touched += 1
      above_child.get(key, :stored(leaf, child.batch))
    }
    :branch(branch) => branch.get(key, above_child, edit nodes_touched)
  }
}

// Returns a page for the first part of a range, which can't be empty. That part ends where a leaf
// does, at either end of a waiting deletion, or after `max_stored` of the leaf's entries.
internal fn Branch.first_page(
  self,
  range: Range<K>,
  max_stored: PageSize,
  edit nodes_touched: Int,
) -> Page<K, U> {
  from self
  proved require not range.is_empty()
  claim result.begins(range)
  claim every key: K {
    identical(result.unsorted_value(key), if result.range.covers(key) { @value(key) } else { none })
  }

  nodes_touched += 1
  at = @route_start(range)
  child = @children[at]
  (part, last_deletion) = child.batch.cut_at_deletions(range.below(@pivots.get(at)))
  prove every key: K { not part.covers(key) or owner(@pivots, key) == at }

  // The node isn't visited if it's all deleted, so a scan doesn't go through leaves that are dead.
  if last_deletion is some(i) { return Page.after_deletion(child.batch, i, part) }

  var page = match child.node {
    :leaf(leaf) => {
      nodes_touched += 1
      Page.of_leaf(leaf, child.batch, part, max_stored)
    }
    :branch(branch) => branch.first_page(part, max_stored, edit nodes_touched)
  }

  page.add_updates(child.batch.updates)
  page.add_messages(child.batch.messages)
  page
}

// Adds this branch and all that's below it to a shape. The root is at depth 1.
pub fn Branch.measure(self, depth: Int, edit shape: Shape) {
  claim if @is_drained() { shape.waiting == old shape.waiting }
  claim shape.height == depth + @level
  claim shape.stored == old shape.stored + @stored()
  claim every limit: Size {
    if @buffers_fit(limit) and old shape.fullest_buffer <= limit { shape.fullest_buffer <= limit }
  }

  shape.nodes += 1
  shape.waiting += @waiting
  shape.fullest_buffer = max(shape.fullest_buffer, @waiting)
  for done, child in @children {
    invariant done == 0 or shape.height == depth + @level
    invariant shape.stored == old shape.stored + @children[..done].sum(each => each.node.stored())

    match child.node {
      :leaf(leaf) => {
        shape.height = depth + 1
        shape.nodes += 1
        shape.stored += leaf.size()
      }
      :branch(branch) => branch.measure(depth + 1, edit shape)
    }
  }
}
