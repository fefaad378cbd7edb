// The top of the tree, where writes come in.

import ./batch { KeyedUpdate, replay_updates }
import ./change { Update }
import ./leaf { Entry, Leaf, is_last }
import ./limits { Limits }
import ./message { Message }
import ./page { Page, PageSize }
import ./range { Range }
import ./shortcuts { Shortcuts }
import ./stats { Shape, Stats }
import ./tree { Branch, height_is_logarithmic, leaves_are_filled, stored_is_live }

// Updates are much cheaper to route several at a time, but every read has to look through those
// that haven't been routed yet.
const inbox_size = 128

// The tree's functions require no more than these claims, so a caller has nothing to prove.
pub type Root<K: Key + Ordered + Copy + Owned, U: Update> {
  pub readonly contents: Contents<K, U>,
  shortcuts: Shortcuts<K>,
  pub readonly limits: Limits,

  // The writes left until the range updates are overdue. Often nothing more is written to their
  // keys, so otherwise their batches might never fill, and what they remove would never be freed.
  countdown: Size = 0,
}
  claim @contents.buffers_fit(@limits.buffer)
  claim @contents.inbox.size < inbox_size
  claim @contents.branch.agrees_with(@shortcuts)
  claim @contents.branch.is_balanced(@limits)
  claim if @countdown == 0 { @contents.branch.has_no_range_update() }

// All that a read needs. A scan borrows this, and so doesn't ask for keys that can be hashed.
//
// The inbox is the newest part of the root's buffer, and counts toward its limit.
pub type Contents<K: Ordered + Copy + Owned, U: Update> {
  inbox: List<KeyedUpdate<K, U>>,
  branch: Branch<K, U>,
}

pub fn Root.new(limits: Limits) -> Root<K, U> {
  claim result.limits == limits
  claim every key: K { result.value(key) is none }

  contents = Contents<K, U> { inbox: [], branch: Branch.above(:leaf(Leaf.new())) }
  Root { contents, shortcuts: Shortcuts.new(), limits }
}

pub inline fn Root.update(edit self, take keyed: KeyedUpdate<K, U>, edit stats: Stats) {
  claim every key: K {
    identical(@value(key), (old keyed).effect(key, (old self).value(key)))
  }

  claim @countdown == max(old @countdown - 1, 0)

  @count_write(edit stats)
  @contents.inbox.push(keyed)
  size = @contents.inbox.size
  if size == inbox_size or size > @limits.buffer - @contents.branch.waiting {
    @contents.empty_inbox(edit @shortcuts, @limits, edit stats)
  }
}

pub fn Root.write(edit self, take message: Message<K, U>, edit stats: Stats) {
  require not message.is_empty()
  claim every key: K {
    identical(@value(key), (old message).effect(key, (old self).value(key)))
  }

  // No write puts off a countdown that's running, and only a range update starts or shortens one.
  claim if old @countdown > 1 { @countdown < old @countdown }
  claim old message is :update_range(_) or @countdown == max(old @countdown - 1, 0)

  @count_write(edit stats)
  @contents.empty_inbox(edit @shortcuts, @limits, edit stats)
  @park(message, edit stats)
}

// A range update may wait through as many later writes as the map has entries in its leaves and
// writes at its root. So sending it takes no more than a step or so for each of those later writes.
inline fn Root.park(edit self, take message: Message<K, U>, edit stats: Stats) {
  spec allowed = (old @contents).stored() + (old @contents).branch.waiting + 1
  spec is_sooner = old @countdown == 0 or allowed < old @countdown

  proved require @contents.inbox.is_empty() and not message.is_empty()
  claim @countdown
    == if old message is :update_range(_) and is_sooner { allowed } else { old @countdown }
  claim every key: K {
    identical(@value(key), (old message).effect(key, (old self).value(key)))
  }

  if message is :update_range(_) {
    size = @contents.branch.entry_count() + @contents.branch.waiting
    if @countdown == 0 or size < @countdown { @countdown = size + 1 }
  }

  @contents.branch.write(message, @limits, edit stats)
  @contents.branch.report_to(edit @shortcuts)
}

// This comes before the write is parked, so a range update is never overdue in its own call.
inline fn Root.count_write(edit self, edit stats: Stats) {
  claim @countdown == max(old @countdown - 1, 0)
  claim every key: K { identical(@value(key), (old self).value(key)) }

  stats.count_write()
  if @countdown == 0 { return }
  if @countdown == 1 { @send_range_updates(edit stats) } else { @countdown -= 1 }
}

fn Root.send_range_updates(edit self, edit stats: Stats) {
  proved require @countdown == 1
  claim @countdown == 0
  claim every key: K { identical(@value(key), (old self).value(key)) }

  @contents.empty_inbox(edit @shortcuts, @limits, edit stats)
  @contents.branch.send_range_updates(@limits, edit stats)
  @contents.branch.report_to(edit @shortcuts)
  @countdown = 0
}

pub fn Root.flush(edit self, edit stats: Stats) {
  claim @contents.buffers_fit(0)
  claim every key: K { identical(@value(key), (old self).value(key)) }

  @contents.empty_inbox(edit @shortcuts, @limits, edit stats)
  @contents.branch.flush(@limits, edit stats)
  @contents.branch.report_to(edit @shortcuts)
  @countdown = 0
}

pub fn Root.last(self, take range: Range<K>, edit nodes_touched: Int) -> Entry<K, U.Value>? {
  claim is_last(result, old range, key => @value(key))
  claim nodes_touched - old nodes_touched < 2 * @contents.height()
      or @contents.branch.passes_stored(old range, result) by {
    leaves_are_filled(@contents.branch, @limits)
  }

  if range.is_empty() { return none }
  @contents.branch.last(range, :inbox(@contents.inbox), edit nodes_touched)
}

fn Contents.empty_inbox<K: Key + Ordered + Copy + Owned, U: Update>(
  edit self,
  edit shortcuts: Shortcuts<K>,
  limits: Limits,
  edit stats: Stats,
) {
  proved require @branch.agrees_with(shortcuts) and @branch.buffers_fit(limits.buffer)
  proved require @branch.is_balanced(limits) and @inbox.size <= inbox_size
  claim @branch.is_balanced(limits)
  claim @branch.agrees_with(shortcuts) and @branch.buffers_fit(limits.buffer)
  claim @inbox.is_empty()
  claim if (old @branch).has_no_range_update() { @branch.has_no_range_update() }
  claim every key: K { identical(@value(key), (old self).value(key)) }

  if @inbox.is_empty() { return }
  updates = @inbox.take()
  @inbox.reserve_exact(updates.size)
  @branch.write_updates(updates, shortcuts, limits, edit stats)
  @branch.report_to(edit shortcuts)
}

pub fn Contents.get(self, key: K, edit nodes_touched: Int) -> U.Value? {
  claim nodes_touched == old nodes_touched + @height()
  claim identical(result, @value(key))

  @branch.get(key, :inbox(@inbox), edit nodes_touched)
}

// Returns a sorted page for the first part of a range, which can't be empty.
internal fn Contents.first_page(
  self,
  range: Range<K>,
  max_stored: PageSize,
  edit nodes_touched: Int,
) -> Page<K, U> {
  from self
  proved require not range.is_empty()
  claim result.is_descending() and result.begins(range)
  claim every key: K {
    identical(result.value(key), if result.range.covers(key) { @value(key) } else { none })
  }

  var page = @branch.first_page(range, max_stored, edit nodes_touched)
  page.add_updates(@inbox)
  page.sort()
  page
}

pub fn Contents.shape(self) -> Shape {
  claim if @buffers_fit(0) { result.waiting == 0 }
  claim result.height == @height() and result.stored == @stored()
  claim every limit: Size {
    if @buffers_fit(limit) { result.fullest_buffer <= limit }
  }

  var shape = Shape { waiting: @inbox.size, fullest_buffer: @inbox.size + @branch.waiting }
  @branch.measure(1, edit shape)
  shape
}

// What a read of the key should return.
pub spec fn Root.value(self, key: K) -> U.Value? { @contents.value(key) }

pub spec fn Contents.value(self, key: K) -> U.Value? {
  replay_updates(@inbox, key, @branch.value(key))
}

// Whether each buffer holds at most `limit` writes.
pub spec fn Contents.buffers_fit(self, limit: Int) -> Bool {
  @inbox.size + @branch.waiting <= limit and @branch.buffers_fit(limit)
}

// The levels of nodes, counting the root and the leaves.
pub spec fn Contents.height(self) -> Int { @branch.level + 1 }

// The entries in the leaves, including any that a waiting write will remove.
pub spec fn Contents.stored(self) -> Int { @branch.stored() }

// Whether a leaf has the key, even if a waiting write will remove it.
pub spec fn Contents.stores(self, key: K) -> Bool {
  claim if result and @buffers_fit(0) { @value(key) is not none }

  stored_is_live(@branch, key)
  @branch.stores(key)
}

// Only a tree with many entries has more than two levels.
pub proof fn is_shallow<K: Key + Ordered + Copy + Owned, U: Update>(root: Root<K, U>) {
  spec height = root.contents.height()

  claim height == 2 or 1 << (height - 1) <= root.contents.stored()

  height_is_logarithmic(root.contents.branch, root.limits)
}
