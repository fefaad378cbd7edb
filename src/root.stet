// The top of the tree, where writes come in.

import ./batch { KeyedUpdate, apply_updates, replay_updates }
import ./change { Update }
import ./leaf { Leaf }
import ./limits { Limits }
import ./message { Message }
import ./page { Page, PageSize }
import ./range { Range }
import ./shortcuts { Shortcuts }
import ./stats { Shape, Stats }
import ./tree { Branch }

// Updates are much cheaper to route several at a time, but every read has to look through those
// that haven't been routed yet.
const inbox_size = 128

// The inbox is the newest part of the root's buffer, and counts toward its limit.
pub type Root<K: Ordered + Copy + Owned, U: Update> {
  inbox: List<KeyedUpdate<K, U>>,
  pub readonly branch: Branch<K, U>,
}

pub fn Root.new() -> Root<K, U> { Root { inbox: [], branch: Branch.above(:leaf(Leaf.new())) } }

pub inline fn Root.update<K: Key + Ordered + Copy + Owned, U: Update>(
  edit self,
  take keyed: KeyedUpdate<K, U>,
  edit shortcuts: Shortcuts<K>,
  limits: Limits,
  edit stats: Stats,
) {
  stats.count_write()
  @inbox.push(keyed)
  if @inbox.size == inbox_size or @inbox.size > limits.buffer - @branch.waiting {
    @empty_inbox(edit shortcuts, limits, edit stats)
  }
}

pub fn Root.write<K: Key + Ordered + Copy + Owned, U: Update>(
  edit self,
  take message: Message<K, U>,
  edit shortcuts: Shortcuts<K>,
  limits: Limits,
  edit stats: Stats,
) {
  require not message.is_empty()

  stats.count_write()
  @empty_inbox(edit shortcuts, limits, edit stats)
  @branch.write(message, limits, edit stats)
  @branch.report_to(edit shortcuts)
}

pub fn Root.flush<K: Key + Ordered + Copy + Owned, U: Update>(
  edit self,
  edit shortcuts: Shortcuts<K>,
  limits: Limits,
  edit stats: Stats,
) {
  @empty_inbox(edit shortcuts, limits, edit stats)
  @branch.flush(limits, edit stats)
  @branch.report_to(edit shortcuts)
}

fn Root.empty_inbox<K: Key + Ordered + Copy + Owned, U: Update>(
  edit self,
  edit shortcuts: Shortcuts<K>,
  limits: Limits,
  edit stats: Stats,
) {
  if @inbox.is_empty() { return }
  updates = @inbox.take()
  @inbox.reserve_exact(updates.size)
  @branch.write_updates(updates, shortcuts, limits, edit stats)
  @branch.report_to(edit shortcuts)
}

pub fn Root.get(self, key: K, edit nodes_touched: Int) -> U.Value? {
  tested claim identical(result, @value(key))

  apply_updates(@inbox, key, @branch.get(key, edit nodes_touched))
}

// Returns a sorted page for the first part of a range, which can't be empty.
pub fn Root.first_page(
  self,
  range: Range<K>,
  max_stored: PageSize,
  edit nodes_touched: Int,
) -> Page<K, U> {
  from self
  tested claim result.begins(range)
  tested claim every key: K {
    identical(result.value(key), if result.range.covers(key) { @value(key) } else { none })
  }

  var page = @branch.first_page(range, max_stored, edit nodes_touched)
  page.add_updates(@inbox)
  page.sort()
  page
}

pub fn Root.shape(self) -> Shape {
  var shape = Shape { waiting: @inbox.size, fullest_buffer: @inbox.size + @branch.waiting }
  @branch.measure(1, edit shape)
  shape
}

// What a read of the key should return.
pub spec fn Root.value(self, key: K) -> U.Value? { replay_updates(@inbox, key, @branch.value(key)) }

// Whether each buffer holds at most `limit` writes.
pub spec fn Root.buffers_fit(self, limit: Int) -> Bool {
  @inbox.size + @branch.waiting <= limit and @branch.buffers_fit(limit)
}
