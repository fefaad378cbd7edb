// A B-tree whose branches have buffers.
//
// Writes only move down, a whole batch at a time, so for any one key, a write is newer than all
// those below it. That's why they need no timestamps: a read starts with the leaf's value, and
// applies the batches from the bottom up.
//
// The `pub` functions here state their conditions with `claim if`. A `proved require` on one would
// have each program that imports the package prove the whole tree again for its own types.

part tree_proofs

import ./bound { Bound }
import ./change { Update }
import ./leaf { Leaf }
import ./limits { Limits }
import ./message { Message, all_obey, batches_join, deletion_hides, replay }
import ./page { Page }
import ./range { Range }
import ./stats { Shape, Stats }

pub type Node<K: Ordered + Copy + Owned, U: Update> = leaf(Leaf<K, U>) | branch(Branch<K, U>)

// A branch's buffer is its children's batches. Child i has the keys from pivots[i - 1] up to, but
// not including, pivots[i].
pub type Branch<K: Ordered + Copy + Owned, U: Update> {
  pivots: List<K>,
  children: List<Child<K, U>>,
  waiting: Size,
}
  claim @waiting == @children.sum(child => child.batch.size)
  claim @children.size == @pivots.size + 1
  claim every j in 0..@pivots.size {
    every i in 0..j { @pivots[i] <= @pivots[j] }
  }

  claim every i, pivot in @pivots {
    @children[i].obeys(:below(pivot)) and @children[i + 1].obeys(:at_least(pivot))
  }

// The batch holds the messages that haven't been sent to the node yet, oldest first.
type Child<K: Ordered + Copy + Owned, U: Update> { batch: List<Message<K, U>>, node: Node<K, U> }

// Returns a branch with one child and an empty buffer.
pub fn Branch.above(take node: Node<K, U>) -> Branch<K, U> {
  Branch { pivots: [], children: [Child { batch: [], node }], waiting: 0 }
}

// Returns the position of the child that the key belongs to.
fn Branch.route(self, key: K) -> Size {
  claim result <= @pivots.size
  claim every i, pivot in @pivots { (pivot <= key) == (i < result) }

  @pivots.partition_point(pivot => pivot <= key)
}

// Returns the position of the first child that the range reaches.
fn Branch.route_start(self, range: Range<K>) -> Size {
  if range.start is some(start) { @route(start) } else { 0 }
}

// Returns the position of the last child that the range reaches.
fn Branch.route_end(self, range: Range<K>) -> Size {
  if range.end is some(end) { @pivots.partition_point(pivot => pivot < end) } else { @pivots.size }
}

pub fn Branch.get(self, key: K, edit nodes_touched: Int) -> U.Value? {
  claim identical(result, @value(key))

  nodes_touched += 1
  child = @children[@route(key)]
  var value = match child.node {
    :leaf(leaf) => {
      nodes_touched += 1
      leaf.get(key)
    }
    :branch(branch) => branch.get(key, edit nodes_touched)
  }

  spec below = value
  for done, message in child.batch {
    invariant identical(value, replay(child.batch[..done], key, below))

    value = message.apply(key, value)
  }

  value
}

// Returns the up-to-date entries in the first part of a range, which can't be empty. That part ends
// where a leaf or a waiting deletion does.
pub fn Branch.first_page(self, range: Range<K>, edit nodes_touched: Int) -> Page<K, U> {
  claim result.begins(range)
  claim every key: K {
    if result.range.covers(key) { identical(result.leaf.value(key), @value(key)) }
  }

  nodes_touched += 1
  at = @route_start(range)
  child = @children[at]
  var page = child.page_below(range.below(@pivots.get(at)), edit nodes_touched)
  spec below = page
  for done, message in child.batch {
    invariant every key: K {
      if page.range.covers(key) {
        identical(page.leaf.value(key), replay(child.batch[..done], key, below.leaf.value(key)))
      }
    }

    page.apply(message)
  }

  page
}

// Returns the page that the child's batch should be applied to. If the batch is going to delete it
// all, the node isn't visited, so a scan doesn't have to go through leaves that are already dead.
fn Child.page_below(self, range: Range<K>, edit nodes_touched: Int) -> Page<K, U> {
  claim result.begins(range)
  claim every key: K {
    if result.range.covers(key) {
      identical(replay(@batch, key, result.leaf.value(key)), @value(key))
    }
  }

  for at, message in reverse @batch {
    if message is :delete(deleted) and deleted.has_start_of(range) {
      prove every key: K {
        if deleted.covers(key) { identical(replay(@batch, key, none), @value(key)) }
      } by {
        deletion_hides(@batch, at, key, @node.value(key))
      }

      return Page { range: range.below(deleted.end), leaf: Leaf.new() }
    }
  }

  match @node {
    :leaf(leaf) => {
      nodes_touched += 1
      Page { range, leaf: leaf.copy_range(range) }
    }
    :branch(branch) => branch.first_page(range, edit nodes_touched)
  }
}

// Adds this branch and all that's below it to a shape. The root is at level 1.
pub fn Branch.measure(self, level: Int, edit shape: Shape) {
  claim every limit: Size {
    if @buffers_fit(limit) and old shape.fullest_buffer <= limit { shape.fullest_buffer <= limit }
  }

  shape.nodes += 1
  shape.waiting += @waiting
  shape.fullest_buffer = max(shape.fullest_buffer, @waiting)
  for child in @children {
    match child.node {
      :leaf(leaf) => {
        shape.height = level + 1
        shape.nodes += 1
        shape.stored += leaf.entries.size
      }
      :branch(branch) => branch.measure(level + 1, edit shape)
    }
  }
}

// Adds a message to the root's buffer, and brings the whole tree back within its limits.
pub fn Branch.write(edit self, take message: Message<K, U>, limits: Limits, edit stats: Stats) {
  claim if (old self).buffers_fit(limits.buffer) { @buffers_fit(limits.buffer) }
  claim every key: K {
    identical(@value(key), (old message).effect(key, (old self).value(key)))
  }

  stats.count_write()
  @park(message)
  if @waiting > limits.buffer {
    @settle(limits, edit stats)
    @adjust_height(limits, edit stats)
  }
}

// Applies every waiting message to the leaves of the tree that this is the root of.
pub fn Branch.flush(edit self, limits: Limits, edit stats: Stats) {
  claim if (old self).buffers_fit(limits.buffer) { @buffers_fit(limits.buffer) }
  claim @reads_like(old self)

  @drain(limits, edit stats)
  @adjust_height(limits, edit stats)
}

// Adds levels while the root has too many children, and removes those that don't branch.
fn Branch.adjust_height(edit self, limits: Limits, edit stats: Stats) {
  claim if (old self).buffers_fit(limits.buffer) { @buffers_fit(limits.buffer) }
  claim @reads_like(old self)

  while @children.size == 1 and @children[0].node is :branch(_) {
    if @waiting > 0 { @send_batch(0, limits, edit stats) } else { @remove_level() }
  }

  while @children.size > limits.fanout { @add_level(limits, edit stats) }
}

fn Branch.remove_level(edit self) {
  child = @children.remove(0)
  :branch(branch) = take child.node else panic("the root's only child is a branch")
  self = branch
}

fn Branch.add_level(edit self, limits: Limits, edit stats: Stats) {
  claim if (old self).buffers_fit(limits.buffer) { @buffers_fit(limits.buffer) }
  claim @reads_like(old self)

  root = replace(edit self, Branch.above(:leaf(Leaf.new())))
  @children[0].node = :branch(root)
  @split_child(0, limits, edit stats)
}

// Adds a message to the buffer, which may leave that over its limit.
fn Branch.park(edit self, take message: Message<K, U>) {
  claim every limit: Size {
    if (old self).lower_buffers_fit(limit) { @lower_buffers_fit(limit) }
  }

  claim every key: K {
    identical(@value(key), (old message).effect(key, (old self).value(key)))
  }

  claim every bound: Bound<K> {
    if (old self).obeys(bound) and (old message).obeys(bound) { @obeys(bound) }
  }

  match message {
    :change(key, _) => @add_to_batch(@route(key), message)
    :delete(range) => @park_deletion(range)
  }
}

// Parks a deletion above the children at its two ends, and drops any between them unvisited, since
// all that they hold is older than the deletion. The range can't be empty.
fn Branch.park_deletion(edit self, range: Range<K>) {
  claim every bound: Bound<K> {
    if (old self).obeys(bound) and bound.admits_range(range) { @obeys(bound) }
  }

  claim every key: K {
    identical(@value(key), if range.covers(key) { none } else { (old self).value(key) })
  }

  first = @route_start(range)
  last = @route_end(range)
  if first == last { return @add_to_batch(first, :delete(range)) }

  proof pivot_divides(self, first)
  @waiting -= @children[first + 1..last].sum(child => child.batch.size)
  @children.remove_range(first + 1, last)
  @pivots.remove_range(first + 1, last)

  // Each half has to stop at the pivot. Otherwise, once the two children were joined, it could
  // delete what was written to the other one later.
  @add_to_batch(first, :delete(Range { start: range.start, end: @pivots[first] }))
  @add_to_batch(first + 1, :delete(Range { start: @pivots[first], end: range.end }))
}

fn Branch.add_to_batch(edit self, at: Size, take message: Message<K, U>) {
  proved require at < @children.size
  proved require at == 0 or message.obeys(:at_least(@pivots[at - 1]))
  proved require at == @pivots.size or message.obeys(:below(@pivots[at]))
  claim every key: K {
    identical(@value(key), (old message).effect(key, (old self).value(key)))
  }

  @children[at].batch.push(message)
  @waiting += 1
}

// Sends batches down until the buffer is within its limit, and joins each child that's too small
// to a neighbor. The branch may end up with too many or too few children, which is for its parent
// to mend.
fn Branch.settle(edit self, limits: Limits, edit stats: Stats) {
  claim if (old self).lower_buffers_fit(limits.buffer) { @buffers_fit(limits.buffer) }
  claim every bound: Bound<K> {
    if (old self).obeys(bound) { @obeys(bound) }
  }

  claim @reads_like(old self)

  loop {
    while @waiting > limits.buffer { @send_batch(@largest_batch(), limits, edit stats) }
    if @children.size == 1 { return }
    small = @children.find_where(child => child.node.is_too_small(limits)) else return
    at = min(small, @children.size - 2)
    @join_children(at, edit stats)

    // This also settles the joined node, whose buffer may be over its limit, and splits it again if
    // it's too large.
    @send_batch(at, limits, edit stats)
  }
}

fn Branch.largest_batch(self) -> Size {
  @children.find_max_by(child => child.batch.size) else panic("a branch has a child")
}

// Sends a child its batch, and brings that child back within its limits.
fn Branch.send_batch(edit self, at: Size, limits: Limits, edit stats: Stats) {
  claim @waiting <= old @waiting
  claim if (old self).lower_buffers_fit_except(at, limits.buffer) {
    @lower_buffers_fit(limits.buffer)
  }

  claim every bound: Bound<K> {
    if (old self).obeys(bound) { @obeys(bound) }
  }

  claim @reads_like(old self)

  @hand_down(at, edit stats)

  // allow(may-not-terminate): each call is one level lower, and the tree is balanced.
  if edit @children[at].node is :branch(branch) { branch.settle(limits, edit stats) }
  @split_child(at, limits, edit stats)
}

// Empties this buffer and all those below it.
fn Branch.drain(edit self, limits: Limits, edit stats: Stats) {
  claim if (old self).lower_buffers_fit(limits.buffer) { @buffers_fit(limits.buffer) }
  claim every bound: Bound<K> {
    if (old self).obeys(bound) { @obeys(bound) }
  }

  claim @reads_like(old self)

  // A split only moves the children that come after it, so this goes backward.
  for at in reverse 0..@children.size { @drain_child(at, limits, edit stats) }

  @settle(limits, edit stats)
}

fn Branch.drain_child(edit self, at: Size, limits: Limits, edit stats: Stats) {
  claim @reads_like(old self)
  claim if (old self).lower_buffers_fit(limits.buffer) { @lower_buffers_fit(limits.buffer) }
  claim every bound: Bound<K> {
    if (old self).obeys(bound) { @obeys(bound) }
  }

  @hand_down(at, edit stats)

  // allow(may-not-terminate): each call is one level lower, and the tree is balanced.
  if edit @children[at].node is :branch(branch) { branch.drain(limits, edit stats) }
  @split_child(at, limits, edit stats)
}

// Moves a child's batch into its node, which may leave that over its limits.
fn Branch.hand_down(edit self, at: Size, edit stats: Stats) {
  claim every bound: Bound<K> {
    if (old self).obeys(bound) { @obeys(bound) }
  }

  claim @reads_like(old self)

  batch = @children[at].batch.take()
  @waiting -= batch.size
  stats.count_batch(batch.size)
  @children[at].node.receive(batch)
}

fn Node.receive(edit self, take batch: List<Message<K, U>>) {
  claim every bound: Bound<K> {
    if (old self).obeys(bound) and all_obey(old batch, bound) { @obeys(bound) }
  }

  claim every key: K {
    identical(@value(key), replay(old batch, key, (old self).value(key)))
  }

  claim every limit: Size {
    if (old self).lower_buffers_fit(limit) { @lower_buffers_fit(limit) }
  }

  for done, message in take batch {
    invariant every key: K {
      identical(@value(key), replay((old batch)[..done], key, (old self).value(key)))
    }

    match edit self {
      :leaf(leaf) => leaf.apply(message)
      :branch(branch) => branch.park(message)
    }
  }
}

// Cuts a child into as few even pieces as will fit. Its batch has to be empty.
fn Branch.split_child(edit self, at: Size, limits: Limits, edit stats: Stats) {
  proved require at < @children.size and @children[at].batch.is_empty()
  claim @waiting == old @waiting
  claim if (old self).lower_buffers_fit(limits.buffer) { @lower_buffers_fit(limits.buffer) }
  claim every bound: Bound<K> {
    if (old self).obeys(bound) { @obeys(bound) }
  }

  claim @reads_like(old self)

  max_size = @children[at].node.max_size(limits)
  while @children[at].node.size() > max_size {
    size = @children[at].node.size()
    piece_count = size.ceil_div(max_size)
    @cut_child(at, size - size / piece_count)
    stats.count_split()
  }
}

// Leaves a child with its first `kept` entries or children, and makes the rest its next sibling.
fn Branch.cut_child(edit self, at: Size, kept: Size) {
  proved require at < @children.size and @children[at].batch.is_empty()
  claim at < @children.size and @children[at].batch.is_empty() and @waiting == old @waiting
  claim every bound: Bound<K> {
    if (old self).obeys(bound) { @obeys(bound) }
  }

  claim @reads_like(old self)

  claim every limit: Size {
    if (old self).lower_buffers_fit(limit) { @lower_buffers_fit(limit) }
  }

  (pivot, node) = @children[at].node.split_off(kept)
  @pivots.insert(at, pivot)
  @children.insert(at + 1, Child { batch: [], node })
}

// Moves the entries or children from `at` on to a new node, and returns the pivot before that too.
fn Node.split_off(edit self, at: Size) -> (K, Node<K, U>) {
  claim @obeys(:below(result.0)) and result.1.obeys(:at_least(result.0))
  claim every bound: Bound<K> {
    if (old self).obeys(bound) {
      @obeys(bound) and bound.admits_pivot(result.0) and result.1.obeys(bound)
    }
  }

  claim every key: K {
    identical((old self).value(key), if key < result.0 { @value(key) } else { result.1.value(key) })
  }

  claim every limit: Size {
    if (old self).buffers_fit(limit) { @buffers_fit(limit) and result.1.buffers_fit(limit) }
  }

  match edit self {
    :leaf(leaf) => {
      (pivot, next) = leaf.split_off(at)
      (pivot, :leaf(next))
    }
    :branch(branch) => {
      proof pivot_divides(branch, at - 1)
      children = branch.children.split_off(at)
      pivots = branch.pivots.split_off(at)
      waiting = children.sum(child => child.batch.size)
      branch.waiting -= waiting
      (branch.pivots.remove(at - 1), :branch(Branch { pivots, children, waiting }))
    }
  }
}

// Joins a child to the next one.
fn Branch.join_children(edit self, at: Size, edit stats: Stats) {
  claim every bound: Bound<K> {
    if (old self).obeys(bound) { @obeys(bound) }
  }

  claim @reads_like(old self)

  claim every limit: Size {
    if (old self).lower_buffers_fit(limit) { @lower_buffers_fit_except(at, limit) }
  }

  proof pivot_divides(self, at - 1)
  next = @children.remove(at + 1)
  pivot = @pivots.remove(at)
  @children[at].append(pivot, next)
  stats.count_join()
}

// The two batches are about different keys, so either can go first.
fn Child.append(edit self, take pivot: K, take next: Child<K, U>) {
  proved require @obeys(:below(pivot)) and next.obeys(:at_least(pivot))
  claim @batch.size == old @batch.size + (old next).batch.size
  claim every key: K {
    identical(
      @value(key),
      if key < old pivot { (old self).value(key) } else { (old next).value(key) },
    )
  } by {
    batches_join(old @batch, (old next).batch, old pivot, key, @node.value(key))
  }

  claim every bound: Bound<K> {
    if (old self).obeys(bound) and bound.admits_pivot(old pivot) and (old next).obeys(bound) {
      @obeys(bound)
    }
  }

  claim every limit: Size {
    if (old @node).buffers_fit(limit) and (old next).node.buffers_fit(limit) {
      @node.lower_buffers_fit(limit)
    }
  }

  Child { batch, node } = take next
  @batch.append(batch)
  @node.append(pivot, node)
}

fn Node.append(edit self, take pivot: K, take next: Node<K, U>) {
  proved require @obeys(:below(pivot)) and next.obeys(:at_least(pivot))
  claim every bound: Bound<K> {
    if (old self).obeys(bound) and bound.admits_pivot(old pivot) and (old next).obeys(bound) {
      @obeys(bound)
    }
  }

  claim every key: K {
    identical(
      @value(key),
      if key < old pivot { (old self).value(key) } else { (old next).value(key) },
    )
  }

  claim every limit: Size {
    if (old self).buffers_fit(limit) and (old next).buffers_fit(limit) { @lower_buffers_fit(limit) }
  }

  match edit self {
    :leaf(leaf) => {
      :leaf(other) = take next else panic("siblings have the same height")
      leaf.append(other)
    }
    :branch(branch) => {
      :branch(other) = take next else panic("siblings have the same height")
      branch.waiting += other.waiting
      branch.pivots.push(pivot)
      branch.pivots.append(take other.pivots)
      branch.children.append(take other.children)
    }
  }
}

// Returns the number of entries in a leaf, or of children in a branch.
fn Node.size(self) -> Size {
  match self {
    :leaf(leaf) => leaf.entries.size
    :branch(branch) => branch.children.size
  }
}

fn Node.max_size(self, limits: Limits) -> Size {
  if self is :leaf(_) { limits.leaf } else { limits.fanout }
}

// A split leaves nodes at least half full, and they're only joined below a quarter, so that a few
// writes can't make one split and join over and over.
fn Node.is_too_small(self, limits: Limits) -> Bool {
  match self {
    :leaf(leaf) => 4 * leaf.entries.size < limits.leaf
    :branch(branch) => branch.children.size < max(2, limits.fanout / 4)
  }
}
