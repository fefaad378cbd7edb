// Splitting and joining nodes, to keep the tree balanced.

part of tree

// Adds levels while the root has too many children, and removes those that don't branch.
fn Branch.adjust_height(edit self, limits: Limits, edit stats: Stats) {
  proved require @is_settled(limits)
  claim @rearranges(old self)
  claim @is_balanced(limits)
  claim if (old self).buffers_fit(limits.buffer) { @buffers_fit(limits.buffer) }

  while @children.size == 1 and @children[0].node is :branch(_) {
    if @waiting > 0 { @send_batch(0, :settled, limits, edit stats) } else { @remove_level() }
  }

  while @children.size > limits.max_children() {
    invariant @is_settled(limits) and @rearranges(old self)

    @add_level(limits, edit stats)
  }
}

fn Branch.remove_level(edit self) {
  proved require @children.size == 1 and @waiting == 0
  claim @rearranges(old self)
  claim every limits: Limits {
    if (old self).is_settled(limits) { @is_settled(limits) }
  }

  claim every limit: Size {
    if (old self).buffers_fit(limit) { @buffers_fit(limit) }
  }

  child = @children.remove(0)
  :branch(branch) = take child.node else panic("the root's only child is a branch")
  self = branch
  @tags.clear()
}

fn Branch.add_level(edit self, limits: Limits, edit stats: Stats) {
  proved require @is_settled(limits) and @children.size > limits.max_children()
  claim @rearranges(old self)
  claim @is_settled(limits) and @children.size >= 2
  claim if (old self).buffers_fit(limits.buffer) { @buffers_fit(limits.buffer) }

  root = replace(edit self, Branch.above(:leaf(Leaf.new())))
  self = Branch.above(:branch(root))
  @split_child(0, limits, edit stats)
}

// Splits a child that's too large, or makes a note of one that's too small.
fn Branch.fit_child(edit self, at: Size, limits: Limits, edit stats: Stats) {
  proved require at < @children.size and @children[at].batch.size == 0
  proved require @children[at].node.is_settled(limits)
  claim @rearranges(old self) and @settles_child_of(old self, at, limits)
  claim @waiting == old @waiting
  claim if (old @children)[at].node.buffers_fit(0) { @drains_child_of(old self, at) }
  claim if (old @children)[at].has_no_range_update() { @clears_child_of(old self, at) }
  claim if (old self).lower_buffers_fit(limits.buffer) { @lower_buffers_fit(limits.buffer) }

  if @children[at].node.is_too_small(limits) { @may_have_small_child = true }
  if @children[at].node.size() > @children[at].node.max_size(limits) {
    @split_child(at, limits, edit stats)
  }
}

// Cuts a child into as few even pieces as will fit. Its batch has to be empty.
fn Branch.split_child(edit self, at: Size, limits: Limits, edit stats: Stats) {
  proved require at < @children.size and @children[at].batch.size == 0
  proved require @children[at].node.is_settled(limits)
  claim @rearranges(old self)
  claim if (old @children)[at].node.buffers_fit(0) { @drains_child_of(old self, at) }
  claim if (old @children)[at].has_no_range_update() { @clears_child_of(old self, at) }
  claim @replaces_child_of(old self, at)
  claim every i in at..at + @children.size - old @children.size + 1 {
    @children[i].node.is_sound(limits)
      and (@children.size == old @children.size or not @children[i].node.is_too_small(limits))
  }

  claim @children.size > old @children.size or identical(self, old self)
  claim @waiting == old @waiting
  claim if (old self).lower_buffers_fit(limits.buffer) { @lower_buffers_fit(limits.buffer) }

  max_size = @children[at].node.max_size(limits)
  while @children[at].node.size() > max_size {
    spec added = @children.size - old @children.size

    invariant @replaces_child_of(old self, at) and @rearranges(old self)
    invariant @children[at].node.is_settled(limits)
      and @children[at].node.max_size(limits) == max_size
    invariant if added == 0 {
      identical(self, old self)
    } else {
      not @children[at].node.is_too_small(limits)
    }

    invariant every i in at + 1..at + added + 1 {
      @children[i].node.is_sound(limits) and not @children[i].node.is_too_small(limits)
    }

    size = @children[at].node.size()
    @cut_child(at, size - last_piece(size, max_size))
    stats.count_split()
  }
}

// Returns the size of the last of the fewest even pieces that fit.
fn last_piece(size: Size, max_size: Size) -> Size {
  proved require 0 < max_size < size
  claim result <= max_size and max_size <= 2 * result <= size

  piece_count = size.ceil_div(max_size)
  size / piece_count
}

// Leaves a child with its first `kept` entries or children, and makes the rest its next sibling.
fn Branch.cut_child(edit self, at: Size, kept: Size) {
  proved require at < @children.size and @children[at].batch.size == 0
  proved require @children[at].node.has_no_full_batch()
  claim @rearranges(old self)
  claim @replaces_child_of(old self, at) and @children.size == old @children.size + 1
  claim if (old @children)[at].node.buffers_fit(0) { @drains_child_of(old self, at) }
  claim if (old @children)[at].has_no_range_update() { @clears_child_of(old self, at) }
  claim (old @children)[at].node.is_cut_into(@children[at].node, @children[at + 1].node, kept)
  claim @waiting == old @waiting
  claim every limit: Size {
    if (old self).lower_buffers_fit(limit) { @lower_buffers_fit(limit) }
  }

  (pivot, node) = @children[at].node.split_off(kept)
  @pivots.insert(at, pivot)
  @tags.replace_children(at, at + 1, 2)
  @children.insert(at + 1, Child { batch: Batch.new(), node })
  proof child_cut(self, old self, at)  // Without this, the proof needs a long search.
}

// Moves the entries or children from `at` on to a new node, and returns the pivot before that too.
fn Node.split_off(edit self, at: Size) -> (K, Node<K, U>) {
  proved require @has_no_full_batch()
  claim (old self).is_cut_into(self, result.1, at)
  claim @is_within(:below(result.0)) and result.1.is_within(:at_least(result.0))
  claim every restriction: Restriction<K> {
    if (old self).obeys(restriction) {
      @obeys(restriction) and restriction.allows(:pivot(result.0)) and result.1.obeys(restriction)
    }
  }

  claim every key: K {
    identical((old self).value(key), if key < result.0 { @value(key) } else { result.1.value(key) })
  }

  claim every limit: Size {
    if (old self).buffers_fit(limit) { @buffers_fit(limit) and result.1.buffers_fit(limit) }
  }

  match edit self {
    :leaf(leaf) => {
      (pivot, next) = leaf.split_off(at)
      (pivot, :leaf(next))
    }
    :branch(branch) => {
      spec whole = branch
      (pivot, next) = branch.split_off(at)

      // Without this, the proof isn't found for some types of key.
      proof branch_divided(whole, branch, pivot, next, at)
      (pivot, :branch(next))
    }
  }
}

fn Branch.split_off(edit self, at: Size) -> (K, Branch<K, U>) {
  proved require @full.is_empty()
  claim @level == old @level and result.1.level == @level
  claim @full.is_empty() and result.1.full.is_empty()
  claim @waiting + result.1.waiting == old @waiting
  claim (old self).divides_into(self, result.0, result.1, at)

  children = @children.split_off(at)
  pivots = @pivots.split_off(at)
  waiting = children.sum(child => child.batch.size)
  @waiting -= waiting
  tally = total_tally(children)
  @tally.subtract(tally)
  @tags.clear()
  next = Branch { pivots, children, waiting, level: @level, tally }
  (@pivots.remove(at - 1), next)
}

// An only child has no neighbor to join, so it doesn't count.
fn Branch.find_small_child(edit self, limits: Limits) -> Size? {
  if @may_have_small_child and @children.size > 1 {
    if @children.find_where(child => child.node.is_too_small(limits)) is some(at) { return at }
  }

  @may_have_small_child = false
  none
}

// Joins a child to the next one, and splits them again if together they're too large.
fn Branch.join_and_settle(edit self, at: Size, limits: Limits, edit stats: Stats) {
  proved require @can_settle(limits) and @full.is_empty() and @may_have_small_child
  proved require at + 1 < @children.size and @largest_batch_size() <= max_settled_batch
  claim @rearranges(old self)
  claim @can_settle(limits) and @full.is_empty() and @level == old @level
  claim if (old self).lower_buffers_fit(limits.buffer) { @lower_buffers_fit(limits.buffer) }

  @send_and_join(at, limits, edit stats)
  @settle_child(at, :settled, limits, edit stats)
}

// Sends two neighbors their batches and joins them, which may leave the new child over its limits.
fn Branch.send_and_join(edit self, at: Size, limits: Limits, edit stats: Stats) {
  proved require at + 1 < @children.size and @full.is_empty()
  proved require every i in at..at + 2 {
    @children[i].node.is_sound(limits) and @children[i].batch.size <= max_settled_batch
  }

  claim @rearranges(old self) and @joins_children_of(old self, at)
  claim @children[at].node.can_settle(limits)
  claim if (old self).lower_buffers_fit(limits.buffer) {
    @lower_buffers_fit_except(at, limits.buffer)
  }

  // The two children's batches count as one, which the joined node gets.
  stats.count_batch(@children[at].batch.size + @children[at + 1].batch.size)
  @hand_down(at, limits, edit stats)
  spec halfway = self
  @hand_down(at + 1, limits, edit stats)
  prove identical(@children[at], halfway.children[at])
  prove if (old self).lower_buffers_fit(limits.buffer) {
    @children[at].node.lower_buffers_fit(limits.buffer)
      and @children[at + 1].node.lower_buffers_fit(limits.buffer)
  }

  @join_children(at, edit stats)
}

// Joins a child to the next one. Both of their batches have to be empty.
fn Branch.join_children(edit self, at: Size, edit stats: Stats) {
  proved require at + 1 < @children.size,
    @children[at].batch.size + @children[at + 1].batch.size == 0
  proved require @full.is_empty()
  proved require @children[at].node.can_join(@children[at + 1].node)
  claim @rearranges(old self)
  claim @joins_children_of(old self, at)
  claim @children[at].node.is_join_of((old @children)[at].node, (old @children)[at + 1].node)
  claim every limit: Size {
    if (old @children)[at..at + 2].all(child => child.node.lower_buffers_fit(limit)) {
      @children[at].node.lower_buffers_fit(limit)
    }
  }

  proof pivot_divides(self, at - 1)
  proof pivot_divides(self, at + 1)
  next = @children.remove(at + 1)
  pivot = @pivots.remove(at)
  @tags.replace_children(at, at + 2, 1)
  @children[at].node.append(pivot, take next.node)
  stats.count_join()

  // Without these, the proof isn't found for some of a caller's types.
  proof child_cut(old self, self, at)  // A join is a cut in reverse.
  proof join_keeps_shortcuts(self, old self, at)
}

// The pivot has to be above all of this node's keys, and not above any of the next one's.
fn Node.append(edit self, take pivot: K, take next: Node<K, U>) {
  proved require @is_within(:below(pivot)) and next.is_within(:at_least(pivot))
  proved require @level() == next.level() and @can_join(next)
  claim if (old self).buffers_fit(0) and (old next).buffers_fit(0) { @buffers_fit(0) }
  claim @is_join_of(old self, old next)
  claim every restriction: Restriction<K> {
    if (old self).obeys(restriction)
        and restriction.allows(:pivot(old pivot))
        and (old next).obeys(restriction) {
      @obeys(restriction)
    }
  }

  claim every key: K {
    identical(
      @value(key),
      if key < old pivot { (old self).value(key) } else { (old next).value(key) },
    )
  }

  claim every limit: Size {
    if (old self).lower_buffers_fit(limit) and (old next).lower_buffers_fit(limit) {
      @lower_buffers_fit(limit)
    }
  }

  match edit self {
    :leaf(leaf) => {
      :leaf(other) = take next else panic("siblings have the same height")
      prove leaf.size() == 0 or leaf.value(leaf.key_at(leaf.size() - 1)) is not none
      prove other.size() == 0 or other.value(other.key_at(0)) is not none
      leaf.append(other)
    }
    :branch(branch) => {
      :branch(other) = take next else panic("siblings have the same height")
      branch.append(pivot, other)
    }
  }
}

fn Branch.append(edit self, take pivot: K, take next: Branch<K, U>) {
  proved require @is_within(:below(pivot)) and next.is_within(:at_least(pivot))
  proved require @level == next.level
  claim @level == old @level and @may_have_small_child
  claim every limits: Limits {
    if (old self).notes_full_batches(limits) and (old next).notes_full_batches(limits) {
      @notes_full_batches(limits)
    }
  }

  claim @pivots == old @pivots + [old pivot] + (old next).pivots
  claim identical(@children, old @children + (old next).children)
  claim every key: K {
    identical(
      @value(key),
      if key < old pivot { (old self).value(key) } else { (old next).value(key) },
    )
  }

  @waiting += next.waiting
  @tally.add(next.tally)
  @full.append(next.full.map(at => Size(@children.size + at)))
  @may_have_small_child = true
  @pivots.push(pivot)
  @pivots.append(take next.pivots)
  @children.append(take next.children)
}

// Returns the number of entries in a leaf, or of children in a branch.
fn Node.size(self) -> Size {
  match self {
    :leaf(leaf) => leaf.size()
    :branch(branch) => branch.children.size
  }
}

fn Node.max_size(self, limits: Limits) -> Size {
  if self is :leaf(_) { limits.max_entries() } else { limits.max_children() }
}

// A split leaves nodes at least half full, and they're only joined below a quarter, so that a few
// writes can't make one split and join over and over.
fn Node.is_too_small(self, limits: Limits) -> Bool {
  match self {
    :leaf(leaf) => 4 * leaf.size() < limits.max_entries()
    :branch(branch) => branch.children.size < max(2, limits.max_children() / 4)
  }
}
