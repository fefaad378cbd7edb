// Adding each kind of write to a branch's buffer. Nothing here sends a batch down, though it marks
// those that have become full.

part of tree

// Adds a message to the buffer, which may leave that over its limit.
fn Branch.park(edit self, take message: Message<K, U>, limits: Limits, edit stats: Stats) {
  proved require not message.is_empty()
  claim @keeps_shape_of(old self, 1, limits)
  claim @waiting <= old @waiting + if old message is :update_range(_) { @children.size } else { 2 }
  claim @keeps_shortcuts_of(old self)
  claim every limit: Size {
    if (old self).lower_buffers_fit(limit) { @lower_buffers_fit(limit) }
  }

  claim every key: K {
    identical(@value(key), (old message).effect(key, (old self).value(key)))
  }

  claim every restriction: Restriction<K> {
    if (old self).obeys(restriction) and (old message).obeys(restriction) { @obeys(restriction) }
  }

  match message {
    :change(key, _) => @add_to_batch(@route(key), message, limits, edit stats)
    :delete(range) => @park_deletion(range, limits, edit stats)
    :update_range(ranged) => @park_range_update(ranged, limits, edit stats)
  }
}

// Like `park`, but for several updates.
fn Branch.park_updates(edit self, take updates: List<KeyedUpdate<K, U>>, limits: Limits) {
  claim @keeps_shape_of(old self, (old updates).size, limits)
  claim @waiting == old @waiting + (old updates).size
  claim @has_nodes_of(old self)
  claim every key: K {
    identical(@value(key), replay_updates(old updates, key, (old self).value(key)))
  }

  claim every restriction: Restriction<K> {
    if (old self).obeys(restriction)
        and (old updates).all(keyed => restriction.allows(:key(keyed.key))) {
      @obeys(restriction)
    }
  }

  // An update by key would be newer than one that took the same key's shortcut afterward.
  claim every key: K {
    if (old updates).all(keyed => keyed.key != key) or (old self).has_message_beside(key) {
      @keeps_shortcuts_to(key, old self)
    }
  }

  claim identical(@tags, old @tags)

  if updates.is_empty() { return }
  full_batch = limits.full_batch()
  routes = @route_each(updates)
  for at in routes { @children[at].batch.prefetch_end() }
  for i, keyed in take updates {
    invariant @has_nodes_of(old self) and @keeps_shape_of(old self, i, limits)
    invariant every key: K {
      identical(@value(key), replay_updates((old updates)[..i], key, (old self).value(key)))
    }

    @park_update(routes[i], keyed, full_batch)
  }
}

inline fn Branch.park_update(edit self, at: Size, take keyed: KeyedUpdate<K, U>, full_batch: Int) {
  proved require at == owner(@pivots, keyed.key)
  claim @parks_one_in(old self, at, full_batch)
  claim every key: K {
    identical(@value(key), (old keyed).effect(key, (old self).value(key)))
  }

  claim every restriction: Restriction<K> {
    if (old self).obeys(restriction) and restriction.allows(:key((old keyed).key)) {
      @obeys(restriction)
    }
  }

  claim identical(@tags, old @tags)
  claim every key: K {
    @has_message_beside(key) == (old self).has_message_beside(key)
  }

  claim every key: K {
    if key != (old keyed).key or @has_message_beside(key) { @keeps_shortcuts_to(key, old self) }
  }

  edit batch = @children[at].batch
  batch.add_update(keyed)
  if batch.size == full_batch { @full.push(at) }
  @waiting += 1
}

// Parks a deletion above the children at its two ends, and drops any between them unvisited, since
// all that they hold is older than the deletion. The range can't be empty.
fn Branch.park_deletion(edit self, range: Range<K>, limits: Limits, edit stats: Stats) {
  proved require not range.is_empty()
  claim @keeps_shape_of(old self, 1, limits) and @waiting <= old @waiting + 2
  claim @keeps_shortcuts_of(old self)
  claim every limit: Size {
    if (old self).lower_buffers_fit(limit) { @lower_buffers_fit(limit) }
  }

  claim every restriction: Restriction<K> {
    if (old self).obeys(restriction) and restriction.allows(:deletion(range)) {
      @obeys(restriction)
    }
  }

  claim every key: K {
    identical(@value(key), if range.covers(key) { none } else { (old self).value(key) })
  }

  first = @route_start(range)
  last = @route_end(range)
  if first == last {
    return @add_to_batch(first, :delete(range), limits, edit stats)
  }

  // The range covers each key of the children that are dropped.
  prove every key: K {
    if @pivots[first] <= key < @pivots[last - 1] { range.covers(key) }
  }

  @drop_between(first, last)

  // Each half has to stop at the pivot. Otherwise, once the two children were joined, it could
  // delete what was written to the other one later.
  lower = Range { start: range.start, end: @pivots[first] }
  upper = Range { start: @pivots[first], end: range.end }
  @add_to_batch(first, :delete(lower), limits, edit stats)
  @add_to_batch(first + 1, :delete(upper), limits, edit stats)
}

// Drops the children between these two, and the last one takes over their range.
fn Branch.drop_between(edit self, first: Size, last: Size) {
  proved require first < last < @children.size
  claim every limits: Limits { @keeps_shape_of(old self, 0, limits) }
  claim @waiting <= old @waiting
  claim @keeps_shortcuts_of(old self)
  claim @pivots == (old @pivots)[..first + 1] + (old @pivots)[last..]
  claim identical(@children, (old @children)[..first + 1] + (old @children)[last..])
  claim every key: K {
    (old @pivots)[first] <= key < (old @pivots)[last - 1]
      or identical(@value(key), (old self).value(key))
  } by {
    was = owner(old @pivots, key)

    // A key of a child that's kept still belongs to that child.
    prove first < was < last
      or owner(@pivots, key) == if was <= first { was } else { was - (last - first - 1) }
  }

  proof pivot_divides(self, first)
  @waiting -= @children[first + 1..last].sum(child => child.batch.size)
  @tally.subtract(total_tally(@children[first + 1..last]))
  @children.remove_range(first + 1, last)

  // Without this, the proof isn't found for some of a caller's types.
  prove @waiting == @children.sum(child => child.batch.size)
    and @tally.stored == @children.sum(child => child.node.tally().stored)
    and @tally.reached == @children.sum(child => child.node.tally().reached + child.batch.reach)

  @pivots.remove_range(first + 1, last)
  @tags.replace_children(first + 1, last, 0)
  @full.retain(at => at <= first or last <= at)
  spec kept = @full
  for done, edit at in @full {
    // The marks that are done have moved with their children.
    invariant @full.size == kept.size and every i, noted in kept {
      @full[i] == if i < done and noted >= last { noted - (last - first - 1) } else { noted }
    }

    if at >= last { at -= last - first - 1 }
  }

  prove every at in 0..@children.size {
    if (old @full).has(if at <= first { at } else { at + last - first - 1 }) { @full.has(at) }
  }
}

// Parks a part of a range update above each child that it reaches. As with a deletion, each part
// has to stop at the pivots, or it would reach a neighbor's keys again once the two were joined.
fn Branch.park_range_update(
  edit self,
  ranged: RangeUpdate<K, U>,
  limits: Limits,
  edit stats: Stats,
) {
  // It changes no node, and takes one place for each child that it reaches.
  claim @has_nodes_of(old self)
  claim @waiting == old @waiting + max(@route_end(ranged.range) + 1 - @route_start(ranged.range), 0)
  claim @keeps_shape_of(old self, 1, limits)
  claim @keeps_shortcuts_of(old self)
  claim every restriction: Restriction<K> {
    if (old self).obeys(restriction) and restriction.allows(:range_update(ranged.range)) {
      @obeys(restriction)
    }
  }

  claim every key: K {
    identical(@value(key), ranged.effect(key, (old self).value(key)))
  }

  first = @route_start(ranged.range)
  last = @route_end(ranged.range)
  for at in first..last + 1 {
    invariant @has_nodes_of(old self) and @waiting == old @waiting + at - first
    invariant every i, child in @children {
      child.batch.size == (old @children)[i].batch.size + Int(first <= i < at)
    }

    invariant @level == old @level and @may_have_small_child == old @may_have_small_child
    invariant if (old self).notes_full_batches(limits) { @notes_full_batches(limits) }
    invariant @keeps_shortcuts_of(old self)
    invariant every restriction: Restriction<K> {
      if (old self).obeys(restriction) and restriction.allows(:range_update(ranged.range)) {
        @obeys(restriction)
      }
    }

    invariant every key: K {
      before = (old self).value(key)
      identical(
        @value(key),
        if owner(@pivots, key) < at { ranged.effect(key, before) } else { before },
      )
    }

    part = Range {
      start: if at == first { ranged.range.start } else { @pivots[at - 1] },
      end: if at == last { ranged.range.end } else { @pivots[at] },
    }

    @add_to_batch(at, :update_range(Box.of(ranged.over(part))), limits, edit stats)
  }
}

fn Branch.add_to_batch(
  edit self,
  at: Size,
  take message: Message<K, U>,
  limits: Limits,
  edit stats: Stats,
) {
  proved require @is_for_child(at, message) and not message.is_empty()
  claim @keeps_shortcuts_of(old self)
  claim @parks_one_in(old self, at, limits.full_batch())
  claim every key: K {
    identical(@value(key), (old message).effect(key, (old self).value(key)))
  }

  claim every restriction: Restriction<K> {
    if (old self).obeys(restriction) and (old message).obeys(restriction) { @obeys(restriction) }
  }

  has_range = message.has_range()
  if message is :delete(range) {
    reach = @children[at].node.reach_of(range, edit stats)
    @children[at].batch.add(message, reach)
    @tally.reached += reach
  } else {
    @children[at].batch.add(message)
  }

  @waiting += 1
  is_full = has_range and @children[at].is_full_of_ranges()
  if is_full or @children[at].batch.size == limits.full_batch() { @full.push(at) }
}

// Parks each write of the batch that was above this branch.
fn Branch.receive(edit self, take batch: Batch<K, U>, limits: Limits, edit stats: Stats) {
  claim @keeps_shape_of(old self, (old batch).size, limits)
  claim (old batch).messages.any(message => message is :update_range(_))
    or @waiting <= old @waiting + 2 * (old batch).size
  claim every key: K {
    identical(@value(key), (old batch).effect(key, (old self).value(key)))
  }

  claim every restriction: Restriction<K> {
    if (old self).obeys(restriction) and (old batch).obeys(restriction) { @obeys(restriction) }
  }

  claim every limit: Size {
    if (old self).lower_buffers_fit(limit) { @lower_buffers_fit(limit) }
  }

  (updates, messages) = batch.into_parts()
  @park_updates(updates, limits)
  spec updated = self
  for done, message in take messages {
    invariant @keeps_shape_of(old self, (old batch).updates.size + done, limits)
    invariant (old batch).messages.any(each => each is :update_range(_))
      or @waiting <= updated.waiting + 2 * done
    invariant every key: K {
      identical(@value(key), replay((old batch).messages[..done], key, updated.value(key)))
    }

    @park(message, limits, edit stats)
  }
}
