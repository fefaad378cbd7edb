// The calls that change a whole tree. Each is made on the root, and leaves the tree balanced.

part of tree

// Adds a message to the root's buffer, and brings the whole tree back within its limits.
internal fn Branch.write(
  edit self,
  take message: Message<K, U>,
  limits: Limits,
  edit stats: Stats,
) {
  proved require @is_balanced(limits) and not message.is_empty()
  claim @is_balanced(limits) and @keeps_shortcuts_of(old self)
  claim if (old self).has_no_range_update() and old message is not :update_range(_) {
    @has_no_range_update()
  }

  claim if (old self).buffers_fit(limits.buffer) { @buffers_fit(limits.buffer) }
  claim every key: K {
    identical(@value(key), (old message).effect(key, (old self).value(key)))
  }

  @park(message, limits, edit stats)
  @settle_root(limits, edit stats)
}

// Like `write`, but for several updates.
internal fn Branch.write_updates<K: Key + Ordered + Copy + Owned, U: Update>(
  edit self,
  take updates: List<KeyedUpdate<K, U>>,
  shortcuts: Shortcuts<K>,
  limits: Limits,
  edit stats: Stats,
) {
  proved require @is_balanced(limits) and @agrees_with(shortcuts)
  proved require updates.size <= max_settled_batch
  claim @is_balanced(limits) and @can_report_to(shortcuts)
  claim if (old self).has_no_range_update() { @has_no_range_update() }
  claim if (old self).buffers_fit(limits.buffer) { @buffers_fit(limits.buffer) }
  claim every key: K {
    identical(@value(key), replay_updates(old updates, key, (old self).value(key)))
  }

  others = @park_by_shortcut(updates, shortcuts, limits)
  @park_updates(others, limits)
  @settle_root(limits, edit stats)
}

fn Branch.settle_root(edit self, limits: Limits, edit stats: Stats) {
  proved require @can_settle(limits) and @is_fit_for_root(limits)
  proved require @children.size == 1 or @has_no_small_child(limits)
  claim @rearranges(old self)
  claim @is_balanced(limits)
  claim if (old self).lower_buffers_fit(limits.buffer) { @buffers_fit(limits.buffer) }

  if @waiting > limits.buffer or not @full.is_empty() {
    @settle(limits, edit stats)
    @adjust_height(limits, edit stats)
  }
}

// Applies every waiting range update to the leaves of the tree that this is the root of. It sends
// just the batches that have one in or below them.
internal fn Branch.send_range_updates(edit self, limits: Limits, edit stats: Stats) {
  proved require @is_balanced(limits)
  claim @rearranges(old self)
  claim @has_no_range_update() and @is_balanced(limits)
  claim if (old self).buffers_fit(limits.buffer) { @buffers_fit(limits.buffer) }

  @drain_range_updates(limits, edit stats)
  @adjust_height(limits, edit stats)
}

// Applies every waiting message to the leaves of the tree that this is the root of.
internal fn Branch.flush(edit self, limits: Limits, edit stats: Stats) {
  proved require @is_balanced(limits)
  claim @rearranges(old self)
  claim @is_drained() and @is_balanced(limits)
  claim @has_no_range_update() by { drained_has_no_range_update(self) }
  claim if (old self).buffers_fit(limits.buffer) { @buffers_fit(limits.buffer) }

  @drain(limits, edit stats)
  @adjust_height(limits, edit stats)
}
