// Parking updates by way of the shortcuts, and what makes that safe.

part of tree

// Parks the updates that can take a shortcut, and returns the others.
fn Branch.park_by_shortcut<K: Key + Ordered + Copy + Owned, U: Update>(
  edit self,
  take updates: List<KeyedUpdate<K, U>>,
  shortcuts: Shortcuts<K>,
  limits: Limits,
) -> List<KeyedUpdate<K, U>> {
  proved require @agrees_with(shortcuts)
  claim result.size <= (old updates).size
  claim @keeps_shape_of(old self, (old updates).size - result.size, limits)
  claim @waiting == old @waiting + (old updates).size - result.size
  claim @agrees_with(shortcuts) and @has_nodes_of(old self)
  claim if (old self).has_no_range_update() { @has_no_range_update() }
  claim every keyed in result { not @can_take_shortcut(keyed.key, shortcuts) }

  // Once the others are applied too, it's as if they had all been applied in order.
  claim every key: K {
    identical(
      replay_updates(result, key, @value(key)),
      replay_updates(old updates, key, (old self).value(key)),
    )
  }

  if shortcuts.is_empty() { return updates }
  full_batch = limits.full_batch()
  targets = updates.map(keyed => shortcuts.find(keyed.key, @tags))
  for target in targets {
    if target is some(found) { @children[found.child].batch.prefetch_slot_end() }
  }

  var others = List<KeyedUpdate<K, U>>()
  others.reserve_exact(updates.size)
  for i, keyed in take updates {
    invariant @agrees_with(shortcuts) and @has_nodes_of(old self) and identical(@tags, old @tags)
    invariant others.size <= i and @keeps_shape_of(old self, i - others.size, limits)
    invariant every other in others { not @can_take_shortcut(other.key, shortcuts) }
    invariant every key: K {
      identical(
        replay_updates(others, key, @value(key)),
        replay_updates((old updates)[..i], key, (old self).value(key)),
      )
    }

    if targets[i] is some(target) and @children[target.child].batch.messages.is_empty() {
      prove shortcuts.get(keyed.key) is some(shortcut) and @honors(keyed.key, shortcut)
      proof is_owner(self, target.child, keyed.key, target.slot)
      prove @can_take_shortcut(keyed.key, shortcuts)
      @park_by_slot(target, keyed, full_batch)
    } else {
      prove not @can_take_shortcut(keyed.key, shortcuts) by {
        if shortcuts.get(keyed.key) is some(shortcut) and targets[i] is some(target) {
          prove @honors(keyed.key, shortcut)
          is_owner(self, target.child, keyed.key, target.slot)
        }
      }

      others.push(keyed)
    }
  }

  others
}

inline fn Branch.park_by_slot(
  edit self,
  target: Target,
  take keyed: KeyedUpdate<K, U>,
  full_batch: Int,
) {
  // This update will be applied first, so no other kind of write to its key can be waiting.
  proved require @has_in_slot(target.child, keyed.key, target.slot)
  proved require @children[target.child].batch.messages.is_empty()
  claim @parks_one_in(old self, target.child, full_batch)
  claim @has_nodes_of(old self) and identical(@tags, old @tags)
  claim if (old self).has_no_range_update() { @has_no_range_update() }
  claim every key: K {
    identical(@value(key), (old keyed).effect(key, (old self).value(key)))
  }

  claim every key: K {
    @has_message_beside(key) == (old self).has_message_beside(key)
  }

  claim every key: K { @keeps_shortcuts_to(key, old self) }

  proof is_owner(self, target.child, keyed.key, target.slot)
  edit batch = @children[target.child].batch
  batch.add_slot_update(target.slot, take keyed.update)
  if batch.size == full_batch { @full.push(target.child) }
  @waiting += 1
  proof if @children[target.child].node is :leaf(leaf) {
    before = (old @children)[target.child].batch
    slot_update_applies(leaf, before, @children[target.child].batch, target.slot, old keyed)
  }
}

// Tells the shortcuts what has happened at the root, which has to follow every write and flush.
internal fn Branch.report_to<K: Key + Ordered + Copy + Owned, U: Update>(
  edit self,
  edit shortcuts: Shortcuts<K>,
) {
  proved require @can_report_to(shortcuts)
  claim @agrees_with(shortcuts)
  claim identical(self, Branch { ..old self, tags: @tags })
  claim @reads_like(old self)
  claim if (old self).has_no_range_update() { @has_no_range_update() }

  shortcuts.catch_up(edit @tags.value)
}

// The rest of this file is for claims and proofs.

// Whether the table is up to date, and each of its shortcuts is safe to take.
pub spec fn Branch.agrees_with<K: Key + Ordered + Copy + Owned, U: Update>(
  self,
  shortcuts: Shortcuts<K>,
) -> Bool {
  @tags.learned.is_empty() and @honors_all(shortcuts)
}

// Whether the table will agree with this branch once it has caught up.
pub spec fn Branch.can_report_to<K: Key + Ordered + Copy + Owned, U: Update>(
  self,
  shortcuts: Shortcuts<K>,
) -> Bool {
  not @tags.is_in_use
    or (@honors_all(shortcuts)
      and every (key, shortcut) in @tags.learned { @honors(key, shortcut) })
}

spec fn Branch.honors_all<K: Key + Ordered + Copy + Owned, U: Update>(
  self,
  shortcuts: Shortcuts<K>,
) -> Bool {
  every key: K {
    if shortcuts.get(key) is some(shortcut) { @honors(key, shortcut) }
  }
}

// Whether a shortcut has either ended, or still leads to its key.
spec fn Branch.honors(self, key: K, shortcut: Shortcut) -> Bool {
  @tags.children.get(shortcut.tag) is some(child)
    and (child < 0 or @has_in_slot(child, key, shortcut.slot))
}

// Whether a child is a leaf that has the key in this slot, and its batch has no update by that key.
// So if a batch has updates to one key both by slot and by key, those by slot are the older.
spec fn Branch.has_in_slot(self, at: Int, key: K, slot: Slot) -> Bool {
  0 <= at < @children.size
    and @children[at].node is :leaf(leaf)
    and slot < leaf.size()
    and leaf.key_in(slot) == key
    and every keyed in @children[at].batch.updates { keyed.key != key }
}

// Whether the key's batch has a message, so that an update to the key has to be one too.
spec fn Branch.has_message_beside(self, key: K) -> Bool {
  not @children[owner(@pivots, key)].batch.messages.is_empty()
}

spec fn Branch.can_take_shortcut<K: Key + Ordered + Copy + Owned, U: Update>(
  self,
  key: K,
  shortcuts: Shortcuts<K>,
) -> Bool {
  shortcuts.get(key) is some(shortcut)
    and @tags.children.get(shortcut.tag) is some(child)
    and child >= 0
    and not @has_message_beside(key)
}

spec fn Branch.keeps_shortcuts_to(self, key: K, before: Branch<K, U>) -> Bool {
  every shortcut: Shortcut {
    if before.honors(key, shortcut) { @honors(key, shortcut) }
  }
}

// Whether a change has left each shortcut safe, along with any that it learned, or else has dropped
// them all.
pub spec fn Branch.keeps_shortcuts_of(self, before: Branch<K, U>) -> Bool {
  not @tags.is_in_use
    or (before.tags.is_in_use
      and (every key: K { @keeps_shortcuts_to(key, before) })
      and every (key, shortcut) in @tags.learned {
        before.tags.learned.has((key, shortcut)) or @honors(key, shortcut)
      })
}

// A join ends the shortcuts to its two children, and the others move with theirs.
proof fn join_keeps_shortcuts<K: Ordered + Copy + Owned, U: Update>(
  after: Branch<K, U>,
  before: Branch<K, U>,
  at: Int,
) {
  require after.joins_children_of(before, at)
  require after.tags.children.size == before.tags.children.size
  require every tag, child in before.tags.children {
    after.tags.children[tag]
      == if child > at + 1 { child - 1 } else if child >= at { -1 } else { child }
  }

  claim every key: K { after.keeps_shortcuts_to(key, before) }
}

// A shortcut leads to the same child that a search of the pivots would.
proof fn is_owner<K: Ordered + Copy + Owned, U: Update>(
  branch: Branch<K, U>,
  at: Int,
  key: K,
  slot: Slot,
) {
  require branch.has_in_slot(at, key, slot)
  claim owner(branch.pivots, key) == at

  prove branch.children[at].node.value(key) is not none
}
