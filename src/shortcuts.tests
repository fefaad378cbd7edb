import ./batch { Batch, KeyedUpdate }
import ./leaf { Known }
import /tests/helpers/logs { LogEdit }

// Has the tags learn that a child's leaf has these busy keys, in its first slots.
fn learn(edit tags: LeafTags<Int>, child: Size, keys: [Int]) {
  var batch = Batch<Int, LogEdit>.new(), known = List<Known>()
  for slot, key in keys {
    for _ in 0..4 {
      known.push(Known { index: u32(batch.size), slot: Slot(slot) })
      batch.add_update(KeyedUpdate { key, update: LogEdit.append(0) })
    }
  }

  tags.learn(child, keys.size, batch, known)
}

// Returns an empty table, and tags that have seen enough busy keys to start learning.
fn turned_on() -> (Shortcuts<Int>, LeafTags<Int>) {
  var shortcuts = Shortcuts<Int>.new(), tags = LeafTags<Int>.new()
  shortcuts.catch_up(edit tags)
  learn(edit tags, 0, List.filled_by(4096, key => key))
  (shortcuts, tags)
}

test "a table that's full of keys or tags forgets its keys before a tag is used again" {
  var (shortcuts, tags) = turned_on()
  (child_count, keys_each) = each((max_keys / 1024, 1024), (max_tags, 1))
  for child in 0..child_count {
    learn(edit tags, child, List.filled_by(keys_each, slot => child * keys_each + slot))
    shortcuts.catch_up(edit tags)
  }

  expect shortcuts.find(0, tags) == Target { child: 0, slot: 0 }

  learn(edit tags, child_count, [-1])
  shortcuts.catch_up(edit tags)
  expect shortcuts.is_empty()

  // This leaf gets the tag that key 0's had.
  learn(edit tags, 5, [-2])
  shortcuts.catch_up(edit tags)
  expect shortcuts.find(-2, tags) == Target { child: 5, slot: 0 }
  expect shortcuts.find(0, tags) is none
}

test "the shortcuts that have ended are dropped once they outnumber the others, which stay" {
  var (shortcuts, tags) = turned_on()
  for child in 0..4 { learn(edit tags, child, [2 * child, 2 * child + 1]) }
  shortcuts.catch_up(edit tags)

  tags.replace_children(0, 2, 0)
  shortcuts.catch_up(edit tags)
  expect shortcuts.by_key.size == 8 and tags.live_count == 4

  tags.replace_children(1, 2, 1)
  shortcuts.catch_up(edit tags)
  expect shortcuts.by_key.keys() == [4, 5] and tags.live_count == 2
  expect shortcuts.find(5, tags) == Target { child: 0, slot: 1 }
}
