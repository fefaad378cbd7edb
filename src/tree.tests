import random
import /tests/helpers/limit_choices {
  small_node_and_buffer_limits, small_node_limits, tiny_limits, waiting_deletion_limits,
}
import /tests/helpers/logs { LogEdit }

type Tree = Branch<Int, LogEdit>

fn new_tree() -> Tree { Branch.above(:leaf(Leaf.new())) }

// The tests here don't look at the counts of work.
fn write(edit tree: Tree, take message: Message<Int, LogEdit>, limits: Limits) {
  var stats = Stats {}
  tree.write(message, limits, edit stats)
}

fn update_range(edit tree: Tree, start: Int?, end: Int?, update: LogEdit, limits: Limits) {
  write(edit tree, :update_range(Box.of(RangeUpdate.new(Range { start, end }, update))), limits)
}

fn flush(edit tree: Tree, limits: Limits) {
  var stats = Stats {}
  tree.flush(limits, edit stats)
}

fn get(tree: Tree, key: Int) -> List<Int>? {
  var nodes_touched = 0
  tree.get(key, :inbox([]), edit nodes_touched)
}

fn append(edit tree: Tree, keys: [Int], limits: Limits) {
  var stats = Stats {}
  for key in keys {
    tree.write_updates(
      [KeyedUpdate { key, update: :append(key) }],
      Shortcuts.new(),
      limits,
      edit stats,
    )
  }
}

fn batch_sizes(tree: Tree) -> List<Size> { tree.children.map(child => child.batch.size) }

fn lower_batch_sizes(tree: Tree) -> List<List<Size>> {
  tree.children.map(child => if child.node is :branch(branch) { batch_sizes(branch) } else { [] })
}

fn is_like_new(tree: Tree) -> Bool {
  tree.children == new_tree().children and tree.pivots.is_empty() and tree.waiting == 0
}

// Checks the shape of a branch whose keys should be in low..high, and returns its height.
fn checked_height(tree: Tree, low: Int, high: Int, limits: Limits) -> Int {
  expect tree.waiting == batch_sizes(tree).sum() and tree.waiting <= limits.buffer
  expect tree.children.size == tree.pivots.size + 1 and tree.children.size <= limits.fanout

  expect tree.full.is_empty() and batch_sizes(tree).all(size => size < limits.full_batch())

  edges = [low].list() + tree.pivots + [high]
  var heights = Set<Int>()
  for at, child in tree.children {
    (start, end) = (edges[at], edges[at + 1])
    expect start < end
    expect child.batch.messages.count(message => message is :delete(_) | :update_range(_)) < 32
    for keyed in child.batch.updates { expect start <= keyed.key < end }
    for message in child.batch.messages {
      match message {
        :change(key, _) => expect start <= key < end
        :delete(range) => expect start <= (range.start else low) < (range.end else high) <= end
        :update_range(ranged) => {
          expect start <= (ranged.range.start else low) < (ranged.range.end else high) <= end
        }
      }
    }

    match child.node {
      :leaf(leaf) => {
        keys = [start - 1].list() + List.filled_by(leaf.size(), i => leaf.key_at(i)) + [end]
        for i in 1..keys.size { expect keys[i - 1] < keys[i] }
        expect leaf.size() <= limits.leaf
        expect 4 * leaf.size() >= limits.leaf or tree.children.size == 1
        heights.add(1)
      }
      :branch(branch) => {
        expect tree.children.size >= 2 and branch.children.size >= max(2, limits.fanout / 4)
        heights.add(checked_height(branch, start, end, limits))
      }
    }
  }

  expect heights.size == 1
  heights.keys()[0] + 1
}

test "writes wait at the root until its buffer is full" {
  limits = Limits { buffer: 4, leaf: 2 }
  var tree = new_tree()
  append(edit tree, [1, 2, 3, 4], limits)
  expect batch_sizes(tree) == [4] and tree.children[0].node.size() == 0

  append(edit tree, [5], limits)
  expect batch_sizes(tree) == [0, 0, 0] and tree.pivots == [3, 5]
}

test "a full buffer sends only its largest batch" {
  limits = Limits { buffer: 4, leaf: 2 }
  var tree = new_tree()
  append(edit tree, [1, 2, 3, 4, 5], limits)
  append(edit tree, [3, 1, 4, 3], limits)
  expect batch_sizes(tree) == [1, 3, 0]

  append(edit tree, [5], limits)
  expect batch_sizes(tree) == [1, 0, 1]
}

test "a full buffer below the root sends only its largest batch too" {
  limits = Limits { buffer: 4, fanout: 3, leaf: 4 }
  var tree = new_tree()
  append(edit tree, List.filled_by(16, i => i), Limits { ..limits, buffer: 16 })
  flush(edit tree, limits)
  expect tree.pivots == [8] and lower_batch_sizes(tree) == [[0, 0], [0, 0]]

  // The root sends the first four keys, which fit, and later four more, which don't.
  (first, second) = each((0, 4), (4, 0))
  append(edit tree, [first, first, first, second, 8, second, first, first, second], limits)
  expect batch_sizes(tree) == [0, 1]
  expect lower_batch_sizes(tree) == [if first == 0 { [0, 3] } else { [3, 0] }, [0, 0]]
}

test "a large buffer is full as soon as one batch is" {
  limits = Limits { buffer: 1000, leaf: 128 }
  var tree = new_tree()
  append(edit tree, List.filled_by(160, i => i), limits)
  expect batch_sizes(tree) == [0, 0]

  append(edit tree, [159].repeat(9) + [0].repeat(31), limits)
  expect batch_sizes(tree) == [31, 9]

  append(edit tree, [0], limits)
  expect batch_sizes(tree) == [0, 9]
}

test "a deletion waits above the children at its ends, and those between are dropped" {
  limits = Limits { buffer: 11, leaf: 3 }
  var tree = new_tree()
  append(edit tree, List.filled_by(12, i => i + 1) + [5], limits)
  expect tree.pivots == [4, 7, 10] and batch_sizes(tree) == [0, 1, 0, 0]

  write(edit tree, :delete(Range { start: 3, end: 11 }), limits)
  expect batch_sizes(tree) == [1, 1] and tree.waiting == 2
  expect tree.children.map(child => child.node.size()) == [3, 3]
  kept = List.filled_by(14, key => key).filter(key => get(tree, key) is not none)
  expect kept == [1, 2, 11, 12]
}

test "a range update waits above each child that it reaches, and makes no key" {
  limits = Limits { buffer: 11, leaf: 3 }
  var tree = new_tree()
  append(edit tree, List.filled_by(12, i => 2 * i), limits)
  expect tree.pivots == [6, 12, 18]

  update_range(edit tree, 4, 18, :append(-1), limits)
  expect batch_sizes(tree) == [1, 1, 1, 0]
  expect get(tree, 4) == [4, -1] and get(tree, 16) == [16, -1] and get(tree, 5) is none
  expect get(tree, 2) == [2] and get(tree, 18) == [18]
}

test "the tree keeps its shape when a range update removes most keys at once" (seed: u64) {
  var tree = new_tree(), rng = random.new(seed)
  limits = small_node_limits(edit rng)
  twice = Set.of(List.filled_by(rng.below(10), _ => rng.below(300))).keys()
  append(edit tree, List.filled_by(300, i => i) + twice, limits)

  (start, end) = (rng.below(3), 300 - rng.below(3))
  update_range(edit tree, start, end, :drop_last, limits)
  _ = checked_height(tree, -1, 300, limits)

  flush(edit tree, limits)
  _ = checked_height(tree, -1, 300, limits)
  kept = List.filled_by(300, key => key).filter(key => twice.has(key) or not (start <= key < end))
  expect stored_keys(:branch(tree)) == kept
}

fn stored_keys(node: Node<Int, LogEdit>) -> List<Int> {
  match node {
    :leaf(leaf) => List.filled_by(leaf.size(), at => leaf.key_at(at))
    :branch(branch) => branch.children.flat_map(child => stored_keys(child.node))
  }
}

test "deletions wait until they reach half of a child's entries, at any height" (seed: u64) {
  set_time_limit(120s)
  var tree = new_tree(), rng = random.new(seed)
  limits = waiting_deletion_limits(edit rng)
  append(edit tree, List.filled_by(500, _ => rng.below(1000)), limits)
  flush(edit tree, limits)

  // One deletion or several reach just under half of the child, anywhere in it.
  (level, at) = (tree.level, rng.below(tree.children.size))
  keys = stored_keys(tree.children[at].node)
  half = keys[rng.below(keys.size / 2 + 1)..].first_items(keys.size.ceil_div(2))
  slices = half[1..].chunks(half.size.ceil_div(1 + rng.below(3))).list()
  for slice in slices {
    write(edit tree, :delete(Range { start: slice[0], end: slice[slice.size - 1] + 1 }), limits)
  }

  expect tree.waiting == slices.size

  // One more key makes it half. If that shortens the tree, the root is then another node.
  write(edit tree, :delete(Range { start: half[0], end: half[0] + 1 }), limits)
  expect tree.waiting == 0 or tree.level < level
}

test "the 32nd deletion sends its batch, and a larger batch of updates still waits" {
  limits = Limits { buffer: each(100, 512, 513), leaf: 1000 }
  var tree = new_tree()
  append(edit tree, List.filled_by(1001, i => i), limits)
  flush(edit tree, limits)

  append(edit tree, [1000].repeat(50), limits)
  for key in 0..31 {
    write(edit tree, :delete(Range { start: key, end: key + 1 }), limits)
  }

  expect batch_sizes(tree) == [31, 50]

  write(edit tree, :delete(Range { start: 31, end: 32 }), limits)
  expect batch_sizes(tree) == [0, 50]
}

test "range updates count with deletions toward the 32 that send a batch" {
  limits = Limits { buffer: each(100, 512, 513), leaf: 1000 }
  var tree = new_tree()
  append(edit tree, List.filled_by(1001, i => i), limits)
  flush(edit tree, limits)

  append(edit tree, [1000].repeat(50), limits)
  deleted = each(List<Int>(), [0, 1, 2], [31])
  for key in 0..32 {
    expect batch_sizes(tree) == [key, 50]
    if deleted.has(key) {
      write(edit tree, :delete(Range { start: key, end: key + 1 }), limits)
    } else {
      update_range(edit tree, none, tree.pivots[0], :append(key), limits)
    }
  }

  expect batch_sizes(tree) == [0, 50]
}

test "a range update doesn't change the half at which deletions go" {
  limits = Limits { buffer: each(100, 513), leaf: 1000 }
  var tree = new_tree()
  append(edit tree, List.filled_by(100, i => i), limits)
  flush(edit tree, limits)

  update_range(edit tree, none, none, :append(1), limits)
  write(edit tree, :delete(Range { start: 0, end: 49 }), limits)
  update_range(edit tree, none, none, :drop_last, limits)
  expect batch_sizes(tree) == [3]

  write(edit tree, :delete(Range { start: 49, end: 50 }), limits)
  expect batch_sizes(tree) == [0] and tree.tally.stored == 50
}

test "sending the range updates leaves each batch that has none in or below it" {
  limits = Limits { buffer: 4, fanout: 3, leaf: 4 }
  var tree = new_tree(), stats = Stats {}
  append(edit tree, List.filled_by(16, i => i), Limits { ..limits, buffer: 16 })
  flush(edit tree, limits)
  update_range(edit tree, 0, 2, :drop_last, limits)
  append(edit tree, [4, 4, 4, 8, 5], limits)
  expect batch_sizes(tree) == [1, 1] and lower_batch_sizes(tree) == [[1, 3], [0, 0]]

  tree.send_range_updates(limits, edit stats)
  expect batch_sizes(tree) == [0, 1] and lower_batch_sizes(tree) == [[0, 4], [0, 0]]
  expect tree.tally.stored == 14 and checked_height(tree, -1, 16, limits) == 3
  expect stats == Stats { nodes_touched: 4, batches_sent: 2, writes_moved: 2 }
}

// A tree with the table of shortcuts that a map keeps beside it.
type Busy { tree: Tree, shortcuts: Shortcuts<Int> }

const busy_limits = Limits { buffer: 1000, fanout: 32, leaf: 128 }

fn Busy.update(edit self, keys: [Int], update: LogEdit) {
  var stats = Stats {}
  updates = keys.map(key => KeyedUpdate { key, update })
  @tree.write_updates(updates, @shortcuts, busy_limits, edit stats)
  @tree.report_to(edit @shortcuts)
}

fn Busy.has_shortcut(self, key: Int) -> Bool { @shortcuts.find(key, @tree.tags) is not none }

// Returns a tree of the keys below 400, with shortcuts to 7 and 307.
fn with_busy_keys() -> Busy {
  var busy = Busy { tree: new_tree(), shortcuts: Shortcuts.new() }
  for key in 0..400 { busy.update([key], :append(key)) }
  for _ in 0..600 { busy.update([7, 307].repeat(16), :append(0)) }
  expect busy.has_shortcut(7) and busy.has_shortcut(307) and not busy.has_shortcut(8)
  busy
}

test "updates to a busy key wait by slot, and stay in order with whatever else is written" {
  set_time_limit(120s)
  var busy = with_busy_keys()
  busy.update([7, 307], :append(1))
  expect busy.tree.children[0].batch.slots.size > 0

  // Each of these moves an entry to another slot, or a leaf to another position.
  message = each(
    Message<Int, LogEdit>.change(7, :remove),
    :change(7, :put([1])),
    :change(3, :update(:drop_last)),
    :delete(Range { start: 0, end: 5 }),
    :delete(Range { start: 8, end: 300 }),
  )
  var logs = List.filled_by(400, key => message.apply(key, get(busy.tree, key)))
  if message is :change(key, :update(update)) {
    busy.update([key], update)
  } else {
    write(edit busy.tree, message, busy_limits)
    busy.tree.report_to(edit busy.shortcuts)
  }

  for round in 0..100 {
    busy.update([7, 307, -1 - round], :append(round))
    for key in [7, 307] { logs[key] = LogEdit.append(round).apply(logs[key]) }
  }

  for key in 0..400 { expect get(busy.tree, key) == logs[key] }
}

test "the shortcuts are dropped once no key is busy" {
  set_time_limit(120s)
  var busy = with_busy_keys()
  for n in 0..20_000 { busy.update([n % 400], :append(n)) }
  expect busy.shortcuts.is_empty()
}

test "the shortcuts are dropped when the tree gains a level" {
  set_time_limit(120s)
  var busy = with_busy_keys()
  for key in 400..3000 { busy.update([key, 7], :append(key)) }
  expect checked_height(busy.tree, -1, 3000, busy_limits) == 3 and busy.shortcuts.is_empty()
  expect get(busy.tree, 7)?.last_items(2600).list() == List.filled_by(2600, i => 400 + i)
}

test "updates find their children wherever the last ones went" {
  var tree = new_tree()
  append(edit tree, List.filled_by(96, i => i), Limits { buffer: 1 << 16, leaf: 1 })
  expect tree.children.size == 96

  last = each(0, 1, 2, 3, 50, 92, 93, 94, 95)
  expect tree.route_each([KeyedUpdate { key: last, update: LogEdit.drop_last }]) == [last]
  updates = List.filled_by(96, key => KeyedUpdate { key, update: LogEdit.drop_last })
  expect tree.route_each(updates) == List.filled_by(96, key => key)
}

test "one batch can add several levels" {
  limits = Limits { buffer: 99, fanout: 3, leaf: 1 }
  var tree = new_tree()
  append(edit tree, List.filled_by(100, i => i), limits)
  expect checked_height(tree, -1, 100, limits) == 6
}

test "a tree that's emptied shrinks back to one leaf" {
  limits = Limits { buffer: 0, fanout: 3, leaf: 2 }
  var tree = new_tree()
  append(edit tree, List.filled_by(100, i => i), limits)
  for key in 0..100 { write(edit tree, :change(key, :remove), limits) }
  expect is_like_new(tree)
}

test "a flush empties every buffer, and changes no answer" (seed: u64) {
  var tree = new_tree(), rng = random.new(seed)
  limits = tiny_limits(edit rng, buffer_below: 40)
  append(edit tree, List.filled_by(200, _ => rng.below(100)), limits)
  write(edit tree, :delete(Range { start: rng.below(50), end: 50 + rng.below(50) }), limits)
  append(edit tree, List.filled_by(rng.below(20), _ => rng.below(100)), limits)

  before = List.filled_by(100, key => get(tree, key))
  flush(edit tree, limits)
  expect List.filled_by(100, key => get(tree, key)) == before
  _ = checked_height(tree, -1, 100, Limits { ..limits, buffer: 0 })
}

test "a flush frees all that a deletion covers" {
  limits = Limits { buffer: 9, fanout: 3, leaf: 2 }
  var tree = new_tree()
  append(edit tree, List.filled_by(100, i => i), limits)
  write(edit tree, :delete(Range { start: none, end: none }), limits)
  flush(edit tree, limits)
  expect is_like_new(tree)
}

test "the tree keeps its shape after every write, as it grows and shrinks" (seed: u64) {
  var tree = new_tree(), rng = random.new(seed)
  limits = small_node_and_buffer_limits(edit rng)
  for percent_removals in [10, 95, 50] {
    for _ in 0..200 {
      key = rng.below(100)
      if rng.below(100) >= percent_removals {
        write(edit tree, :change(key, :put([key])), limits)
      } else if rng.below(10) > 0 {
        write(edit tree, :change(key, :remove), limits)
      } else {
        write(edit tree, :delete(Range { start: key, end: key + 1 + rng.below(100 - key) }), limits)
      }

      _ = checked_height(tree, -1, 100, limits)
    }
  }
}
