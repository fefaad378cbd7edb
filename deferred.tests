import random
import ./tests/helpers/counts { Counts, TextCounts, pairs }
import ./tests/helpers/limit_choices { sample_limits }
import ./tests/helpers/logs { Logs }

test "a counter starts from a missing value" {
  var visits = TextCounts.new()
  visits.update("/home", :add(2))
  visits.update("/home", :add(3))
  expect visits.get("/home") == 5 and visits.get("/about") is none
}

test "updates, puts and removals apply in the order they were made" {
  var logs = Logs.new(Limits { buffer: each(0..8) })
  logs.update(1, :append(1))
  logs.remove(1)
  logs.update(1, :append(2))
  logs.update(1, :append(3))
  expect logs.get(1) == [2, 3]

  logs.put(1, [4])
  logs.update(1, :append(5))
  expect logs.get(1) == [4, 5]

  logs.update(1, :drop_last)
  logs.update(1, :drop_last)
  expect logs.get(1) is none
}

// This is README.md's advice on how to avoid a panic in `apply`.
type Total = count(Int) | overflowed

data CheckedAdd { amount: Int }

CheckedAdd is Update {
  Value = Total

  fn apply(self, take total: Total?) -> Total? {
    :count(count) = (total else Total.count(0)) else return Total.overflowed
    if count.checked_add(@amount) is some(sum) { Total.count(sum) } else { Total.overflowed }
  }
}

test "an update can record its failure in the value" {
  var totals = DeferredMap<Int, CheckedAdd>.new(Limits { buffer: each(0..5) })
  for amount in [Int.max_value(), 1, -1] { totals.update(1, CheckedAdd { amount }) }
  totals.update(2, CheckedAdd { amount: 1 })
  expect totals.get(1) == Total.overflowed and totals.get(2) == Total.count(1)
}

test "a range deletion affects only what came before it" {
  var logs = Logs.new(Limits { buffer: each(0..12), fanout: 3, leaf: 1 })
  for key in 0..6 { logs.update(key, :append(1)) }
  logs.delete_range(1, 5)
  for key in [0, 2, 4] { logs.update(key, :append(2)) }

  expect logs.get(0) == [1, 2] and logs.get(5) == [1]
  expect logs.get(1) is none and logs.get(3) is none
  expect logs.get(2) == [2] and logs.get(4) == [2]
}

test "an empty or reversed range deletes nothing" {
  var logs = Logs.new(Limits { buffer: each(0, 9), fanout: 3, leaf: 1 })
  for key in 0..6 { logs.put(key, [key]) }
  logs.delete_range(4, each(4, 3, 0))
  for key in 0..6 { expect logs.get(key) == [key] }
}

test "an open range reaches the smallest and largest keys" {
  var logs = Logs.new(Limits { buffer: each(0, 9), fanout: 3, leaf: 1 })
  for key in [Int.min_value(), 0, Int.max_value()] { logs.put(key, [1]) }
  logs.delete_range(none, 0)
  logs.delete_range(1, none)
  expect logs.get(Int.min_value()) is none and logs.get(Int.max_value()) is none
  expect logs.get(0) == [1]
}

test "a map keeps the limits that it's given, and its buffer fills at that size" {
  limits = Limits { buffer: each(0, 1, 127, 128, 129, 512), fanout: 5, leaf: 1000 }
  var logs = Logs.new(limits)
  for key in 0..limits.buffer { logs.update(key, :append(1)) }
  expect logs.shape().waiting == limits.buffer

  logs.update(-1, :append(1))
  expect logs.shape().waiting == 0 and logs.limits == limits
}

test "a scan merges stored entries with waiting writes, in order of key" {
  var visits = TextCounts.new(Limits { buffer: each(0..8), fanout: 3, leaf: 1 })
  for page in ["d", "b", "", "c", "b", "e"] { visits.update(page, :add(1)) }
  visits.delete_range("c", "e")
  visits.update("d", :add(7))

  expect pairs(visits) == [("", 1), ("b", 2), ("d", 7), ("e", 1)]
  expect visits.scan("b", "e").map(entry => entry.key) == ["b", "d"]
  expect visits.scan("c").first()?.key == "d"
  expect visits.scan(end: "").count() == 0 and visits.scan("e", "b").count() == 0
}

test "a copy of a map has its own waiting writes and statistics" {
  var original = Counts.new(each(sample_limits))
  for key in 1..=3 { original.put(key, 8) }
  original.flush()
  original.update(1, :add(2))
  original.update_range(none, none, :halve)

  var copied = copy original
  copied.remove(2)
  copied.update(4, :add(1))
  original.delete_range(none, 2)
  original.flush()
  expect pairs(original) == [(2, 4), (3, 4)] and original.stats.writes == 6
  expect pairs(copied) == [(1, 5), (3, 4), (4, 1)] and copied.stats.writes == 7
}

test "a text key may be empty, hold a NUL or not be ASCII" {
  var counts = TextCounts.new(each(sample_limits))
  for i, key in ["é", "ab", "a\0", "a", "Z", ""] { counts.put(key, i + 1) }
  counts.delete_range("a", "a\0")
  counts.update_range("a", "b", :add(10))

  expect pairs(counts) == [("", 6), ("Z", 5), ("a\0", 13), ("ab", 12), ("é", 1)]
  expect counts.last(end: "a\0") == Entry<Text, Int> { key: "Z", value: 5 }
  expect counts.last(end: "Z") == Entry<Text, Int> { key: "", value: 6 }
  expect counts.last(end: "") is none
}

// A value may be blank, which isn't the same as its key being missing.
type Blankable = Int?

// This turns a blank value into 7, and keeps any other.
data Fill {}

Fill is Update {
  Value = Blankable

  fn apply(self, take value: Blankable?) -> Blankable? { value.map(number => some(number else 7)) }
}

test "a key whose value is blank is still there" {
  var numbers = DeferredMap<Int, Fill>.new(each(sample_limits))
  numbers.put(1, 5)
  for key in [2, 3] { numbers.put(key, none) }
  numbers.remove(3)
  expect numbers.get(2) is some(none) and numbers.get(3) is none and numbers.last()?.key == 2

  numbers.update_range(none, none, Fill {})
  expect numbers.scan().list() == [Entry { key: 1, value: 5 }, Entry { key: 2, value: 7 }]
}

test "the statistics count each node that a write touches" {
  var logs = Logs.new(Limits { buffer: 3, leaf: 2 })
  for key in 0..3 { logs.put(key, [key]) }
  expect logs.stats == Stats { writes: 3, nodes_touched: 3 }
  expect logs.shape() == Shape { height: 2, nodes: 2, waiting: 3, fullest_buffer: 3 }

  logs.put(3, [3])
  sent = Stats { writes: 4, nodes_touched: 6, batches_sent: 1, writes_moved: 4, splits: 1 }
  expect logs.stats == sent
  expect logs.shape() == Shape { height: 2, nodes: 3, stored: 4 }

  // The deletion searches the second leaf and is sent there. That joins the empty leaf to the other
  // and settles it, and then the flush visits the one that's left.
  logs.delete_range(2, none)
  logs.flush()
  expect logs.stats
    == Stats { writes: 5, nodes_touched: 12, batches_sent: 2, writes_moved: 5, splits: 1, joins: 1 }
  expect logs.shape() == Shape { height: 2, nodes: 2, stored: 2 }
}

test "a second flush only touches each node below the root" {
  var counts = Counts.new(each(sample_limits))
  for key in 0..5000 { counts.put(key, 1) }
  counts.flush()

  (stats, shape) = (copy counts.stats, counts.shape())
  counts.flush()
  expect counts.shape() == shape
  expect counts.stats == Stats { ..stats, nodes_touched: stats.nodes_touched + shape.nodes - 1 }
}

fn filled(limits: Limits) -> Logs {
  var logs = Logs.new(limits)
  for n in 0..5000 { logs.update(n * 1237 % 5000, :append(n)) }
  logs
}

test "with buffers, a write touches little more than the root" {
  buffered = filled(Limits { buffer: 256, fanout: 4, leaf: 16 })
  direct = filled(Limits { buffer: 0, fanout: 4, leaf: 16 })
  expect buffered.stats.nodes_touched < 5000 * 5 / 4
  expect direct.stats.nodes_touched > 5000 * 5
}

test "a read touches one node on each level" {
  logs = filled(Limits { buffer: 16, fanout: 4, leaf: 16 })
  height = logs.shape().height
  expect logs.lookup(1237) == Lookup { value: [1], nodes_touched: height }

  var scan = logs.scan(1237)
  expect scan.next()?.key == 1237 and scan.nodes_touched == height
}

test "a scan doesn't visit the leaves under a waiting deletion" {
  var logs = filled(Limits { buffer: 16, fanout: 4, leaf: 16 })
  logs.flush()
  logs.delete_range(none, 4000)

  var scan = logs.scan()
  expect scan.next()?.key == 4000 and scan.nodes_touched <= 2 + logs.shape().height
}

test "a deletion that searches a leaf counts it as touched, even if it then waits" {
  var counts = Counts.new()
  for key in 0..100 { counts.put(key, 1) }
  counts.flush()

  before = counts.stats.nodes_touched
  counts.delete_range(none, 10)
  expect counts.shape().waiting == 1 and counts.stats.nodes_touched == before + 2
}

// Two such maps look the same from their roots, as each has one leaf of four keys.
fn with_four_keys(edit rng: random.Rng) -> Counts {
  var counts = Counts.new()
  for tens in 0..4 { counts.put(10 * tens + rng.below(10), 1) }
  counts.flush()
  counts
}

test "a write that depends on what a leaf holds has touched more than the root" (seed: u64) {
  var rng = random.new(seed)
  for _ in 0..100 {
    var twins = [with_four_keys(edit rng), with_four_keys(edit rng)]
    (kind, key, other) = (rng.below(6), rng.below(40), rng.below(40))
    before = twins[0].stats.nodes_touched
    for edit counts in twins {
      match kind {
        0 => counts.update(key, :add(1))
        1 => counts.put(key, 1)
        2 => counts.remove(key)
        3 => counts.delete_range(none, key)
        4 => counts.delete_range(key, none)
        else => counts.delete_range(key, other)
      }
    }

    if twins[0].shape() != twins[1].shape() {
      for counts in twins { expect counts.stats.nodes_touched > before + 1 }
    }
  }
}

test "a small map holds few waiting writes, however large its buffer is" {
  var counts = Counts.new()
  for n in 0..5000 { counts.update(n % 3, :add(1)) }
  expect counts.shape()
    == Shape { height: 2, nodes: 2, stored: 3, waiting: 392, fullest_buffer: 392 }
}

test "a leaf limit may be larger than a leaf has slots for" {
  var counts = Counts.new(Limits { leaf: 1 << 40 })
  for key in 0..70_000 { counts.update(key, :add(key)) }
  expect counts.scan().count() == 70_000 and counts.get(69_000) == 69_000
}
