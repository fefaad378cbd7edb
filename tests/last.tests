// What the last entry of a range is, and how many nodes it takes to find.

import deferred { Entry, LastLookup, Limits }
import random
import ./helpers/counts { Counts, GroupedCounts, entry, flushed }
import ./helpers/limit_choices { sample_limits, waiting_removal_limits }

test "its range leaves out the upper end, and may be open, empty or reversed" {
  var counts = Counts.new(each(sample_limits))
  expect counts.last() is none

  for key in [1, 3, 5] { counts.put(key, 10 * key) }
  expect counts.last() == entry(5, 50)
  expect counts.last(end: 5) == entry(3, 30) and counts.last(3, 4) == entry(3, 30)
  expect counts.last(end: 1) is none and counts.last(4, 5) is none and counts.last(6) is none
  expect counts.last(3, 3) is none and counts.last(5, 1) is none
}

test "it sees waiting updates and range updates" {
  var counts = Counts.new(each(sample_limits))
  counts.update(2, :add(4))
  counts.flush()
  counts.update(2, :add(3))
  expect counts.last() == entry(2, 7)

  counts.update(9, :add(1))
  expect counts.last() == entry(9, 1)

  counts.update_range(none, none, :add(10))
  expect counts.last() == entry(9, 11) and counts.last(end: 9) == entry(2, 17)
}

test "it passes over deleted and removed keys" {
  var counts = Counts.new(each(sample_limits))
  for key in 0..100 { counts.put(key, key) }
  counts.delete_range(40, 90)
  counts.remove(99)
  if each(true, false) { counts.flush() }

  expect counts.last() == entry(98, 98) and counts.last(end: 90) == entry(39, 39)
  expect counts.last(40, 90) is none and counts.last(40, 91) == entry(90, 90)
}

test "among a million keys it touches at most four nodes, and stepping back changes nothing" {
  set_time_limit(120s)
  var counts = Counts.new()
  for key in 0..2_000_000 by 2 { counts.update(key, :add(1)) }
  counts.flush()
  expect counts.lookup_last() == LastLookup { entry: entry(1_999_998, 1), nodes_touched: 2 }
  for end in 1..=10_000 {
    found = counts.lookup_last(none, end)
    expect found.entry == entry((end - 1) / 2 * 2, 1) and found.nodes_touched <= 4
  }

  counts.update(1_999_996, :add(5))
  (stats, shape) = (copy counts.stats, counts.shape())
  var end: Int? = none
  for step in 0..20 {
    found = counts.last(none, end)
    expect found == entry(1_999_998 - 2 * step, if step == 1 { 6 } else { 1 })
    end = found?.key
  }

  expect counts.stats == stats and counts.shape() == shape
}

test "it finds a user's last event" {
  var events = GroupedCounts.new(each(sample_limits))
  for i, key in [(7, 100), (7, 250), (8, 0), (10, 5)] { events.put(key, i + 1) }
  expect events.last((7, 0), (8, 0)) == Entry { key: (7, 250), value: 2 }
  expect events.last((9, 0), (10, 0)) is none
}

test "an open range reaches the smallest and largest keys" {
  var counts = Counts.new(each(sample_limits))
  for key in [Int.min_value(), Int.max_value()] { counts.put(key, 1) }
  expect counts.last() == entry(Int.max_value(), 1)
  expect counts.last(end: Int.max_value()) == entry(Int.min_value(), 1)
  expect counts.last(end: Int.min_value()) is none
}

test "it doesn't visit the nodes under a waiting deletion, but finds what's written there later" {
  var counts = flushed(Limits { buffer: 16, fanout: 4, leaf: 16 }, 5000)
  (start, end) = each((4800, 5000), (2110, 2300))
  counts.delete_range(start, start + 100)
  counts.delete_range(start + 100, end)
  shape = counts.shape()
  expect shape.stored == 5000

  found = counts.lookup_last(none, end)
  expect found.entry == entry(start - 1, 1) and found.nodes_touched <= 2 * shape.height

  counts.update(start + 50, :add(7))
  expect counts.last(none, end) == entry(start + 50, 7)
}

test "a leaf counts once, however many deletions and removals are waiting above it" {
  var counts = flushed(Limits {}, 2000)
  for start in 1800..2000 by 10 {
    counts.delete_range(start, start + 5)
    for key in start + 5..start + 10 { counts.remove(key) }
  }

  expect counts.shape().stored == 2000
  expect counts.lookup_last() == LastLookup { entry: entry(1799, 1), nodes_touched: 2 }
}

// This is where the limit on nodes has to give way, as NOTES.md says.
test "if a waiting range update removes all but the first key, it visits each node once" {
  var counts = flushed(each(Limits {}, Limits { fanout: 4, leaf: 128 }), 10_000)
  counts.update(0, :add(5))
  counts.update_range(none, none, :decrement)
  expect counts.lookup_last()
    == LastLookup { entry: entry(0, 5), nodes_touched: counts.shape().nodes }

  counts.flush()
  expect counts.lookup_last() == LastLookup { entry: entry(0, 5), nodes_touched: 2 }
}

// Most counts are 1 or 2, so the range updates leave long runs of removed keys.
test "stepping back past runs of removed keys gives a scan in reverse" (seed: u64) {
  set_time_limit(120s)
  var rng = random.new(seed)
  var counts = flushed(waiting_removal_limits(edit rng), 200)
  for _ in 0..20 {
    start = rng.below(200)
    end = start + rng.below(60)
    match rng.below(5) {
      0 => counts.delete_range(start, end)
      1 => for key in start..end { counts.remove(key) }
      2 => for _ in start..end { counts.update(start + rng.below(60), :add(1)) }
      else => counts.update_range(start, end, :decrement)
    }

    var before: Int? = none
    for expected in counts.scan(start / 2).list().reversed() {
      expect counts.last(start / 2, before) == expected
      before = expected.key
    }

    expect counts.last(start / 2, before) is none
  }
}

test "past many removed keys, it sees the updates that took a shortcut" {
  var counts = flushed(Limits {}, 100)
  for _ in 0..20_000 { counts.update(3, :add(1)) }
  expect counts.last(end: 4) == entry(3, 20_001)

  counts.update_range(none, none, :decrement)
  expect counts.shape().stored == 100 and counts.last() == entry(3, 20_000)
}

test "past many removed keys, a deletion still hides the writes before it" {
  var counts = Counts.new()
  counts.update(50, :add(1))
  counts.delete_range(none, none)
  for key in [10] + List.filled_by(40, n => 60 + n) { counts.put(key, 1) }
  for key in 60..100 { counts.remove(key) }
  expect counts.last() == entry(10, 1) and counts.last(11) is none
}
