// What a range update does, and what it costs.

import deferred { DeferredMap, Limits, Lookup, Shape, Stats, Update }
import ./helpers/counts { CountEdit, Counts, flushed, pairs }
import ./helpers/limit_choices { sample_limits }

type CountStep =
  | put(Int, Int)
  | add(Int, Int)
  | remove(Int)
  | delete(Int, Int)
  | over(Int?, Int?, CountEdit)

// Takes the steps at each of the sample limits, with a flush after none of them, any one or all.
fn counts_after(steps: [CountStep]) -> Counts {
  var counts = Counts.new(each(sample_limits))
  flush_after = each(-1..=steps.size)
  for at, step in steps {
    match step {
      :put(key, value) => counts.put(key, value)
      :add(key, amount) => counts.update(key, :add(amount))
      :remove(key) => counts.remove(key)
      :delete(start, end) => counts.delete_range(start, end)
      :over(start, end, update) => counts.update_range(start, end, update)
    }

    if flush_after == at or flush_after == steps.size { counts.flush() }
  }

  counts
}

test "it changes the keys in its range, and an empty range isn't a write" {
  counts = counts_after([
    :put(1, 10),
    :put(3, 20),
    :put(5, 30),
    :add(4, 7),
    :over(2, 5, :add(100)),
    :over(5, 5, :add(1)),
    :over(5, 3, :add(1)),
  ])
  expect pairs(counts) == [(1, 10), (3, 120), (4, 107), (5, 30)]
  expect counts.get(2) is none and counts.stats.writes == 5
}

test "a range that holds no keys is one write" {
  counts = counts_after([:over(2, 5, :add(1))])
  expect pairs(counts).is_empty() and counts.stats.writes == 1
}

test "an open range reaches the smallest and largest keys, and an end leaves either out" {
  (least, greatest) = (Int.min_value(), Int.max_value())
  counts = counts_after([
    :put(least, 10),
    :put(0, 10),
    :put(greatest, 10),
    :over(none, greatest, :add(1)),
    :over(greatest, none, :add(100)),
    :over(none, least, :add(1000)),
  ])
  expect pairs(counts) == [(least, 11), (0, 11), (greatest, 110)]
}

test "it keeps its place in the order of writes" {
  counts = counts_after([
    :add(1, 8),
    :over(none, none, :halve),
    :add(1, 3),
    :add(2, 3),
    :over(none, none, :add(10)),
    :over(2, none, :halve),
    :put(3, 9),
  ])
  expect pairs(counts) == [(1, 17), (2, 6), (3, 9)]
}

test "a key that one range update removes is missing for the next" {
  var counts = counts_after([
    :put(1, 1),
    :put(2, 2),
    :put(3, 6),
    :over(none, none, :halve),
    :over(none, none, :add(5)),
  ])
  expect counts.get(1) is none

  counts.update(1, :add(4))
  if each(false, true) { counts.flush() }
  expect pairs(counts) == [(1, 4), (2, 6), (3, 8)]
}

test "it leaves out the keys that waiting writes have removed" {
  later: List<CountStep> = [
    :over(none, none, :add(1)),
    :delete(3, 6),
    :remove(7),
    :add(4, 2),
    :over(2, 9, :add(100)),
  ]
  counts = counts_after(List.filled_by(10, key => CountStep.put(key, 10)) + later)
  expect pairs(counts) == [(0, 11), (1, 11), (2, 111), (4, 102), (6, 111), (8, 111), (9, 11)]
}

test "it doesn't affect the keys that are made later" {
  set_time_limit(120s)
  var counts = Counts.new(each(sample_limits))
  flushes = each(false, true)
  for i in 0..100 {
    for key in 100 * i..100 * i + 100 { counts.update(key, :add(1)) }
    if flushes and i % 10 == 3 { counts.flush() }
    counts.update_range(none, none, :add(1))
    if flushes and i % 10 == 9 { counts.flush() }
  }

  values = counts.scan().map(entry => entry.value)
  expect values.size == 10_000 and values.sum() == 515_000
  expect counts.get(0) == 101 and counts.get(5000) == 51 and counts.get(9999) == 2
}

test "halving a million keys waits, and a flush frees those that it removes" {
  set_time_limit(120s)
  var counts = flushed(Limits {}, 1_000_000, count: 10)
  before = counts.stats
  counts.update_range(none, none, :halve)
  expect counts.stats
    == Stats { ..before, writes: before.writes + 1, nodes_touched: before.nodes_touched + 1 }
  expect 1 <= counts.shape().waiting < counts.shape().nodes
  expect counts.lookup(777_777) == Lookup { value: 5, nodes_touched: 2 }

  for _ in 0..3 { counts.update_range(none, none, :halve) }
  expect pairs(counts).is_empty()

  counts.update(5, :add(1))
  counts.flush()
  expect pairs(counts) == [(5, 1)]
  expect counts.shape() == Shape { height: 2, nodes: 2, stored: 1 }
}

port Tickets {
  release(id: Int)
}

unique type Ticket { id: Int } cleanup Tickets.release(id)

Ticket is Update {
  Value = Int

  fn apply(self, take total: Int?) -> Int? { (total else 0) + @id }
}

test "a map whose updates can't be copied has all of the other calls" {
  var totals = DeferredMap<Int, Ticket>.new()
  for id in 1..=3 { totals.update(id, Ticket { id }) }
  totals.put(4, 4)
  totals.remove(1)
  totals.delete_range(2, 3)
  totals.flush()
  expect totals.get(3) == 3 and totals.lookup(4).value == 4
  expect totals.last()?.key == 4 and totals.lookup_last(end: 4).entry?.value == 3
  expect totals.shape().stored == 2 and Tickets.release.calls.size == 3

  var keys = List<Int>()
  for entry in totals.scan() { keys.push(entry.key) }
  expect keys == [3, 4]
}
