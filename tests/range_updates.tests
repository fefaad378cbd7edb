// What a range update does, and what it costs.

import deferred { DeferredMap, Limits, Lookup, Shape, Stats, Update }
import random
import ./helpers/counts { CountEdit, Counts, flushed, pairs }
import ./helpers/limit_choices { any_limits, large_and_small_buffer, sample_limits }

type Step =
  | put(Int, Int)
  | add(Int, Int)
  | remove(Int)
  | delete(Int, Int)
  | over(Int?, Int?, CountEdit)

// Takes the steps at each of the sample limits, with a flush after none of them, any one or all.
fn after_steps(steps: [Step]) -> Counts {
  var counts = Counts.new(each(sample_limits))
  flush_after = each(-1..=steps.size)
  for at, step in steps {
    match step {
      :put(key, value) => counts.put(key, value)
      :add(key, amount) => counts.update(key, :add(amount))
      :remove(key) => counts.remove(key)
      :delete(start, end) => counts.delete_range(start, end)
      :over(start, end, update) => counts.update_range(start, end, update)
    }

    if flush_after == at or flush_after == steps.size { counts.flush() }
  }

  counts
}

test "it changes the keys in its range, and an empty range isn't a write" {
  counts = after_steps([
    :put(1, 10),
    :put(3, 20),
    :put(5, 30),
    :add(4, 7),
    :over(2, 5, :add(100)),
    :over(5, 5, :add(1)),
    :over(5, 3, :add(1)),
  ])
  expect pairs(counts) == [(1, 10), (3, 120), (4, 107), (5, 30)]
  expect counts.get(2) is none and counts.stats.writes == 5
}

test "a range that holds no keys is one write" {
  counts = after_steps([:over(2, 5, :add(1))])
  expect pairs(counts).is_empty() and counts.stats.writes == 1
}

test "it keeps its place in the order of writes" {
  counts = after_steps([
    :add(1, 8),
    :over(none, none, :halve),
    :add(1, 3),
    :add(2, 3),
    :over(none, none, :add(10)),
    :over(2, none, :halve),
    :put(3, 9),
  ])
  expect pairs(counts) == [(1, 17), (2, 6), (3, 9)]
}

test "a key that one range update removes is missing for the next" {
  var counts = after_steps([
    :put(1, 1),
    :put(2, 2),
    :put(3, 6),
    :over(none, none, :halve),
    :over(none, none, :add(5)),
  ])
  expect counts.get(1) is none

  counts.update(1, :add(4))
  if each(false, true) { counts.flush() }
  expect pairs(counts) == [(1, 4), (2, 6), (3, 8)]
}

test "it leaves out the keys that waiting writes have removed" {
  later: List<Step> = [
    :over(none, none, :add(1)),
    :delete(3, 6),
    :remove(7),
    :add(4, 2),
    :over(2, 9, :add(100)),
  ]
  counts = after_steps(List.filled_by(10, key => Step.put(key, 10)) + later)
  expect pairs(counts) == [(0, 11), (1, 11), (2, 111), (4, 102), (6, 111), (8, 111), (9, 11)]
}

test "it doesn't affect the keys that are made later" {
  set_time_limit(120s)
  var counts = Counts.new(each(sample_limits))
  flushes = each(false, true)
  for i in 0..100 {
    for key in 100 * i..100 * i + 100 { counts.update(key, :add(1)) }
    if flushes and i % 10 == 3 { counts.flush() }
    counts.update_range(none, none, :add(1))
    if flushes and i % 10 == 9 { counts.flush() }
  }

  values = counts.scan().map(entry => entry.value)
  expect values.size == 10_000 and values.sum() == 515_000
  expect counts.get(0) == 101 and counts.get(5000) == 51 and counts.get(9999) == 2
}

test "halving a million keys waits, and a flush frees those that it removes" {
  set_time_limit(120s)
  var counts = flushed(Limits {}, 1_000_000, count: 10)
  before = counts.stats
  counts.update_range(none, none, :halve)
  expect counts.stats
    == Stats { ..before, writes: before.writes + 1, nodes_touched: before.nodes_touched + 1 }
  expect 1 <= counts.shape().waiting < counts.shape().nodes
  expect counts.lookup(777_777) == Lookup { value: 5, nodes_touched: 2 }

  for _ in 0..3 { counts.update_range(none, none, :halve) }
  expect pairs(counts).is_empty()

  counts.update(5, :add(1))
  counts.flush()
  expect pairs(counts) == [(5, 1)]
  expect counts.shape() == Shape { height: 2, nodes: 2, stored: 1 }
}

test "range updates don't pile up" {
  set_time_limit(120s)
  var counts = flushed(each(large_and_small_buffer), 5000)
  for _ in 0..1000 {
    counts.update_range(none, none, :add(1))
    expect counts.shape().waiting < 32 * counts.shape().nodes
  }

  for key in 0..5000 { expect counts.get(key) == 1001 }
}

// Counts each minute of 10,000 days, and halves each day's counters once they're ten days old.
fn faded_days(first_minute: Int) -> Counts {
  var counts = Counts.new(each(large_and_small_buffer))
  for day in 0..10_000 {
    for minute in 0..1440 {
      counts.update(1440 * day + minute, :add(if minute == 0 { first_minute } else { 1 }))
    }

    if day >= 10 {
      counts.update_range(1440 * (day - 10), 1440 * (day - 9), :halve)
    }

    expect counts.shape().stored < 150_000
  }

  counts
}

test "old days are freed when range updates fade them away" {
  set_time_limit(120s)
  expect pairs(faded_days(1)) == List.filled_by(14_400, n => (14_385_600 + n, 1))
}

test "old days are freed when range updates leave one minute of each" {
  set_time_limit(120s)
  counts = faded_days(8)
  expect counts.scan().count() == 24_390
  expect counts.get(0) == 4 and counts.get(14_384_160) == 4
  expect counts.get(1) is none and counts.get(14_385_600) == 8
}

// Makes one of the five kinds of write, to just one key.
fn write_at(edit counts: Counts, kind: Int, key: Int) {
  match kind {
    0 => counts.update(key, :add(1))
    1 => counts.put(key, 1)
    2 => counts.remove(key)
    3 => counts.delete_range(key, key + 1)
    else => counts.update_range(key, key + 1, :add(1))
  }
}

test "the keys that a range update removes are freed by later writes, wherever those go" (
  seed: u64,
) {
  set_time_limit(120s)
  var rng = random.new(seed), live = 1 + rng.below(2000 >> rng.below(6))
  limits = any_limits(edit rng)
  var counts = Counts.new(limits), start = 0
  for key in 0..live { counts.update(key, :add(1)) }

  // The later writes are of one kind or of all, and only ever make this one key.
  (elsewhere, kind, is_mixed) = (each(-1, live), rng.below(5), rng.chance(0.3))
  for _ in 0..3 {
    if rng.chance(0.2) { counts.flush() }
    (before, removed) = (counts.shape(), rng.below(live + 1))
    counts.update_range(start, start + removed, :halve)
    (start, live) = (start + removed, live - removed)

    for _ in 0..=before.stored + before.waiting {
      write_at(edit counts, if is_mixed { rng.below(5) } else { kind }, elsewhere)
    }

    expect counts.shape().stored <= live + 1
  }
}

test "a range update waits through as many writes as the map holds, and a later one goes with it" {
  var counts = flushed(each(large_and_small_buffer), 10_000)
  counts.update_range(none, 100, :halve)
  for _ in 0..9999 { counts.update(9999, :add(1)) }
  counts.update_range(5000, 5100, :halve)
  expect counts.shape().stored == 10_000

  // The write that sends them still waits itself.
  counts.update_range(200, 300, :halve)
  expect counts.shape().stored == 9800
}

test "after a flush, a range update gets the whole of its wait" {
  var counts = flushed(Limits {}, 10_000, count: 2)
  for _ in 0..2 {
    counts.flush()
    counts.update_range(none, 100, :halve)
    for _ in 0..10_000 { counts.update(9999, :add(1)) }
  }

  expect counts.shape().stored == 10_000
}

port Tickets {
  release(id: Int)
}

unique type Ticket { id: Int } cleanup Tickets.release(id)

Ticket is Update {
  Value = Int

  fn apply(self, take total: Int?) -> Int? { (total else 0) + @id }
}

test "a map whose updates can't be copied has all of the other calls" {
  var totals = DeferredMap<Int, Ticket>.new()
  for id in 1..=3 { totals.update(id, Ticket { id }) }
  totals.put(4, 4)
  totals.remove(1)
  totals.delete_range(2, 3)
  totals.flush()
  expect totals.get(3) == 3 and totals.lookup(4).value == 4
  expect totals.last()?.key == 4 and totals.lookup_last(end: 4).entry?.value == 3
  expect totals.shape().stored == 2 and Tickets.release.calls.size == 3

  var keys = List<Int>()
  for entry in totals.scan() { keys.push(entry.key) }
  expect keys == [3, 4]
}
