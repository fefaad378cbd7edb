// Keys that are gone and the ranges that wait to remove them mustn't pile up, since they keep their
// memory and each scan has to step over them.

import deferred { Limits }
import random
import sim
import ./helpers/counts { Counts, GroupedCounts, TextCounts, count_keys, flushed, pairs }
import ./helpers/limit_choices {
  any_limits, any_or_default_limits, barely_advised_limits, large_and_small_buffer,
  large_leaf_limits, large_map_limits, shortcut_limits, two_level_limits,
}

// The first tests are of range deletions, and go by what `shape` says is left.

fn add_group(edit counts: GroupedCounts, group: Int, size: Int) {
  for n in 0..size { counts.update((group, n), :add(1)) }
}

test "old minutes are freed when each one's range stops short of the next" {
  set_time_limit(120s)
  var counts = GroupedCounts.new()
  for minute in 0..1000 {
    add_group(edit counts, minute, 64)
    counts.delete_range((minute - 60, 0), (minute - 60, Int.max_value()))
  }

  expect counts.scan().count() == 60 * 64
  expect counts.shape().stored < 2 * 60 * 64
}

test "a scan touches few nodes once every user has been deleted, in any order" {
  set_time_limit(120s)
  var counts = GroupedCounts.new(), users = List.filled_by(4000, user => user), rng = random.new(1)
  for user in users { add_group(edit counts, user, 50) }
  rng.shuffle(edit users)
  for user in users { counts.delete_range((user, 0), (user + 1, 0)) }

  var scan = counts.scan()
  expect scan.next() is none and scan.nodes_touched < 100
}

// Fills a map with groups, and then deletes all but the first `kept` keys of each. The groups' size
// and order are drawn, and so is whether one range ends where the next begins.
fn after_deleting(edit rng: random.Rng, limits: Limits, max_size: Int, kept: Int) -> GroupedCounts {
  // Groups whose size is a power of two line up with the leaves.
  size = if rng.chance(0.5) { max_size >> rng.below(4) } else { 2 + rng.below(max_size - 1) }
  var counts = GroupedCounts.new(limits), groups = List.filled_by(20_000 / size, group => group)
  for group in groups { add_group(edit counts, group, size) }
  if rng.chance(0.5) { counts.flush() }

  match rng.below(3) {
    0 => groups.reverse()
    1 => rng.shuffle(edit groups)
    else => {}
  }

  has_gaps = rng.chance(0.5)
  for group in groups {
    counts.delete_range((group, kept), if has_gaps { (group, size) } else { (group + 1, 0) })
  }

  expect counts.scan().count() == kept * groups.size
  counts
}

test "a map whose keys have all been deleted stores none" (seed: u64) {
  set_time_limit(120s)
  var rng = random.new(seed)
  limits = any_or_default_limits(edit rng)
  counts = after_deleting(edit rng, limits, 16 << rng.below(9), 0)
  expect counts.shape().stored == 0 and counts.shape().nodes == 2
}

test "with two levels, many small deletions leave fewer dead entries than live ones" (seed: u64) {
  set_time_limit(120s)
  var rng = random.new(seed)
  counts = after_deleting(edit rng, two_level_limits(edit rng), 16 << rng.below(4), 1)
  expect counts.shape().height == 2 and counts.shape().stored < 2 * counts.scan().count()
}

test "no mix of updates and range deletions leaves half of the stored entries dead" (seed: u64) {
  set_time_limit(120s)
  var rng = random.new(seed), is_live = List.filled(5000, true)
  var counts = flushed(any_or_default_limits(edit rng), is_live.size)

  // The ranges may overlap, and reach anything from one key to most of the map.
  (percent_updates, max_width) = (rng.below(50), 16 << rng.below(9))
  has_range_updates = each(false, true)
  for _ in 0..200 {
    start = rng.below(is_live.size)
    end = min(start + 1 + rng.below(max_width), is_live.size)
    if has_range_updates { counts.update_range(start - 50, end + 50, :add(1)) }
    is_update = rng.below(100) < percent_updates
    if is_update { count_keys(edit counts, start, end) } else { counts.delete_range(start, end) }
    is_live[start..end].fill(is_update)

    stored = counts.shape().stored
    if stored > 0 { expect stored < 2 * is_live.count(it => it) }
  }

  expect counts.scan().count() == is_live.count(it => it)
}

// A scan starts a new page at each end of a waiting deletion, and each page looks through them all.
test "trimming each user's log doesn't make a scan go through each leaf hundreds of times" {
  set_time_limit(120s)
  var counts = GroupedCounts.new()
  for user in 0..4000 { add_group(edit counts, user, 5) }
  counts.flush()
  for user in 0..4000 { counts.delete_range((user, 0), (user, 1)) }

  var scan = counts.scan(), seen = 0
  while scan.next() is not none { seen += 1 }
  expect seen == 16_000 and scan.nodes_touched < 200 * counts.shape().nodes
}

test "no mix of writes makes a scan touch each node very often" (seed: u64) {
  set_time_limit(120s)
  var rng = random.new(seed)
  var counts = GroupedCounts.new(large_leaf_limits(edit rng))
  for user in 0..2000 { add_group(edit counts, user, 5) }

  // Some of these deletions overlap, and some find no key.
  (percent_deletions, max_width) = (1 + rng.below(100), 1 << rng.below(4))
  for _ in 0..rng.below(4000) {
    (user, n) = (rng.below(2000), rng.below(10))
    if rng.below(100) < percent_deletions {
      counts.delete_range((user, n), (user, n + 1 + rng.below(max_width)))
    } else {
      counts.put((user, n), 1)
    }
  }

  var scan = counts.scan()
  while scan.next() is not none {}
  shape = counts.shape()
  expect scan.nodes_touched < 64 * shape.height * shape.nodes
}

test "old days are freed when one deletion thins each to its first minute" {
  set_time_limit(120s)
  var counts = Counts.new(each(large_map_limits))
  for day in 0..1000 {
    count_keys(edit counts, 1440 * day, 1440 * (day + 1))
    if day >= 10 { counts.delete_range(1440 * (day - 10) + 1, 1440 * (day - 9)) }
  }

  expect counts.scan().count() == 15_390
  expect counts.get(0) == 1 and counts.get(1_425_601) == 1
  expect counts.get(1) is none and counts.get(1_424_161) is none
  expect counts.shape().stored < 30_780
}

test "keys that expire slice by slice are freed, however small the buffer is" {
  set_time_limit(120s)
  var counts = Counts.new(each(large_map_limits))
  for counted in 1000..=1_000_000 by 1000 {
    count_keys(edit counts, counted - 1000, counted)
    counts.delete_range(counted - 61_000, counted - 60_000)
  }

  var scan = counts.scan()
  expect scan.next()?.key == 940_000 and scan.nodes_touched < 100
  expect counts.scan().count() == 60_000 and counts.shape().stored < 120_000
}

test "a small buffer stores nothing once every slice has been deleted, in any order" {
  set_time_limit(120s)
  var counts = Counts.new(Limits { buffer: 512 })
  count_keys(edit counts, 0, 200_000)

  var groups = List.filled_by(4000, group => group), rng = random.new(each(1, 2, 3))
  rng.shuffle(edit groups)
  for group in groups { counts.delete_range(50 * group, 50 * group + 50) }
  expect counts.scan().count() == 0 and counts.shape().stored == 0
}

test "a deletion that reaches only a little of a leaf waits" {
  var counts = flushed(each(large_and_small_buffer), 5000)
  counts.delete_range(10, 20)
  expect counts.shape().stored == 5000 and counts.shape().waiting == 1
  expect counts.get(10) is none and counts.get(19) is none
  expect counts.get(9) == 1 and counts.get(20) == 1
}

test "a deletion that spares one key goes down at once, and leaves a later write alone" {
  var counts = flushed(each(large_and_small_buffer), 1000)
  counts.delete_range(1, 1000)
  expect counts.shape().stored == 1 and counts.shape().waiting == 0

  counts.update(500, :add(7))
  expect pairs(counts) == [(0, 1), (500, 7)]
  counts.flush()
  expect pairs(counts) == [(0, 1), (500, 7)]
}

test "deleted slices of old keys don't keep their memory" {
  set_time_limit(120s)
  (limits, slice) = (each(Limits {}, Limits { fanout: 8, leaf: 128 }), each(50, 1024, 3000))
  var counts = Counts.new(limits)
  for key in 0..60_000 {
    counts.update(key, :add(1))
    if key % slice == 0 { counts.delete_range(key - 6000 - slice, key - 6000) }
  }

  live = 60_000 - (59_999 / slice * slice - 6000)
  expect counts.scan().count() == live
  expect counts.shape().stored < live + 3000
}

test "a deletion across two leaves waits above each one that it reaches only a little of" {
  var counts = flushed(Limits {}, 5000)

  // The first leaf has the keys below 1,280. If only ten are left, it's joined to the second.
  (start, stored, waiting) = each((1000, 5000, 2), (600, 5000 - 680, 1), (10, 5000 - 1490, 0))
  counts.delete_range(start, 1500)
  expect counts.shape().stored == stored and counts.shape().waiting == waiting
}

// The next test is that nothing else is left, wherever the map kept copies of the deleted keys.

// The keys are long enough to take nearly all of a map's memory.
const key_size = 2000

fn page(number: Int) -> Text { "{number.zero_pad(4)}".pad_end(key_size) }

// A copy of the map has to allocate all that the map holds.
fn keys_held(visits: TextCounts) -> Int {
  var copies = List<TextCounts>()
  bytes = sim.bytes_allocated(() => copies.push(visits))
  expect copies[0].shape() == visits.shape()
  bytes / key_size
}

test "a map's memory shrinks with what it stores, however busy its keys were" (seed: u64) {
  set_time_limit(120s)
  var rng = random.new(seed)
  var visits = TextCounts.new(shortcut_limits(edit rng))
  pages = List.filled_by(500 + rng.below(3000), number => page(number))
  (run, busy_count) = (1 + rng.below(8), pages.size >> rng.below(3))
  for key in pages { visits.update(key, :add(1)) }
  for visit in 0..50_000 { visits.update(pages[visit / run % busy_count], :add(1)) }

  // A few keys may be spared, at the start of the map or of each slice.
  (width, first, spared) = (pages.size >> rng.below(6), rng.below(2) * 10, rng.below(2))
  var starts = List.filled_by(pages.size.ceil_div(width), slice => first + slice * width)
  if rng.chance(0.5) { rng.shuffle(edit starts) }
  for start in starts {
    visits.delete_range(page(start + spared), page(start + width))

    // A busy key is held twice, and may keep one that's gone. A deletion has two, and a node one.
    (shape, held) = (visits.shape(), keys_held(visits))
    expect shape.stored <= held <= 4 * shape.stored + 3 * shape.waiting + 2 * shape.nodes
  }
}

// The next tests are of single removals.

test "removed keys don't pile up in front of a scan" {
  var counts = Counts.new()
  for key in 0..100_000 { counts.put(key, 1) }
  for key in 0..99_000 { counts.remove(key) }

  var scan = counts.scan()
  expect scan.next()?.key == 99_000 and scan.nodes_touched < 100
  expect counts.shape().stored < 5000
}

test "at the advised limits, most removed keys are freed" (seed: u64) {
  set_time_limit(120s)
  var rng = random.new(seed)
  var counts = GroupedCounts.new(barely_advised_limits(edit rng))
  var keys = List.filled_by(10_000, n => n)
  add_group(edit counts, 0, keys.size)
  counts.flush()

  if rng.chance(0.5) { rng.shuffle(edit keys) }
  for n in keys { counts.remove((0, n)) }
  expect counts.shape().stored < keys.size / 10
}

// The rest of this file tests range updates.

test "range updates don't pile up" {
  set_time_limit(120s)
  var counts = flushed(each(large_and_small_buffer), 5000)
  for _ in 0..1000 {
    counts.update_range(none, none, :add(1))
    expect counts.shape().waiting < 32 * counts.shape().nodes
  }

  for key in 0..5000 { expect counts.get(key) == 1001 }
}

// Counts each minute of 10,000 days, and halves each day's counters once they're ten days old.
fn faded_days(first_minute: Int) -> Counts {
  var counts = Counts.new(each(large_and_small_buffer))
  for day in 0..10_000 {
    for minute in 0..1440 {
      counts.update(1440 * day + minute, :add(if minute == 0 { first_minute } else { 1 }))
    }

    if day >= 10 {
      counts.update_range(1440 * (day - 10), 1440 * (day - 9), :halve)
    }

    expect counts.shape().stored < 150_000
  }

  counts
}

test "old days are freed when range updates fade them away" {
  set_time_limit(120s)
  expect pairs(faded_days(1)) == List.filled_by(14_400, n => (14_385_600 + n, 1))
}

test "old days are freed when range updates leave one minute of each" {
  set_time_limit(120s)
  counts = faded_days(8)
  expect counts.scan().count() == 24_390
  expect counts.get(0) == 4 and counts.get(14_384_160) == 4
  expect counts.get(1) is none and counts.get(14_385_600) == 8
}

// Makes one of the five kinds of write, to just one key.
fn write_at(edit counts: Counts, kind: Int, key: Int) {
  match kind {
    0 => counts.update(key, :add(1))
    1 => counts.put(key, 1)
    2 => counts.remove(key)
    3 => counts.delete_range(key, key + 1)
    else => counts.update_range(key, key + 1, :add(1))
  }
}

test "the keys that a range update removes are freed by later writes, wherever those go" (
  seed: u64,
) {
  set_time_limit(120s)
  var rng = random.new(seed), live = 1 + rng.below(2000 >> rng.below(6))
  limits = any_limits(edit rng)
  var counts = Counts.new(limits), start = 0
  for key in 0..live { counts.update(key, :add(1)) }

  // The later writes are of one kind or of all, and only ever make this one key.
  (elsewhere, kind, is_mixed) = (each(-1, live), rng.below(5), rng.chance(0.3))
  for _ in 0..3 {
    if rng.chance(0.2) { counts.flush() }
    (before, removed) = (counts.shape(), rng.below(live + 1))
    counts.update_range(start, start + removed, :halve)
    (start, live) = (start + removed, live - removed)

    for _ in 0..=before.stored + before.waiting {
      write_at(edit counts, if is_mixed { rng.below(5) } else { kind }, elsewhere)
    }

    expect counts.shape().stored <= live + 1
  }
}

test "a range update waits through as many writes as the map holds, and a later one goes with it" {
  var counts = flushed(each(large_and_small_buffer), 10_000)
  counts.update_range(none, 100, :halve)
  for _ in 0..9999 { counts.update(9999, :add(1)) }
  counts.update_range(5000, 5100, :halve)
  expect counts.shape().stored == 10_000

  // The write that sends them still waits itself.
  counts.update_range(200, 300, :halve)
  expect counts.shape().stored == 9800
}

test "after a flush, a range update gets the whole of its wait" {
  var counts = flushed(Limits {}, 10_000, count: 2)
  for _ in 0..2 {
    counts.flush()
    counts.update_range(none, 100, :halve)
    for _ in 0..10_000 { counts.update(9999, :add(1)) }
  }

  expect counts.shape().stored == 10_000
}

test "reads and empty ranges don't shorten a range update's wait" {
  var counts = Counts.new(each(large_and_small_buffer))
  for key in 0..100 { counts.put(key, 1) }
  counts.flush()
  counts.update_range(0, 10, :halve)
  for _ in 0..1000 {
    counts.delete_range(5, 5)
    counts.update_range(70, 30, :halve)
    expect counts.get(0) is none
  }

  expect counts.stats.writes == 101

  for _ in 0..100 { counts.update(99, :add(1)) }
  expect counts.shape().stored == 100

  counts.update(99, :add(1))
  expect counts.shape().stored == 90 and counts.get(99) == 102
}

test "a range update's wait goes by the map's size now, though an earlier one's was longer" {
  var counts = Counts.new(each(large_and_small_buffer))
  for key in 0..1000 { counts.put(key, 1) }
  counts.flush()
  counts.update_range(0, 10, :halve)
  counts.delete_range(100, none)
  expect counts.shape().stored == 90 and counts.shape().waiting == 0

  counts.update_range(10, 20, :halve)
  for _ in 0..90 { counts.update(99, :add(1)) }
  expect counts.shape().stored == 90

  counts.update(99, :add(1))
  expect counts.shape().stored == 80 and counts.get(99) == 92
}
