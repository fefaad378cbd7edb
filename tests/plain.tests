// Compares the map with a sorted map that applies each write at once, on loads that are long enough
// to fill batches and split leaves at the default limits.

import deferred { DeferredMap, Entry, Limits, Scan, Update }
import random { Rng }
import sorted { SortedMap }
import ./helpers/limit_choices { long_load_limits }

// A value mixes in each number in turn, so a lost, repeated or reordered update shows.
type Edit = mix(Int) | clear | thin(Int)

Edit is Update {
  Value = Int

  fn apply(self, take value: Int?) -> Int? {
    match self {
      :mix(number) => (value else 1) *% 31 +% number
      :clear => none
      :thin(divisor) => if (try value) % divisor == 0 {
        none
      } else {
        Edit.mix(divisor).apply(value)
      }
    }
  }
}

type Both<K: Key + Ordered + Copy + Owned> { map: DeferredMap<K, Edit>, plain: SortedMap<K, Int> }

fn Both.new(limits: Limits) -> Both<K> {
  Both { map: DeferredMap.new(limits), plain: SortedMap.new() }
}

fn Both.update(edit self, key: K, update: Edit) {
  @map.update(key, update)
  if update.apply(@plain.remove(key)) is some(value) { _ = @plain.put(key, value) }
}

fn Both.delete_range(edit self, start: K, end: K) {
  @map.delete_range(start, end)
  if start < end { @plain.remove_range(start, end) }
}

fn Both.update_range(edit self, start: K, end: K?, update: Edit) {
  @map.update_range(start, end, update)
  for key in @plain.iter().at_least(start).map((key, _) => key) {
    if end is some(limit) and limit <= key { break }
    if update.apply(@plain.remove(key)) is some(value) { _ = @plain.put(key, value) }
  }
}

fn Both.compare_reads(self, key: K) {
  expect @map.get(key) == @plain.get(key)
  var scan = @map.scan(key), expected = @plain.iter().at_least(key)
  for _ in 0..40 {
    expect scan.next() == expected.next().map(entry => Entry { key: entry.key, value: entry.value })
  }

  var end = key, earlier = @plain.iter().less_than(key).descending()
  for _ in 0..5 {
    found = @map.last(none, end)
    expect found == earlier.next().map(entry => Entry { key: entry.key, value: entry.value })
    end = (found else break).key
  }
}

// A caller's code may be generic over a scan without asking for `Key`.
fn all_of<K: Ordered + Copy + Owned, U: Update>(take scan: Scan<K, U>) -> List<Entry<K, U.Value>> {
  (take scan).list()
}

fn Both.compare_all(self) {
  expect @map.shape().fullest_buffer <= @map.limits.buffer
  expect all_of(@map.scan()) == @plain.iter().map((key, value) => Entry { key, value })
}

// A few numbers come up far more often than the rest.
fn popular(edit rng: Rng, count: Int) -> Int {
  rng.below(1 + (count >> rng.below(count.bit_width()))) * 7919 % count
}

// One write in `rarity` is something other than an update that leaves a value.
fn check_load<K: Key + Ordered + Copy + Owned>(
  limits: Limits,
  seed: u64,
  rarity: Int,
  key_of: fn(Int) -> K,
) {
  var both = Both<K>.new(limits), rng = random.new(seed)
  key_count = 50 << rng.below(10)
  for step in 0..50_000 {
    number = popular(edit rng, key_count)
    key = key_of(number)
    if rng.below(rarity) > 0 {
      both.update(key, :mix(step))
    } else {
      match rng.below(100) {
        0..40 => both.update(key, :clear)
        40..65 => {
          both.map.put(key, step)
          _ = both.plain.put(key, step)
        }
        65..90 => {
          both.map.remove(key)
          _ = both.plain.remove(key)
        }
        90..99 => both.delete_range(key, key_of(number + popular(edit rng, key_count) / 8))
        else => if rng.below(10) == 0 { both.map.flush() }
      }
    }

    if step % 300 == 0 { both.compare_reads(key_of(popular(edit rng, key_count))) }
  }

  both.compare_all()
  both.map.flush()
  both.compare_all()
}

test "it agrees with a sorted map on whole numbers" (seed: u64) {
  set_time_limit(120s)
  var rng = random.new(seed)
  check_load(long_load_limits(edit rng), rng.next(), 2 << rng.below(12), number => number)
}

test "it agrees with a sorted map on text keys" {
  set_time_limit(120s)
  check_load(Limits {}, each(1, 2), each(10, 2000), number => "/site/page/{number}")
}

fn check_range_updates<K: Key + Ordered + Copy + Owned>(
  limits: Limits,
  seed: u64,
  key_of: fn(Int) -> K,
) {
  var both = Both<K>.new(limits), rng = random.new(seed)
  key_count = 50 << rng.below(8)
  for _ in 0..40 {
    // The longer runs give the busy keys shortcuts, which a range update may then have to end.
    for step in 0..rng.below(8000) >> rng.below(8) {
      both.update(key_of(popular(edit rng, key_count)), :mix(step))
    }

    (start, end) = (key_of(rng.below(key_count) >> rng.below(8)), key_of(rng.below(key_count)))
    match rng.below(10) {
      0 => both.delete_range(start, end)
      1..4 => both.update_range(start, end, :thin(1 << rng.below(8)))
      4..7 => both.update_range(start, end, :mix(rng.below(100)))
      else => both.update_range(start, none, :mix(rng.below(100)))
    }

    both.compare_reads(key_of(popular(edit rng, key_count)))
  }

  both.compare_all()
  both.map.flush()
  both.compare_all()
}

test "it agrees with a sorted map through range updates" (seed: u64) {
  set_time_limit(120s)
  var rng = random.new(seed)
  check_range_updates(long_load_limits(edit rng), rng.next(), number => number)
}

test "it agrees with a sorted map through range updates of text keys" {
  set_time_limit(120s)
  check_range_updates(Limits {}, each(1, 2, 3), number => "/site/page/{number}")
}

test "it agrees with a sorted map as old minutes expire" {
  set_time_limit(120s)
  var both = Both<(Int, Int)>.new(Limits {}), rng = random.new(1)
  for minute in 0..12 {
    both.delete_range((minute - 3, 0), (minute - 2, 0))
    for step in 0..5000 {
      both.update((minute, rng.below(20_000)), :mix(step))
      if step % 500 == 0 {
        both.compare_reads((minute - rng.below(5), rng.below(20_000)))
      }
    }
  }

  both.compare_all()
}

test "it agrees with a sorted map when more keys are busy than can have shortcuts" {
  set_time_limit(120s)
  var both = Both<Int>.new(Limits {})
  for round in 0..3 {
    for key in 0..45_000 {
      for _ in 0..5 { both.update(key, :mix(round)) }
    }
  }

  both.compare_all()
}

test "it agrees with a sorted map as the largest leaves fill, join and split" {
  set_time_limit(120s)
  var both = Both<Int>.new(Limits { buffer: each(512, 513, 1 << 40), fanout: 3, leaf: 1 << 40 })
  for n in 0..80_000 { both.update(n * 7919 % 80_000, :mix(n)) }
  both.compare_all()

  // Each of these leaves a few entries beside a large leaf, which then gets new keys too.
  for start in [100, 30_000, 60_000] {
    both.delete_range(start, start + 15_000)
    for n in 0..3000 { both.update(start + n * 7919 % 30_000, :mix(n)) }
  }

  both.map.flush()
  expect both.map.stats.joins > 0 and both.map.shape().waiting == 0
  both.compare_all()
}
