// Compares the map with plain models that apply each write at once.

import deferred { DeferredMap, Entry, Limits, Scan, Update }
import random { Rng }
import sorted { SortedMap }
import ./helpers/counts { Counts }
import ./helpers/limit_choices { long_load_limits, tiny_limits }
import ./helpers/logs { Logs }

// The first model has a slot for each key, and applies each step at once.
const slot_count = 48

type SmallKey = Int where 0 <= it < slot_count

type LogStep =
  | append(SmallKey)
  | drop_last(SmallKey)
  | put(SmallKey)
  | remove(SmallKey)
  | delete(SmallKey?, SmallKey?)
  | append_to_range(SmallKey?, SmallKey?)
  | drop_last_in_range(SmallKey?, SmallKey?)
  | flush

// Takes the steps in a map and in the model, and compares all that they hold after each.
fn check_against_model(limits: Limits, steps: [LogStep]) {
  var logs = Logs.new(limits), model = List.filled(slot_count, List<Int>())
  for time, step in steps {
    match step {
      :append(key) => {
        logs.update(key, :append(time))
        model[key].push(time)
      }
      :drop_last(key) => {
        logs.update(key, :drop_last)
        model[key].pop()
      }
      :put(key) => {
        logs.put(key, [time])
        model[key] = [time]
      }
      :remove(key) => {
        logs.remove(key)
        model[key].clear()
      }
      :delete(start, end) => {
        logs.delete_range(start, end)
        for key in (start else 0)..(end else slot_count) { model[key].clear() }
      }
      :append_to_range(start, end) => {
        logs.update_range(start, end, :append(time))
        for key in (start else 0)..(end else slot_count) {
          if not model[key].is_empty() { model[key].push(time) }
        }
      }
      :drop_last_in_range(start, end) => {
        logs.update_range(start, end, :drop_last)
        for key in (start else 0)..(end else slot_count) { model[key].pop() }
      }
      :flush => logs.flush()
    }

    expect logs.shape().fullest_buffer <= limits.buffer
    for key, log in model { expect logs.get(key) == model_value(log) }
    expect logs.scan().list() == model_entries(model, 0, slot_count)

    // These go through many ranges as the run goes on, including empty and reversed ones.
    (start, end) = (time * 7 % slot_count, time * 11 % (slot_count - 1))
    expect logs.scan(start, end).list() == model_entries(model, start, end)
    expect logs.last(start, end) == model_entries(model, start, end).last()
    expect logs.last(none, end) == model_entries(model, 0, end).last()
    expect logs.last(start) == model_entries(model, start, slot_count).last()
  }
}

fn model_value(log: [Int]) -> List<Int>? {
  if log.is_empty() { none } else { log.list() }
}

fn model_entries(model: [List<Int>], start: Int, end: Int) -> List<Entry<Int, List<Int>>> {
  var entries = List<Entry<Int, List<Int>>>()
  for key in start..end {
    if model_value(model[key]) is some(value) { entries.push(Entry { key, value }) }
  }

  entries
}

test "it agrees with a map that applies each write at once" (seed: u64, steps: List<LogStep>) {
  var rng = random.new(seed)
  check_against_model(tiny_limits(edit rng, buffer_below: 12), steps)
}

// Generated lists are too short to grow a tall tree.
test "it agrees over a long run" (seed: u64) {
  var rng = random.new(seed), steps = List<LogStep>()
  percent_range_updates = each(0, 20)
  for _ in 0..300 {
    if rng.below(100) < percent_range_updates {
      (start, end) =
        (SmallKey.of(rng.below(slot_count) - 8), SmallKey.of(rng.below(slot_count) + 16))
      steps.push(
        if rng.chance(0.5) { :append_to_range(start, end) } else { :drop_last_in_range(start, end) }
      )
    }

    key = rng.below(slot_count)
    steps.push(match rng.below(100) {
      0..10 => :drop_last(key)
      10..20 => :put(key)
      20..30 => :remove(key)
      30..35 => :delete(key, SmallKey.of(key + rng.below(5)))
      35..37 => :delete(SmallKey.of(key - 8), SmallKey.of(key + rng.below(16)))
      37 => :flush
      else => :append(key)
    })
  }

  check_against_model(tiny_limits(edit rng, buffer_below: 12), steps)
}

test "it agrees at the default limits, and in a tree with buffers on three levels" {
  set_time_limit(120s)
  (limits, height) = each((Limits {}, 2), (Limits { buffer: 512, fanout: 32, leaf: 256 }, 4))
  var counts = Counts.new(limits)
  var model = List.filled(400_000, 0)
  var rng = random.new(1)
  for step in 1..=500_000 {
    key = rng.below(model.size)
    if step % 5000 == 0 {
      end = min(key + rng.below(5000), model.size)
      counts.delete_range(key, end)
      model[key..end].fill(0)
    } else {
      counts.update(key, :add(step))
      model[key] += step
    }

    if step % 100 == 0 {
      expect counts.get(key) == if model[key] == 0 { none } else { some(model[key]) }
    }
  }

  expect counts.shape().height == height
  var scanned = List.filled(model.size, 0)
  for entry in counts.scan() { scanned[entry.key] = entry.value }
  expect scanned == model
}

// In the rest of this file the model is a sorted map, and the loads are long enough to fill batches
// and split leaves at the default limits.

// A value mixes in each number in turn, so a lost, repeated or reordered update shows.
type MixEdit = mix(Int) | clear | thin(Int)

MixEdit is Update {
  Value = Int

  fn apply(self, take value: Int?) -> Int? {
    match self {
      :mix(number) => (value else 1) *% 31 +% number
      :clear => none
      :thin(divisor) => if (try value) % divisor == 0 {
        none
      } else {
        MixEdit.mix(divisor).apply(value)
      }
    }
  }
}

type SortedPair<K: Key + Ordered + Copy + Owned> {
  map: DeferredMap<K, MixEdit>,
  plain: SortedMap<K, Int>,
}

fn SortedPair.new(limits: Limits) -> SortedPair<K> {
  SortedPair { map: DeferredMap.new(limits), plain: SortedMap.new() }
}

fn SortedPair.update(edit self, key: K, update: MixEdit) {
  @map.update(key, update)
  if update.apply(@plain.remove(key)) is some(value) { _ = @plain.put(key, value) }
}

fn SortedPair.delete_range(edit self, start: K, end: K) {
  @map.delete_range(start, end)
  if start < end { @plain.remove_range(start, end) }
}

fn SortedPair.update_range(edit self, start: K, end: K?, update: MixEdit) {
  @map.update_range(start, end, update)
  for key in @plain.iter().at_least(start).map((key, _) => key) {
    if end is some(limit) and limit <= key { break }
    if update.apply(@plain.remove(key)) is some(value) { _ = @plain.put(key, value) }
  }
}

fn SortedPair.compare_reads(self, key: K) {
  expect @map.get(key) == @plain.get(key)
  var scan = @map.scan(key), expected = @plain.iter().at_least(key)
  for _ in 0..40 {
    expect scan.next() == expected.next().map(entry => Entry { key: entry.key, value: entry.value })
  }

  var end = key, earlier = @plain.iter().less_than(key).descending()
  for _ in 0..5 {
    found = @map.last(none, end)
    expect found == earlier.next().map(entry => Entry { key: entry.key, value: entry.value })
    end = (found else break).key
  }
}

// A caller's code may be generic over a scan without asking for `Key`.
fn all_of<K: Ordered + Copy + Owned, U: Update>(take scan: Scan<K, U>) -> List<Entry<K, U.Value>> {
  (take scan).list()
}

fn SortedPair.compare_all(self) {
  expect @map.shape().fullest_buffer <= @map.limits.buffer
  expect all_of(@map.scan()) == @plain.iter().map((key, value) => Entry { key, value })
}

// A few numbers come up far more often than the rest.
fn popular(edit rng: Rng, count: Int) -> Int {
  rng.below(1 + (count >> rng.below(count.bit_width()))) * 7919 % count
}

// One write in `rarity` is something other than an update that leaves a value.
fn check_load<K: Key + Ordered + Copy + Owned>(
  limits: Limits,
  seed: u64,
  rarity: Int,
  key_of: fn(Int) -> K,
) {
  var pair = SortedPair<K>.new(limits), rng = random.new(seed)
  key_count = 50 << rng.below(10)
  for step in 0..50_000 {
    number = popular(edit rng, key_count)
    key = key_of(number)
    if rng.below(rarity) > 0 {
      pair.update(key, :mix(step))
    } else {
      match rng.below(100) {
        0..40 => pair.update(key, :clear)
        40..65 => {
          pair.map.put(key, step)
          _ = pair.plain.put(key, step)
        }
        65..90 => {
          pair.map.remove(key)
          _ = pair.plain.remove(key)
        }
        90..99 => pair.delete_range(key, key_of(number + popular(edit rng, key_count) / 8))
        else => if rng.below(10) == 0 { pair.map.flush() }
      }
    }

    if step % 300 == 0 { pair.compare_reads(key_of(popular(edit rng, key_count))) }
  }

  pair.compare_all()
  pair.map.flush()
  pair.compare_all()
}

test "it agrees with a sorted map on whole numbers" (seed: u64) {
  set_time_limit(120s)
  var rng = random.new(seed)
  check_load(long_load_limits(edit rng), rng.next(), 2 << rng.below(12), number => number)
}

test "it agrees with a sorted map on text keys" {
  set_time_limit(120s)
  check_load(Limits {}, each(1, 2), each(10, 2000), number => "/site/page/{number}")
}

fn check_range_updates<K: Key + Ordered + Copy + Owned>(
  limits: Limits,
  seed: u64,
  key_of: fn(Int) -> K,
) {
  var pair = SortedPair<K>.new(limits), rng = random.new(seed)
  key_count = 50 << rng.below(8)
  for _ in 0..40 {
    // The longer runs give the busy keys shortcuts, which a range update may then have to end.
    for step in 0..rng.below(8000) >> rng.below(8) {
      pair.update(key_of(popular(edit rng, key_count)), :mix(step))
    }

    (start, end) = (key_of(rng.below(key_count) >> rng.below(8)), key_of(rng.below(key_count)))
    match rng.below(10) {
      0 => pair.delete_range(start, end)
      1..4 => pair.update_range(start, end, :thin(1 << rng.below(8)))
      4..7 => pair.update_range(start, end, :mix(rng.below(100)))
      else => pair.update_range(start, none, :mix(rng.below(100)))
    }

    pair.compare_reads(key_of(popular(edit rng, key_count)))
  }

  pair.compare_all()
  pair.map.flush()
  pair.compare_all()
}

test "it agrees with a sorted map through range updates" (seed: u64) {
  set_time_limit(120s)
  var rng = random.new(seed)
  check_range_updates(long_load_limits(edit rng), rng.next(), number => number)
}

test "it agrees with a sorted map through range updates of text keys" {
  set_time_limit(120s)
  check_range_updates(Limits {}, each(1, 2, 3), number => "/site/page/{number}")
}

test "it agrees with a sorted map as old minutes expire" {
  set_time_limit(120s)
  var pair = SortedPair<(Int, Int)>.new(Limits {}), rng = random.new(1)
  for minute in 0..12 {
    pair.delete_range((minute - 3, 0), (minute - 2, 0))
    for step in 0..5000 {
      pair.update((minute, rng.below(20_000)), :mix(step))
      if step % 500 == 0 {
        pair.compare_reads((minute - rng.below(5), rng.below(20_000)))
      }
    }
  }

  pair.compare_all()
}

test "it agrees with a sorted map when more keys are busy than can have shortcuts" {
  set_time_limit(120s)
  var pair = SortedPair<Int>.new(Limits {})
  for round in 0..3 {
    for key in 0..45_000 {
      for _ in 0..5 { pair.update(key, :mix(round)) }
    }
  }

  pair.compare_all()
}

test "it agrees with a sorted map as the largest leaves fill, join and split" {
  set_time_limit(120s)
  var pair =
    SortedPair<Int>.new(Limits { buffer: each(512, 513, 1 << 40), fanout: 3, leaf: 1 << 40 })
  for n in 0..80_000 { pair.update(n * 7919 % 80_000, :mix(n)) }
  pair.compare_all()

  // Each of these leaves a few entries beside a large leaf, which then gets new keys too.
  for start in [100, 30_000, 60_000] {
    pair.delete_range(start, start + 15_000)
    for n in 0..3000 { pair.update(start + n * 7919 % 30_000, :mix(n)) }
  }

  pair.map.flush()
  expect pair.map.stats.joins > 0 and pair.map.shape().waiting == 0
  pair.compare_all()
}
