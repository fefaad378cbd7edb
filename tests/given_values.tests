// An update is only ever given the value that its key would have had if each write had been applied
// at once, in order. Otherwise a valid one could panic.

import deferred { DeferredMap, Entry, Update }
import random { Rng }
import ./helpers/counts { entry }
import ./helpers/limit_choices { narrow_limits, sample_limits }

data Spend { amount: u64 }

Spend is Update {
  Value = u64

  fn apply(self, take left: u64?) -> u64? { (left else 0) - @amount }
}

fn quotas_of_ten(last_key: Int) -> DeferredMap<Int, Spend> {
  var quotas = DeferredMap<Int, Spend>.new(each(sample_limits))
  for key in 1..=last_key { quotas.put(key, 10) }
  quotas.flush()
  quotas
}

test "last passes a key that was spent from and then deleted by range" {
  var quotas = quotas_of_ten(3)
  quotas.update(3, Spend { amount: 1 })
  quotas.delete_range(3, 4)
  expect quotas.last() == entry(2, 10) and quotas.lookup_last().entry == entry(2, 10)
  expect quotas.last(3, 4) is none and quotas.lookup_last(3, 4).entry is none

  quotas.put(3, 7)
  quotas.update(3, Spend { amount: 2 })
  expect quotas.last() == entry(3, 5)
}

test "last passes many deleted keys that updates and a range update spent from" {
  set_time_limit(120s)
  var quotas = quotas_of_ten(10_000)
  for key in 9981..=10_000 { quotas.update(key, Spend { amount: 4 }) }
  quotas.update_range(9971, none, Spend { amount: 6 })
  quotas.delete_range(9981, none)
  expect quotas.last() == entry(9980, 4)
}

// A value names its key and the write that left it, so no two are alike.
data Stamp { key: Int, time: Int }

// An update that knows what it has to be given. One for a range knows every key's value.
type Checked = one(Stamp?, Stamp?) | many(List<Stamp?>, List<Stamp?>)

Checked is Update {
  Value = Stamp

  fn apply(self, take given: Stamp?) -> Stamp? {
    (before, after) = match self {
      :one(before, after) => (before, after)
      :many(before, after) => {
        key = given?.key else panic("a range update was given a missing value")
        (before[key], after[key])
      }
    }

    if given != before {
      panic("an update was given a value that its key didn't have")
    }

    after
  }
}

const key_count = 100

// A map, and the values that applying each write at once has left.
type CheckedPair { map: DeferredMap<Int, Checked>, plain: List<Stamp?> }

fn CheckedPair.stamp(self, key: Int) -> Stamp { Stamp { key, time: @map.stats.writes } }

fn CheckedPair.update(edit self, key: Int, removes: Bool) {
  after = if removes { none } else { some(@stamp(key)) }
  @map.update(key, :one(@plain[key], after))
  @plain[key] = after
}

// Most of these write to a run of keys, so that reads have many removed ones to pass.
fn CheckedPair.write_any(edit self, edit rng: Rng) {
  start = rng.below(key_count)
  end = min(start + 1 + rng.below(key_count >> rng.below(6)), key_count)
  share_removed = F64(rng.below(3)) / 2.0
  match rng.below(16) {
    0..5 => for key in start..end { @update(key, rng.chance(share_removed)) }
    5..8 => for key in start..end {
      @plain[key] = @stamp(key)
      @map.put(key, @stamp(key))
    }
    8..10 => for key in start..end {
      @plain[key] = none
      @map.remove(key)
    }
    10..13 => {
      @plain[start..end].fill(none)
      @map.delete_range(start, end)
    }
    else => {
      before = copy @plain
      for key in start..end {
        is_gone = before[key] is none or rng.chance(share_removed)
        @plain[key] = if is_gone { none } else { @stamp(key) }
      }

      @map.update_range(start, end, :many(before, @plain))
    }
  }
}

fn CheckedPair.compare_reads(self, start: Int, end: Int) {
  entries =
    @plain[start..end].filter_map(stamp => stamp.map(value => Entry { key: value.key, value }))
  expect @map.last(start, end) == entries.last()
  expect @map.scan(start, end).list() == entries
  for key in start..end { expect @map.get(key) == @plain[key] }
}

test "no call gives an update anything but its key's value at that point" (seed: u64) {
  set_time_limit(120s)
  var rng = random.new(seed)
  limits = narrow_limits(edit rng)
  var pair = CheckedPair { map: DeferredMap.new(limits), plain: List.filled(key_count, none) }

  // This is enough to give a few keys shortcuts.
  if rng.chance(0.2) {
    for n in 0..20_000 { pair.update(n % 5 * 20, false) }
  }

  for _ in 0..100 {
    pair.write_any(edit rng)
    end = rng.below(key_count + 1)
    pair.compare_reads(rng.below(end + 1), end)
    if rng.below(50) == 0 { pair.map.flush() }
  }

  pair.map.flush()
  pair.compare_reads(0, key_count)
}
