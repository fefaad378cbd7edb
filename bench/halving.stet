// Times range updates over a million counters at the default limits, beside a scan and an update
// for each key. It fails if the two ways end up with different maps.

import deferred { DeferredMap, Update }
import random { Rng }

const key_count = 1_000_000
const round_count = 10

type Edit = add(Int) | halve

Edit is Update {
  Value = Int

  fn apply(self, take count: Int?) -> Int? {
    match self {
      :add(amount) => (count else 0) + amount
      :halve => if (try count) < 2 { none } else { (try count) / 2 }
    }
  }
}

type Counts<K: Key + Ordered + Copy + Owned> = DeferredMap<K, Edit>

data MapsDiffer {}

// How the counts are spread over the keys.
type Spread = even | popular | in_turn

fn Spread.draw(self, edit rng: Rng, turn: Int) -> Int {
  match self {
    :even => rng.below(key_count)
    :popular => rng.below(key_count >> rng.below(20)) * 48_271 % key_count
    :in_turn => turn
  }
}

fn timed(work: fn()) -> Duration {
  start = Clock.monotonic()
  work()
  Clock.monotonic() - start
}

// Makes ten million counts, and halves every counter after each million.
fn count_and_halve<K: Key + Ordered + Copy + Owned>(
  spread: Spread,
  amount: Int,
  key_of: fn(Int) -> K,
  halve: fn(edit Counts<K>),
) -> (Counts<K>, Duration) {
  var counts = Counts<K>.new(), rng = random.new(1)
  time = timed(() => {
    for _ in 0..round_count {
      for turn in 0..key_count {
        counts.update(key_of(spread.draw(edit rng, turn)), :add(amount))
      }

      halve(edit counts)
    }

    counts.flush()
  })

  (counts, time)
}

fn compare_halving<K: Key + Ordered + Copy + Owned>(
  spread: Spread,
  amount: Int,
  key_of: fn(Int) -> K,
) {
  (by_range, range_time) = count_and_halve(spread, amount, key_of, (edit counts) => {
    counts.update_range(none, none, :halve)
  })

  (by_key, key_time) = count_and_halve(spread, amount, key_of, (edit counts) => {
    for key in take counts.scan().map(entry => entry.key) { counts.update(key, :halve) }
  })

  if by_range.scan().list() != by_key.scan().list() { fail MapsDiffer {} }
  Console.print("  {spread.name}, adding {amount}: {range_time.ms()} ms, or {key_time.ms()} by key")
}

// Repeats an update of every key in a map that has no other writes.
fn repeat_idle<K: Key + Ordered + Copy + Owned>(update: Edit, key_of: fn(Int) -> K) {
  var counts = Counts<K>.new(), rng = random.new(1)
  for n in 0..key_count { counts.update(key_of(n), :add(1 << rng.below(32))) }
  counts.flush()

  times = List.filled_by(96, _ => timed(() => counts.update_range(none, none, update))).sorted()
  Console.print("  repeating {update}: median {times[48].micros()} us, longest {times[95].ms()} ms")
}

// Updates every key, and then writes to just one until those range updates have been overdue.
fn time_overdue<K: Key + Ordered + Copy + Owned>(update: Edit, count: Int, key_of: fn(Int) -> K) {
  var counts = Counts<K>.new(), rng = random.new(1), longest = 0s
  for n in 0..key_count { counts.update(key_of(n), :add(1 << rng.below(count + 1))) }
  counts.flush()
  for _ in 0..count { counts.update_range(none, none, update) }
  for _ in 0..=key_count {
    longest = max(longest, timed(() => counts.update(key_of(0), :add(1))))
  }

  Console.print("  {count} of {update} overdue: longest {longest.ms()} ms")
}

// Counts each minute of 10,000 days, and halves each day's counters once they're ten days old.
fn count_and_fade(halve: fn(edit Counts<Int>, Int, Int)) -> (Counts<Int>, Duration) {
  var counts = Counts<Int>.new()
  time = timed(() => {
    for day in 0..10_000 {
      for key in 1440 * day..1440 * (day + 1) { counts.update(key, :add(1)) }
      if day >= 10 { halve(edit counts, 1440 * (day - 10), 1440 * (day - 9)) }
    }
  })

  (counts, time)
}

fn compare_fading() {
  (by_range, range_time) =
    count_and_fade((edit counts, start, end) => { counts.update_range(start, end, :halve) })

  (by_key, key_time) = count_and_fade((edit counts, start, end) => {
    for key in take counts.scan(start, end).map(entry => entry.key) { counts.update(key, :halve) }
  })

  if by_range.scan().list() != by_key.scan().list() { fail MapsDiffer {} }
  Console.print("Fading old days: {range_time.ms()} ms, or {key_time.ms()} by key")
}

fn time_reads<K: Key + Ordered + Copy + Owned>(waiting: Int, key_of: fn(Int) -> K) {
  var counts = Counts<K>.new(), rng = random.new(1), got = 0, scanned = 0
  for n in 0..key_count { counts.update(key_of(n), :add(1)) }
  counts.flush()
  for _ in 0..waiting { counts.update_range(none, none, :add(1)) }

  keys = List.filled_by(key_count, _ => key_of(rng.below(key_count)))
  gets = timed(() => for key in keys { got += counts.get(key) else 0 })
  scan = timed(() => for entry in counts.scan() { scanned += entry.value })
  if got != key_count * (1 + waiting) or scanned != got { fail MapsDiffer {} }
  Console.print("  with {waiting} waiting: a million gets {gets.ms()} ms, a scan {scan.ms()} ms")
}

fn time_all<K: Key + Ordered + Copy + Owned>(title: Str, key_of: fn(Int) -> K) {
  Console.print(title)

  // Halving removes most of the counters that go up by 1, and few of those that go up by 100.
  for spread in Spread.all {
    for amount in [1, 100] { compare_halving(spread, amount, key_of) }
  }

  for update in [Edit.add(1), Edit.halve] {
    repeat_idle(update, key_of)
    for count in [1, 31] { time_overdue(update, count, key_of) }
  }

  for waiting in [0, 1, 31] { time_reads(waiting, key_of) }
}

fn main() {
  time_all("Whole numbers", n => n)
  time_all("Text", n => "/site/page/{n}")
  compare_fading()
}
