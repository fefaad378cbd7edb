// Times `last` beside `get`, in maps of a million keys at the default limits. It fails if either
// gives a wrong answer.

import deferred { DeferredMap, Update }
import random

const key_count = 1_000_000

data Add { amount: Int }

// A count that comes to 0 is removed.
Add is Update {
  Value = Int

  fn apply(self, take count: Int?) -> Int? {
    sum = (count else 0) + @amount
    if sum == 0 { none } else { sum }
  }
}

type Counts<K: Key + Ordered + Copy + Owned> = DeferredMap<K, Add>

data WrongAnswer {}

fn nanoseconds_each(count: Int, work: fn()) -> Int {
  start = Clock.monotonic()
  work()
  (Clock.monotonic() - start).micros() * 1000 / count
}

// Each read is a range's end, and the key that's the last below it. They all start at the first
// key.
fn time_reads<K: Key + Ordered + Copy + Owned>(label: Str, counts: Counts<K>, reads: [(K?, K)]) {
  start = counts.scan().first()?.key
  var right = 0
  last = nanoseconds_each(
    reads.size,
    () => for (end, key) in reads {
      right += Int(counts.last(start, end) is some(entry) and entry.key == key)
    },
  )

  get = nanoseconds_each(
    reads.size,
    () => for (_, key) in reads { right += Int(counts.get(key) is not none) },
  )

  if right != 2 * reads.size { fail WrongAnswer {} }
  Console.print("  {label}: last {last} ns, get {get} ns")
}

// `key_of` has to keep the numbers in order.
fn time_all<K: Key + Ordered + Copy + Owned>(title: Str, key_of: fn(Int) -> K) {
  Console.print(title)
  var counts = Counts<K>.new(), rng = random.new(1)
  random_reads =
    List.filled_by(key_count, _ => rng.below(key_count)).map(n => (some(key_of(n + 1)), key_of(n)))
  open: K? = none

  for n in 0..key_count { counts.put(key_of(n), 1) }
  time_reads("the newest put", counts, List.filled(100_000, (open, key_of(key_count - 1))))

  for _ in 0..key_count {
    counts.update(key_of(rng.below(key_count)), Add { amount: 0 })
  }

  time_reads("random ends, {counts.shape().waiting} waiting", counts, random_reads)

  counts.flush()
  time_reads("random ends, flushed", counts, random_reads)

  for removed in 1..=500 {
    counts.remove(key_of(key_count - removed))
    if removed is 1 | 500 {
      reads = List.filled(1000, (open, key_of(key_count - removed - 1)))
      time_reads("past {removed} removed", counts, reads)
    }
  }

  counts.flush()
  for _ in 0..key_count / 10 {
    counts.update(key_of(rng.below(key_count)), Add { amount: 0 })
  }

  counts.update_range(key_of(1), none, Add { amount: -1 })
  time_reads("past all but one removed", counts, List.filled(3, (open, key_of(0))))
}

fn main() {
  time_all("Whole numbers", n => n)
  time_all("Pairs of user and time", n => (n / 1000, n % 1000))
  time_all("Text", n => "/site/page/{n.zero_pad(7)}")
}
