// Times ten million counter updates, and then reads, beside a sorted map that applies each update
// at once. It fails if the two maps end up different.

import deferred { DeferredMap, Update }
import random
import sorted { SortedMap }

const write_count = 10_000_000
const read_count = 1_000_000

data Add { amount: Int }

Add is Update {
  Value = Int

  fn apply(self, take count: Int?) -> Int? { (count else 0) + @amount }
}

data MapsDiffer {}

fn timed(label: Str, count: Int, work: fn()) {
  start = Clock.monotonic()
  work()
  nanoseconds = (Clock.monotonic() - start).micros() * 1000 / count
  Console.print("  {label.pad_end(16)}{"{nanoseconds}".pad_start(6)} ns")
}

fn compare(title: Str, keys: [Int]) {
  Console.print(title)
  var deferred = DeferredMap<Int, Add>.new(), plain = SortedMap<Int, Int>.new()
  timed("update", keys.size, () => for key in keys { deferred.update(key, Add { amount: 1 }) })
  timed("  SortedMap", keys.size, () => for key in keys { plain.get_or_insert(key, 0) += 1 })

  wanted = keys.last_items(read_count)
  var found = List<Int?>(), expected = List<Int?>()
  timed("get", wanted.size, () => for key in wanted { found.push(deferred.get(key)) })
  timed("  SortedMap", wanted.size, () => for key in wanted { expected.push(plain.get(key)) })
  if found != expected { fail MapsDiffer {} }

  var entries = List<(Int, Int)>()
  timed("scan", plain.size, () => entries = deferred.scan().map(entry => (entry.key, entry.value)))
  if entries != plain.iter().map((key, count) => (key, count)) { fail MapsDiffer {} }

  touched = F64(deferred.stats.nodes_touched) / F64(deferred.stats.writes)
  Console.print("  {touched.to_fixed(2)} nodes for each write, at height {deferred.shape().height}")

  // This is the time for each key, including the flush that applies the update.
  timed("update_range", plain.size, () => {
    deferred.update_range(none, none, Add { amount: 1 })
    deferred.flush()
  })

  timed("  SortedMap", plain.size, () => plain.update_all((_, edit count) => count += 1))
  if deferred.scan().map(entry => entry.value) != plain.values() { fail MapsDiffer {} }
}

fn main() {
  var rng = random.new(1)
  for key_count in [1000, 1_000_000, 1_000_000_000] {
    keys = List.filled_by(write_count, _ => rng.below(key_count))
    compare("Random keys below {key_count.with_commas()}", keys)
  }

  compare("Ascending keys", List.filled_by(write_count, n => n))
}
