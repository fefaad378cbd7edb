# deferred

An ordered map for heavy writing, such as counters and activity logs. Updates and range deletions
wait in buffers inside its tree, and a full buffer sends its largest batch down to one child. Reads
combine the stored value with the writes still waiting above it, so you never see the delay.

Add it to your project with `stet add PATH/TO/THIS/FOLDER trees/deferred`. Then define an update,
and say how it applies to a value that may be missing:

```stet
import trees/deferred { DeferredMap, Update }

data Add { amount: Int }

Add is Update {
  Value = Int

  fn apply(self, take count: Int?) -> Int? { (count else 0) + @amount }
}

fn main() {
  var visits = DeferredMap<Text, Add>.new()
  visits.update("/blog/cats", Add { amount: 5 })
  visits.update("/home", Add { amount: 1 })
  visits.delete_range("/blog", "/c")
  visits.update("/blog/cats", Add { amount: 2 })

  // This prints "/blog/cats 2", "/home 1" and "4 nodes touched".
  for entry in visits.scan() { Console.print("{entry.key} {entry.value}") }
  Console.print("{visits.stats.nodes_touched} nodes touched")
}
```

If `apply` returns none, the key is removed. It runs late, so a panic in it, such as an overflow,
comes from a later write, read or flush. demo/main.stet also keeps logs.

| Call | What it does |
|-|-|
| `new(limits)` | Makes an empty map. The default is `Limits { buffer: 1 << 21, fanout: 4096, leaf: 2048 }`, which src/limits.stet explains. |
| `update(key, update)` | Applies an update to the key's value. |
| `put(key, value)`, `remove(key)` | Sets or removes the key's value. |
| `delete_range(start, end)` | Removes the keys from `start` up to, but not including, `end`. `none` leaves a side open. |
| `get(key)` | Returns a copy of the value, or none. |
| `scan(start, end)` | Iterates over copies of the entries in a range, in ascending order. You can leave out either side. |
| `flush()` | Applies every waiting write. |
| `stats` | Counts the nodes that writes and flushes have touched, and the batches, splits and joins. |
| `lookup(key)` | Returns the value with the number of nodes that the read touched. A scan has `nodes_touched` too. |
| `shape()` | Measures the tree's height and nodes, and what's stored and waiting. |

## What it costs

bench/main.stet makes ten million updates to counters, here and in lib's `SortedMap`. Build it with
`stet build bench/main.stet -o tmp/bench`. These are nanoseconds for each call, on one machine:

| Keys | `update` | `SortedMap` | `get` | `SortedMap` |
|-|-:|-:|-:|-:|
| Random, below 1,000 | 30 | 50 | 110 | 50 |
| Random, below a million | 55 | 630 | 1,100 | 650 |
| Random, below a billion | 95 | 1,600 | 1,730 | 960 |
| Ascending | 75 | 130 | 210 | 80 |

bench/site.stet has a busy site's four maps. Each takes ten million writes, with a `get` for every
hundred, a short scan for every thousand and a full scan at the end. The times include making keys.

| Map | Seconds | Peak memory |
|-|-:|-:|
| Counters for a million pages, under text keys | 4.6 | 61 MB |
| Counters for five million ids | 1.2 | 103 MB |
| Logs for 200,000 users | 1.6 | 126 MB |
| Counters by minute and metric, kept for an hour | 1.0 | 17 MB |

Whole numbers are much quicker keys than text. Updates to the busiest keys skip the comparisons by
way of a hash table, while the tree has two levels, which by default is up to about four million
keys. `update` is also quicker than `put` and `remove`.

Deleted entries keep their memory while the deletion waits, unless it covers a whole subtree of the
node that it has reached. At the default limits, deleting old keys one slice after another soon
frees them. With a `buffer` of 512 or less, write `delete_range(none, cutoff)` instead, or call
`flush()` now and then.

## What's proved

Little, since the tree was rewritten for speed and its proofs haven't been redone.

- Given a value and one list of waiting writes, the code that `get` uses applies just those for its
  key, in order. Finding the value and the lists, and going through those in order, is only tested.
- A batch's count of its writes is right, and a leaf has as many values as keys.

These are proved for the prover's sample key and update types, and again for the calls that the demo
and the benchmarks make with their own. They're about calls that return.

## What's only tested

These are stated as claims, which the tests check as they run:

- `get` and `lookup` return what they would if every update, put and removal had been applied at
  once, in order. None of those writes changes another key.
- A range deletion removes exactly the keys that are in its range at that moment, and later writes
  start from a missing value.
- Flushing never changes an answer, whether you ask for it or a buffer fills.
- A scan gives exactly the entries in its range, once each and in order, with the values that `get`
  gives.
- No buffer is over its limit when a call returns.

Your own proofs can't rely on them. These have ordinary tests:

- That calls do return. Indexes, counters and the tree's assumptions about its own shape are checked
  at run time.
- That the tree stays balanced, and that a full buffer picks its largest batch.
- That `flush` leaves every buffer empty, and when memory is freed.
- The statistics.

The tests also compare the map with plain models that apply each write at once, and test/site.sh
checks the answers of bench/site.stet.
