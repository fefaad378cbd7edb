# deferred

An ordered map for heavy writing, such as counters and activity logs. Updates and range deletions
wait in buffers inside its tree, and a full buffer sends its largest batch down to one child. Reads
combine the stored value with the writes still waiting above it, so you never see the delay.

Add it to your project with `stet add PATH/TO/THIS/FOLDER trees/deferred`. Then define an update,
and say how it applies to a value that may be missing:

```stet
import trees/deferred { DeferredMap, Update }

data Add { amount: Int }

Add is Update {
  Value = Int

  fn apply(self, take count: Int?) -> Int? { (count else 0) + @amount }
}

fn main() {
  var visits = DeferredMap<Text, Add>.new()
  visits.update("/blog/cats", Add { amount: 5 })
  visits.update("/home", Add { amount: 1 })
  visits.delete_range("/blog", "/c")
  visits.update("/blog/cats", Add { amount: 2 })

  // This prints "/blog/cats 2", "/home 1" and "4 nodes touched".
  for entry in visits.scan() { Console.print("{entry.key} {entry.value}") }
  Console.print("{visits.stats.nodes_touched} nodes touched")
}
```

If `apply` returns none, the key is removed. It runs late, so a panic in it, such as an overflow,
comes from a later write, read or flush. demo/main.stet also keeps logs.

| Call | What it does |
|-|-|
| `new(limits)` | Makes an empty map. The default is `Limits { buffer: 512, fanout: 32, leaf: 256 }`, which src/limits.stet explains. |
| `update(key, update)` | Applies an update to the key's value. |
| `put(key, value)`, `remove(key)` | Sets or removes the key's value. |
| `delete_range(start, end)` | Removes the keys from `start` up to, but not including, `end`. `none` leaves a side open. |
| `get(key)` | Returns a copy of the value, or none. |
| `scan(start, end)` | Iterates over copies of the entries in a range, in ascending order. You can leave out either side. |
| `flush()` | Applies every waiting write. |
| `stats` | Counts the nodes that writes and flushes have touched, and the batches, splits and joins. |
| `lookup(key)` | Returns the value with the number of nodes that the read touched. A scan has `nodes_touched` too. |
| `shape()` | Measures the tree's height and nodes, and what's stored and waiting. |

## What it costs

bench/main.stet makes ten million updates to counters, here and in lib's `SortedMap`. Build it with
`stet build bench/main.stet -o tmp/bench`. These are nanoseconds for each call, on one machine:

| Keys | `update` | `SortedMap` | `get` | `SortedMap` |
|-|-:|-:|-:|-:|
| Random, below 1,000 | 40 | 45 | 100 | 50 |
| Random, below a million | 170 | 420 | 990 | 640 |
| Random, below a billion | 280 | 1,490 | 1,290 | 1,090 |
| Ascending | 110 | 120 | 200 | 90 |

Deleted entries keep their memory while the deletion waits, unless it covers a whole subtree of the
node that it has reached. To expire old keys, write `delete_range(none, cutoff)`, which frees most
of them at once. If you delete one slice at a time instead, call `flush()` now and then.

## What's proved

- `get` and `lookup` return what they would if every update, put and removal had been applied at
  once, in order. None of those writes changes another key.
- A range deletion removes exactly the keys that are in its range at that moment, and later writes
  start from a missing value.
- Flushing never changes an answer, whether you ask for it or a buffer fills.
- A scan gives exactly the entries in its range, once each and in order, with the values that `get`
  gives.
- No buffer is over its limit when a call returns.

These hold for all limits. They're proved for the prover's sample key and update types, and again
for the calls that the demo and the benchmark make with their own. They're about calls that return.

## What's only tested

- That calls do return. Indexes, counters and the tree's assumptions about its own shape are checked
  at run time.
- That the tree stays balanced, and that a full buffer picks its largest batch.
- That `flush` leaves every buffer empty, and when memory is freed.
- The statistics.

The tests also compare the map with a plain model that applies each write at once.
