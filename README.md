# deferred

An ordered map for heavy writing, such as counters and activity logs. Updates, range updates and
range deletions wait in buffers inside its tree, and a full buffer sends its largest batch down to
one child. Reads combine the stored value with the writes still waiting above it, so you never see
the delay.

Add it to your project with `stet add PATH/TO/THIS/FOLDER trees/deferred`. Then define an update,
and say how it applies to a value that may be missing:

```stet
import trees/deferred { DeferredMap, Update }

data Add { amount: Int }

Add is Update {
  Value = Int

  fn apply(self, take count: Int?) -> Int? { (count else 0) + @amount }
}

fn main() {
  var visits = DeferredMap<Text, Add>.new()
  visits.update("/blog/cats", Add { amount: 5 })
  visits.update("/home", Add { amount: 1 })
  visits.delete_range("/blog", "/c")
  visits.update("/blog/cats", Add { amount: 2 })

  // This prints "/blog/cats 2", "/home 1" and "5 nodes touched".
  for entry in visits.scan() { Console.print("{entry.key} {entry.value}") }
  Console.print("{visits.stats.nodes_touched} nodes touched")
}
```

If `apply` returns none, the key is removed. demo/main.stet also keeps logs.

One write can update every key in a range, such as to let old traffic fade:

```stet
import trees/deferred { DeferredMap, Update }

type Count = add(Int) | halve

Count is Update {
  Value = Int

  fn apply(self, take count: Int?) -> Int? {
    updated = match self {
      :add(amount) => (count else 0) + amount
      :halve => (count else 0) / 2
    }

    if updated == 0 { none } else { updated }
  }
}

fn main() {
  var visits = DeferredMap<Text, Count>.new()
  visits.update("/about", :add(1))
  visits.update("/home", :add(8))
  visits.update_range(none, none, :halve)
  visits.update("/news", :add(6))

  // This prints "/home 4" and "/news 6".
  for entry in visits.scan() { Console.print("{entry.key} {entry.value}") }
}
```

`last` reads the end of a range, such as what one user did last:

```stet
import trees/deferred { DeferredMap, Update }

data Event { action: Text }

Event is Update {
  Value = Text

  fn apply(self, take _earlier: Text?) -> Text? { @action }
}

fn main() {
  var events = DeferredMap<(Int, Int), Event>.new()
  events.update((7, 100), Event { action: "signed up" })
  events.update((7, 250), Event { action: "posted" })
  events.update((8, 0), Event { action: "signed up" })

  // This prints "250 posted" and "100 signed up".
  var end = (8, 0)
  while events.last((7, 0), end) is some(event) {
    Console.print("{event.key.1} {event.value}")
    end = event.key
  }
}
```

`apply` can't fail, and it runs late. So a panic in it, such as an overflow, may come from any later
call that applies the update, even a write to another key after its own key was removed. To avoid
that, check an update before you make it, or have `apply` record the failure in the value. For
example, a counter's value could be `count(Int) | overflowed`, set by way of `checked_add`.

| Call | What it does |
|-|-|
| `new(limits)` | Makes an empty map. The default is `Limits { buffer: 1 << 21, fanout: 4096, leaf: 2048 }`, which src/limits.stet explains. |
| `update(key, update)` | Applies an update to the key's value. |
| `put(key, value)`, `remove(key)` | Sets or removes the key's value. |
| `delete_range(start, end)` | Removes the keys from `start` up to, but not including, `end`. `none` leaves a side open. |
| `update_range(start, end, update)` | Applies an update once to each key that such a range has now. It makes no key. This is the only call whose update has to be `Copy`. |
| `get(key)` | Returns a copy of the value, or none. |
| `scan(start, end)` | Iterates over copies of the entries in a range, in ascending order. You can leave out either side. |
| `last(start, end)` | Returns a copy of the entry with the greatest key in a range, or none. You can leave out either side. |
| `flush()` | Applies every waiting write. |
| `stats` | Counts the nodes that writes and flushes have touched, and the batches, splits and joins. |
| `lookup(key)` | Returns the value with the number of nodes that the read touched. A scan has `nodes_touched` too. |
| `lookup_last(start, end)` | Returns what `last` does as `entry`, with `nodes_touched`. |
| `shape()` | Measures the tree's height and nodes, and what's stored and waiting. |

## What it costs

bench/main.stet makes ten million updates to counters, here and in lib's `SortedMap`. Build it with
`stet build bench/main.stet -o tmp/bench`. These are nanoseconds for each call, on one machine:

| Keys | `update` | `SortedMap` | `get` | `SortedMap` |
|-|-:|-:|-:|-:|
| Random, below 1,000 | 15 | 30 | 85 | 35 |
| Random, below a million | 35 | 440 | 740 | 380 |
| Random, below a billion | 60 | 1,280 | 1,700 | 960 |
| Ascending | 40 | 70 | 120 | 45 |

bench/site.stet has a busy site's five maps. Each takes ten million writes, with a `get` for every
hundred, a short scan for every thousand and a full scan at the end. The times include making keys.

| Map | Seconds | Peak memory |
|-|-:|-:|
| Counters for a million pages, under text keys | 2.6 | 61 MB |
| Counters for five million ids | 0.8 | 103 MB |
| Logs for 200,000 users | 0.9 | 126 MB |
| Counters by minute and metric, kept for an hour | 0.6 | 17 MB |
| Quotas for a million users, all topped up ten times | 0.8 | 22 MB |

Whole numbers are much quicker keys than text. Updates to the busiest keys skip the comparisons by
way of a hash table, while the tree has two levels, which by default is up to about four million
keys. `update` is also quicker than `put` and `remove`.

Range deletions give memory back without a flush, at any limits. A subtree that one covers is
dropped whole. At its ends, a deletion waits until it and the others there reach half of the entries
under a child, or until its batch has 32 deletions and range updates in all. So fewer than half of
the stored entries are ever ones that you've deleted by range. To count what it reaches, each
`delete_range` searches down to the leaves at its ends, which costs a `get` or a few, and does so
again at each level that it's sent to. Single removals aren't hurried, and may pile up at limits
that src/limits.stet advises against.

The hash table's copies of busy keys are freed too. It never keeps more keys that have left the tree
than keys that are still stored.

A read starts from its key's newest put, removal or range deletion, so it takes no longer for the
size of a value that one of those has done away with. But replaced and removed values may keep their
memory while the writes wait, since a buffer's limit counts writes and not bytes. 500 puts of 1 MB
at one key hold 500 MB until their batch goes down. To hold less, `flush` or use a smaller buffer.

### Range updates

`update_range` leaves a copy of the update above each of the root's children that it reaches. Each
copy goes down when its batch does, so on a busy map the work is spread over later writes. A key
that it removes stays stored until then, but not forever:

**A range update waits through at most as many later writes as the map's size when it was made.**
That size is the entries that were stored, plus the writes that were waiting at the root. The next
write, of any kind and to any key, first sends it to its leaves, with any range updates made since.
Only the batches that have a range update in or below them go.

bench/halving.stet times it over a million keys, at the default limits. Here it makes ten million
counts of 1, and halves every counter after each million. The times are in seconds, and those in
brackets are for the same job done by a scan and an update for each key.

| The counts go to | Whole numbers | Text keys |
|-|-:|-:|
| Random keys | 0.5 (1.2) | 3.4 (7.4) |
| Mostly a few popular keys | 0.5 (0.7) | 2.0 (3.3) |
| Each key in turn | 0.4 (1.7) | 1.3 (5.0) |

Here it repeats an update of the whole map, with no other writes:

| | Whole numbers | Text keys |
|-|-:|-:|
| A call that only waits | 25 µs | 55 µs |
| The longest call, if each adds 1 | 55 ms | 65 ms |
| The longest call, if each halves and removes about 30,000 keys | 130 ms | 370 ms |
| A `get`, with none waiting and with 31 | 0.2 and 0.6 µs | 1.6 and 2.8 µs |
| Summing a whole scan, with none waiting and with 31 | 2 and 26 ms | 5 and 30 ms |

The longest call is every 32nd. It fills all of the batches at once, and so applies 32 updates to
every key. That grows with the map, to about 3 seconds for 50 million whole numbers. If an idle map
can't pause for that long, `flush` after each range update, which takes about 5 ms to add 1 to a
million counters.

The write that finds range updates overdue pauses to apply them. Here they cover the whole map, and
the later writes all go to one key:

| The longest write | Whole numbers | Text keys |
|-|-:|-:|
| With one overdue, which adds 1 | 4 ms | 6 ms |
| With one overdue, which removes half of the keys | 14 ms | 35 ms |
| With 31 overdue, which each remove about 30,000 | 120 ms | 380 ms |

So the longest pause measured for a million keys is 380 ms. It too grows with the map. For 50
million whole numbers, those three take 0.2, 0.7 and 6 seconds.

The benchmark also counts each minute of 10,000 days, and halves each day once it's ten days old.
That takes 0.6 seconds by range updates, and 2.0 by a scan and an update for each key.

### The last entry of a range

bench/last.stet times `last` in maps of a million keys, at the default limits. The times are in
microseconds, and those in brackets are for a `get` of the same key.

| | Whole numbers | Pairs of user and time | Text keys |
|-|-:|-:|-:|
| The newest key of a log | 0.2 (0.1) | 0.2 (0.1) | 0.5 (0.2) |
| Below a random key, after a flush | 0.4 (0.3) | 0.6 (0.4) | 1.8 (1.4) |
| Below a random key, with 180,000 updates waiting | 1.2 (0.6) | 2.1 (1.3) | 7.2 (3.6) |
| Past 500 waiting removals | 13 | 14 | 40 |
| Past a million keys that a waiting range update removes | 12,000 | 16,000 | 39,000 |

It touches at most twice as many nodes as the tree has levels, with one exception. If waiting writes
have removed the stored keys at the end of the range, it has to go back past them, through as many
leaves as that takes. It skips the nodes that waiting range deletions cover, but it can only tell
that an update removes a key by applying it. A `flush` brings the cost back down.

## What's proved

These are claims on the public calls. They hold at any limits, for each call that returns:

- `get` and `lookup` return what they would if every write had been applied at once, in order. No
  update, put or removal changes another key.
- A range deletion removes exactly the keys that are in its range at that moment, and later writes
  start from a missing value.
- A range update changes each key that its range has at that moment, exactly once. It makes no key,
  and changes no other key and no later write.
- Flushing never changes an answer, whether you ask for it or a buffer fills. After `flush`, no
  write is waiting.
- A scan gives exactly the entries in its range, once each and in order, with the values that `get`
  gives.
- `last` and `lookup_last` give the greatest key that their range has, with the value that `get`
  gives. They never give a key outside the range, and give none only if it has no keys. They can't
  change the map, since they only borrow it to read.
- `lookup_last` counts at most twice as many nodes as the tree has levels, unless it has to pass a
  stored key in its range that a waiting write removes. After a `flush`, there's no such key.
- A map keeps the limits that it was made with, and no buffer is over its limit when a call returns.
- The tree stays balanced. A `lookup` touches two nodes, or else at most 1 + log2(n), where n counts
  the stored entries, including any that a waiting write will remove.

These are proved inside the tree:

- All leaves are at one depth. No node is left large enough to split. None below the root is left
  small enough to join to a neighbor, except for a tree's only leaf. What those two sizes are is
  only tested.
- Apart from `flush` and the joining of two nodes, a buffer only sends its largest batch, one with a
  range deletion in it, or one with at least 32 range updates. One whose limit is over 512 also
  sends those that it has marked as full. The only other batches to go are those with a range update
  in or below them, when range updates are overdue.
- A range update reaches its leaves in time. It starts a countdown from one more than the map's
  size, unless a shorter one is running. Each later write takes at least one off, and at 0, no range
  update is waiting.
- When a call returns, each batch has fewer than 32 range deletions and range updates in all.
- Adding a range update to a buffer changes no node below it, and takes at most one place in each
  child's batch. If that fills a batch or the buffer, the same call then sends writes down.
- A busy key's shortcut through the hash table only ever leads to that key, and never takes an
  update past an older write to it.
- A leaf never holds more than the 65,535 entries that it can number, even just before a split. This
  rests on a tree having at most 64 levels above its leaves, which is checked at run time. One more
  would take 2^65 entries.

Your own proofs can rely on the public claims, which speak of `map.value(key)`. proved.stet does,
to show that any list of calls matches a map with no buffers, and that a whole scan is complete, as
is stepping back with `last`.

### Where the proofs stop

- They're about calls that return. They don't show that a call ends, or that it doesn't panic.
  Indexes and counters are checked at run time.
- They cover a call's answer, and not the values that it gives `apply` on the way.
- If `apply` would panic on a key's value, they say nothing about what that update or range update
  leaves at the key.
- They're for the prover's sample key and update types, and again for the calls that the demo and
  the benchmarks make with their own. A program that relies on a claim proves the tree again for
  its own types, which takes a minute or so and may need `--thorough`. slow/caller.sh tries that
  with two more kinds of key, and an update that can't be copied, in one program that makes a range
  update and one that makes none. A program that relies on no claim has nothing to prove.

## What's only tested

- That calls return, and that a scan comes to an end.
- That writes do wait until a buffer is full, and which batches are marked as full.
- That nodes split at the sizes in src/limits.stet, and join below about a quarter of those. The
  proofs take both sizes from the code.
- When memory is freed: that deletions go down once they reach half of a child's entries, that
  smaller ones wait, and that a map whose keys have all been deleted by range stores nothing. Also
  that busy keys are freed, and that a map holds little more than `shape` accounts for.
- That `apply` is only ever given the value that its key would have had if each write had been
  applied at once, in order.
- That a range update's `apply` is never called with a missing value, and that range updates don't
  change when deletions reach their half.
- That deleted keys don't pile up in front of a scan. No proof limits the nodes that a scan touches.
  Keys that a range update removes slow a scan, as they do `last`, for as long as it waits.
- That a map which fades old keys by range updates stays small.
- That `last` skips the nodes under a waiting deletion, and counts each node that it visits once.
- That no read copies a value that a put, a removal or a range deletion has done away with.
- That busy keys get shortcuts. The proofs would hold if none did.
- The counts in `stats`, and `shape`'s counts of nodes and waiting writes. Its height and number of
  stored entries are proved.

The tests also compare the map with plain models that apply each write at once, and test/site.sh
checks the answers of bench/site.stet. Nothing checks the times. test/memory.sh checks the peak
memory of 100 emptied maps. test/readme.sh runs the examples above, and checks what they print.
