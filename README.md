# deferred

This package is an ordered map for data that's written far more often than it's read, such as
counters and activity logs. A write waits in a buffer inside the map's tree, and later goes down
toward the leaves in a batch with others. A read combines the stored value with the writes that are
still waiting, so it gives the same answer as if each had been applied at once.

Over a million random keys, an update is about ten times as quick as in lib's `SortedMap`, and a
`get` takes about twice as long. [bench/README.md](bench/README.md) has the detailed timings.

## Using it

Add it to your project with `stet add PATH/TO/THIS/FOLDER trees/deferred`. Then define an update,
and say how it applies to a value that may be missing:

```stet
import trees/deferred { DeferredMap, Update }

data Add { amount: Int }

Add is Update {
  Value = Int

  fn apply(self, take count: Int?) -> Int? { (count else 0) + @amount }
}

fn main() {
  var visits = DeferredMap<Text, Add>.new()
  visits.update("/blog/cats", Add { amount: 5 })
  visits.update("/home", Add { amount: 1 })
  visits.delete_range("/blog", "/c")
  visits.update("/blog/cats", Add { amount: 2 })

  // This prints "/blog/cats 2", "/home 1" and "5 nodes touched".
  for entry in visits.scan() { Console.print("{entry.key} {entry.value}") }
  Console.print("{visits.stats.nodes_touched} nodes touched")
}
```

If `apply` returns none, the key is removed. demo/main.stet is a longer example, which also keeps
logs. A key can be a whole number, text, a tuple or another ordered type, but not a float, since a
NaN has no place in an order.

| Call | What it does |
|-|-|
| `new(limits)` | Makes an empty map. You can leave out the limits. |
| `update(key, update)` | Applies an update to the key's value. |
| `put(key, value)`, `remove(key)` | Sets or removes the key's value. |
| `delete_range(start, end)` | Removes the keys from `start` up to, but not including, `end`. `none` leaves a side open. |
| `update_range(start, end, update)` | Applies an update once to each key that such a range has now. It makes no key. This is the only call whose update has to be `Copy`. |
| `get(key)` | Returns a copy of the value, or none. |
| `scan(start, end)` | Iterates over copies of the entries in a range, in ascending order. You can leave out either side. |
| `last(start, end)` | Returns a copy of the entry with the greatest key in a range, or none. You can leave out either side. |
| `flush()` | Applies every waiting write. |
| `stats` | Counts the nodes that writes and flushes have touched, and the batches, splits and joins. |
| `lookup(key)` | Returns the value with the number of nodes that the read touched. A scan has `nodes_touched` too. |
| `lookup_last(start, end)` | Returns what `last` does as `entry`, with `nodes_touched`. |
| `shape()` | Measures the tree's height and nodes, and what's stored and waiting. |

One write can update every key in a range, such as to let old traffic fade:

```stet
import trees/deferred { DeferredMap, Update }

type Count = add(Int) | halve

Count is Update {
  Value = Int

  fn apply(self, take count: Int?) -> Int? {
    updated = match self {
      :add(amount) => (count else 0) + amount
      :halve => (count else 0) / 2
    }

    if updated == 0 { none } else { updated }
  }
}

fn main() {
  var visits = DeferredMap<Text, Count>.new()
  visits.update("/about", :add(1))
  visits.update("/home", :add(8))
  visits.update_range(none, none, :halve)
  visits.update("/news", :add(6))

  // This prints "/home 4" and "/news 6".
  for entry in visits.scan() { Console.print("{entry.key} {entry.value}") }
}
```

`last` reads the end of a range, such as what one user did last:

```stet
import trees/deferred { DeferredMap, Update }

data Event { action: Text }

Event is Update {
  Value = Text

  fn apply(self, take _earlier: Text?) -> Text? { @action }
}

fn main() {
  var events = DeferredMap<(Int, Int), Event>.new()
  events.update((7, 100), Event { action: "signed up" })
  events.update((7, 250), Event { action: "posted" })
  events.update((8, 0), Event { action: "signed up" })

  // This prints "250 posted" and "100 signed up".
  var end = (8, 0)
  while events.last((7, 0), end) is some(event) {
    Console.print("{event.key.1} {event.value}")
    end = event.key
  }
}
```

## Choosing limits

Limits change what calls cost, and never the entries that they give. Start with the defaults, which
make a wide tree with large batches. To change one, import `Limits` and pass it to `new`, as in
`DeferredMap<Text, Add>.new(Limits { buffer: 256 })`.

| Limit | Default | What it means |
|-|-:|-|
| `buffer` | 2,097,152 | This many writes may wait in one node. With 0, each write goes straight to its leaf. |
| `fanout` | 4,096 | A node may have this many children, and it has to be at least 3. Beyond 32, a node takes no more than one child for each 256 of `buffer`. |
| `leaf` | 2,048 | A leaf may hold this many entries, and it has to be at least 1. A leaf of over 16,384 is split, even if this is larger. |

A smaller buffer holds less memory in waiting writes, but makes each write touch more nodes.

- If `buffer` is over 512, keep `leaf` at 128 or more.
- If `buffer` is 512 or less, keep it at most `min(fanout, 32) * leaf / 16`, which is about the
  fewest entries that a branch below the root can have under it.

Other limits are accepted, but then a buffer can hold a removal for each entry without ever filling.
The removed keys pile up, and reads have to step over them until the next flush.

**A very wide tree is slow.** With a buffer of a billion, a fanout of a million and a leaf of 128,
adding ten million random keys takes over five times as long as with only the leaf changed.

## When a waiting write goes down

A node's buffer has one batch for each of its children, and a write only moves with its whole batch.
If the child is a leaf, it applies the writes. Otherwise they wait in the child's own buffer. A
batch goes down in these cases:

1. **Its buffer is over the limit.** The largest batches go, until the buffer is within it.
2. **It's large, and `buffer` is over 512.** It then goes at a quarter of `leaf`, kept between 32
   and 512 writes.
3. **It has 32 range deletions and range updates in all.**
4. **Its range deletions reach half of the entries stored under its child,** together with the
   deletions that wait further down. Range updates neither count toward that nor hold it back. So
   fewer than half of the stored entries are ever ones that you've deleted by range, and their
   memory comes back without a flush. A child between a deletion's two ends is dropped at once.
5. **A range update in or below it is overdue.** One waits through at most as many later writes as
   the map's size when it was made. That size is the entries that were stored, plus the writes that
   were waiting at the root. The next write, of any kind and to any key, first sends it to its
   leaves, with any range updates made since.
6. **The tree shrinks.** A batch goes before its child is joined to a neighbor or becomes the root.
7. **You call `flush`,** which sends every write to its leaf.

A read never sends a batch down.

## What to watch for

**`apply` can't fail, and it runs late.** So a panic in it, such as an overflow, may come from any
later call that applies the update, even a write to another key after its own key was removed. To
avoid that, check an update before you make it, or have `apply` record the failure in the value. For
example, a counter's value could be `count(Int) | overflowed`, set by way of `checked_add`.

**Waiting writes hold memory.** A buffer's limit counts writes and not bytes, so replaced and
removed values may keep their memory, though they don't slow a read. 500 puts of 1 MB at one key
hold 500 MB until their batch goes down. To hold less, `flush` or use a smaller buffer.

**A large range update is costly,** since each child that it reaches gets a copy. One that holds a
set of 100,000 numbers takes 2.4 GB over a million keys.

**Range updates can make a later write pause.** The 32nd update of a whole idle map applies them all
to every key, and so does the write that finds them overdue. The longest pause measured is 380 ms
for a million keys, and 6 seconds for 50 million. If that's too long, `flush` after each range
update.

**Removed keys slow `last` and scans until the writes go down.** `last` usually touches at most
twice as many nodes as the tree has levels. But if waiting writes have removed the stored keys at
the end of its range, it has to go back past them, through as many leaves as that takes. Both kinds
of read skip the nodes that a waiting range deletion covers, but can only tell that an update
removes a key by applying it. A `flush` brings the cost back down.

**Some keys and calls are quicker than others.** Whole numbers are much quicker keys than text, and
`update` is quicker than `put` and `remove`. Updates to the busiest keys skip the comparisons by way
of a hash table, while the tree has two levels, which by default is up to about four million keys.
A `delete_range` costs a `get` or a few, to count what it reaches, and as much again at each level
that it's sent to.

## What's proved

These are claims on the public calls. They hold at any limits, for each call that returns:

- `get` and `lookup` return what they would if every write had been applied at once, in order. No
  update, put or removal changes another key.
- A range deletion removes exactly the keys that are in its range at that moment, and later writes
  start from a missing value.
- A range update changes each key that its range has at that moment, exactly once. It makes no key,
  and changes no other key and no later write.
- Flushing never changes an answer, whether you ask for it or a buffer fills. After `flush`, no
  write is waiting.
- A scan gives exactly the entries in its range, once each and in order, with the values that `get`
  gives.
- `last` and `lookup_last` give the greatest key that their range has, with the value that `get`
  gives. They never give a key outside the range, and give none only if it has no keys. They can't
  change the map, since they only borrow it to read.
- `lookup_last` counts at most twice as many nodes as the tree has levels, unless it has to pass a
  stored key in its range that a waiting write removes. After a `flush`, there's no such key.
- A map keeps the limits that it was made with, and no buffer is over its limit when a call returns.
- The tree stays balanced. A `lookup` touches two nodes, or else at most 1 + log2(n), where n counts
  the stored entries, including any that a waiting write will remove.

These are proved inside the tree:

- All leaves are at one depth. No node is left large enough to split. None below the root is left
  small enough to join to a neighbor, except for a tree's only leaf. What those two sizes are is
  only tested.
- Apart from `flush` and the joining of two nodes, a buffer only sends its largest batch, one with a
  range deletion in it, or one with at least 32 range updates. One whose limit is over 512 also
  sends those that it has marked as full. The only other batches to go are those with a range update
  in or below them, when range updates are overdue.
- A range update reaches its leaves in time. It starts a countdown from one more than the map's
  size, unless a shorter one is running. Each later write takes at least one off, and at 0, no range
  update is waiting.
- When a call returns, each batch has fewer than 32 range deletions and range updates in all.
- Adding a range update to a buffer changes no node below it, and takes at most one place in each
  child's batch. If that fills a batch or the buffer, the same call then sends writes down.
- A busy key's shortcut through the hash table only ever leads to that key, and never takes an
  update past an older write to it.
- A leaf never holds more than the 65,535 entries that it can number, even just before a split. This
  rests on a tree having at most 64 levels above its leaves, which is checked at run time. One more
  would take 2^65 entries.

Your own proofs can rely on the public claims, which speak of `map.value(key)`. proved.stet does,
to show that any list of calls matches a map with no buffers, and that a whole scan is complete, as
is stepping back with `last`.

### Where the proofs stop

- They're about calls that return. They don't show that a call ends, or that it doesn't panic.
  Indexes and counters are checked at run time.
- They cover a call's answer, and not the values that it gives `apply` on the way.
- If `apply` would panic on a key's value, they say nothing about what that update or range update
  leaves at the key.
- They're for the prover's sample key and update types, and again for the calls that the demo and
  the benchmarks make with their own. A program that relies on a claim proves the tree again for
  its own types, which takes a minute or so and may need `--thorough`. slow/caller.sh tries that
  with two more kinds of key, and an update that can't be copied, in one program that makes a range
  update and one that makes none. A program that relies on no claim has nothing to prove.
- For some keys, such as `u8`, `List<Int>` and `List<Text>`, the prover doesn't find all of those
  proofs. You can use such keys, but your own claims then can't rely on the map's.

## What's only tested

Tests check these, and no proof does:

- Calls return, and a scan comes to an end.
- Writes do wait until there's a reason to send them, and the right batches are marked as full.
- Nodes split at the sizes under "Choosing limits", and join below about a quarter of those. The
  proofs take both sizes from the code.
- Deletions go down once they reach half of a child's entries, and smaller ones wait. Range updates
  don't change when that is. A map whose keys have all been deleted by range stores nothing.
- Busy keys are freed too, and a map holds little more memory than `shape` accounts for.
- A map that fades old keys by range updates stays small.
- Deleted keys don't pile up in front of a scan. No proof limits the nodes that a scan touches.
- `apply` is only ever given the value that its key would have had if each write had been applied at
  once, in order. A range update's `apply` is never given a missing value.
- `last` skips the nodes under a waiting deletion, and counts each node that it visits once.
- No read copies a value that a put, a removal or a range deletion has done away with.
- Busy keys get shortcuts. The proofs would hold if none did.
- The counts in `stats` are right, and so are `shape`'s counts of nodes and waiting writes. Its
  height and number of stored entries are proved.

The tests also compare the map with plain models that apply each write at once, and test/site.sh
checks the answers of bench/site.stet. Nothing checks the times. test/memory.sh checks the peak
memory of 100 emptied maps. test/readme.sh runs the examples above, and checks what they print.
