# Reviews

## 2027-01-07, at 471d6d5

### Bug: `last` panics on a valid update whose key was then deleted by range

The update spends from a quota:

```stet
import trees/deferred { DeferredMap, Update }

data Spend { amount: u64 }

Spend is Update {
  Value = u64

  fn apply(self, take left: u64?) -> u64? { (left else 0) - @amount }
}

fn main() {
  var quotas = DeferredMap<Int, Spend>.new()
  for key in 1..=3 { quotas.put(key, 10) }
  quotas.flush()
  quotas.update(3, Spend { amount: 1 })
  quotas.delete_range(3, 4)
  if quotas.last() is some(entry) { Console.print("{entry.key} {entry.value}") }
}
```

- **The right answer** is `2 10`. By SPEC.md, every read equals applying the updates at once, in
  order. Key 3 goes from 10 to 9 and is then deleted, so nothing overflows.
- **What it did:** it stopped with `Overflow` in `Spend.apply`, and exit code 101. `last` gave
  `apply` a missing value, though key 3 held 10 when the update was made.
- `lookup_last(3, 4)` panics too. So does `last` with a buffer of 16, or after key 3 is put again.
  `get` and `scan` are right on the same map. `last` is right after a flush, with a buffer of 0, or
  with `remove(3)` in place of the deletion.
- This isn't the late panic that README.md warns of. The update is valid, so checking it first, as
  README.md advises, doesn't help.

### For the owner to decide

These give right answers, or do what the docs say, but could hurt a user.

1. **Reads stay slow behind a range update that removes many keys.** Add 1 to each of a million
   keys, flush, and halve them all, which removes them. Each `last` then takes 8 ms and touches 931
   nodes, where the ticket allows 4. That's the open question in NOTES.md. It holds for scans too,
   which the docs don't say: asking for the first entry takes 7 ms and touches 1,864 nodes. Reading
   never clears it, so a thousand of each took 15 seconds.
2. **A read pays for a large value that has been removed.** Keep a log of one line at key 1 and of
   a million lines at key 2, flush, and `remove(2)`. Each `last()` takes 20 ms to give the one line,
   and each `get(2)` takes 20 ms to give none.
3. **A bad update panics in someone else's call.** Put the greatest Int at key 0, add 1, and remove
   key 0. All three return, and the 509th later `put` to other keys ends the program.
4. **Limits that src/limits.stet advises against are accepted silently.** With `Limits { leaf: 16 }`,
   add 30,000 keys, flush, and remove each. All stay stored, and `last` on the empty map touches
   1,876 nodes.

### What else I tried, and found right

All of it was from separate programs that import the package.

- 6,000 random runs of 12,000 calls, and 100 of 400,000, against a plain list, with limits from the
  least to 2^56. Answers and the count of writes matched. Fewer than half of the stored entries were
  ever ones deleted by range, and deleting every key by range left nothing stored.
- As many again without `last`, with single-key updates that check the value that they're given.
  None was given a wrong one. No range update was given a missing value in either set of runs.
- On 1 and 20 million keys: taking entries from either end as a queue, and a million narrow range
  updates. Also ten million descending puts, and deleting 20 million keys in shuffled slices. None
  averaged over about 10 µs a step.
- A window of 100,000 keys, moved over 100 million by range deletions, stayed under 14 MB.
- The least and greatest Int as keys and range ends, and text keys that are empty, hold a NUL or
  aren't ASCII.
- slow/caller.sh passes.

## 2027-01-07, at 20a9896

The code is the same as in the review above, so its bug is still open. This one looked at memory,
at other types of key, value and update, and at other ways to hold a map.

### Bug: busy keys that are deleted by range keep their memory until a flush

Each of 100 sites counts visits to 20,000 pages, three in a row to each, and then deletes them all:

```stet
import trees/deferred { DeferredMap, Update }

data Add { amount: Int }

Add is Update {
  Value = Int

  fn apply(self, take count: Int?) -> Int? { (count else 0) + @amount }
}

fn main() {
  var sites = List<DeferredMap<Text, Add>>()
  for _ in 0..100 {
    var visits = DeferredMap<Text, Add>.new()
    for visit in 0..180_000 {
      page = visit / 3 % 20_000
      visits.update(page.zero_pad(200), Add { amount: 1 })
    }

    visits.delete_range(none, none)
    sites.push(visits)
  }

  Console.print("{sites[0].shape()}")
}
```

- **The right answer** is a peak of about one full map, or 14 MB. By rules 7 and 8 of NOTES.md, keys
  deleted by range "give their memory back without a flush", and such a map "stores nothing". The
  owner made the first a must, in the ticket at deb81f0.
- **What it did:** it peaked at 607 MB, though `shape()` says that nothing is stored or waiting. It
  takes 14 MB with a `flush` after the deletion, and 1,147 MB with no deletion. So each emptied map
  keeps over half of its memory.
- Deleting in 40 slices, or deleting everything 1,000 more times, frees no more. Keys such as
  "/site/page/123" take 186 MB (5 with the flush), and whole numbers take 79 MB (3).
- It depends on how many keys were busy. Random visits that favor a few pages take 29 MB (4 with the
  flush), and one visit to each page in turn takes 8 MB either way. I saw no wrong read.

### For the owner to decide

These give right answers, and the docs allow them, but they could hurt a user.

1. **Expiring keys by a range update lets the map grow without limit.** For each of 10,000 days,
   count 1,440 new keys, and remove the day that's ten days old by a range update whose `apply`
   gives none. Then 14,400 keys are live, but 14,399,968 are stored, in 285 MB. With `delete_range`
   it takes 2 MB. README.md says that "on a busy map the work is spread over later writes", but here
   14 million later writes free almost nothing.
2. **Values that `put` has replaced still cost memory and time.** Put a text of 1 MB at one key, 500
   times. The map of one key takes 494 MB, and each `get` takes 18 ms. With a flush after each put,
   that's 4 MB and 0.02 ms.
3. **A large range update is copied hundreds of times.** On a million keys, one `update_range` whose
   update holds a Set of 100,000 numbers takes 1.5 seconds and 2.4 GB. README.md mentions the copies,
   but its only time for a call that waits, with such keys, is 25 µs.
4. **A very wide tree is slow, and src/limits.stet doesn't advise against one.** With a buffer of a
   billion, a fanout of a million and a leaf of 128, ten million random keys take 14 seconds to add,
   and 26 to remove by a range update and a flush. With only the leaf changed, they take 2.6 and 0.9.

### What else I tried, and found right

All of it was from separate programs that import the package.

- 3,000 random runs of 60,000 writes against a plain list, checking `get`, `scan` and `last`. Keys
  were i128, u64, Char, a record, a Frozen text and a boxed array. Values were optionals, `()`,
  bytes, lists and arrays, and one update had no fields. The runs also copied the map with writes
  waiting, and went on with either copy.
- 2,000 runs of 40,000 writes, without `last`, in which range updates as well as single ones check
  the exact value that they're given. None was given a wrong one. A second flush sent no batch, and
  counted each node below the root once.
- 200,000 updates that have a cleanup, among range deletions. Each cleanup ran exactly once.
- Maps as the values of another map, scanned by four tasks through a Frozen, and values that are
  arrays of 32 KB, in a tree of 11 levels.
- Each of README.md's examples passes `stet release` as its own project, and prints what it says.
