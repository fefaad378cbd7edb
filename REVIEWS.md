# Reviews

## 2027-01-07, at 471d6d5

### Bug: `last` panics on a valid update whose key was then deleted by range

The update spends from a quota:

```stet
import trees/deferred { DeferredMap, Update }

data Spend { amount: u64 }

Spend is Update {
  Value = u64

  fn apply(self, take left: u64?) -> u64? { (left else 0) - @amount }
}

fn main() {
  var quotas = DeferredMap<Int, Spend>.new()
  for key in 1..=3 { quotas.put(key, 10) }
  quotas.flush()
  quotas.update(3, Spend { amount: 1 })
  quotas.delete_range(3, 4)
  if quotas.last() is some(entry) { Console.print("{entry.key} {entry.value}") }
}
```

- **The right answer** is `2 10`. By SPEC.md, every read equals applying the updates at once, in
  order. Key 3 goes from 10 to 9 and is then deleted, so nothing overflows.
- **What it did:** it stopped with `Overflow` in `Spend.apply`, and exit code 101. `last` gave
  `apply` a missing value, though key 3 held 10 when the update was made.
- `lookup_last(3, 4)` panics too. So does `last` with a buffer of 16, or after key 3 is put again.
  `get` and `scan` are right on the same map. `last` is right after a flush, with a buffer of 0, or
  with `remove(3)` in place of the deletion.
- This isn't the late panic that README.md warns of. The update is valid, so checking it first, as
  README.md advises, doesn't help.

### For the owner to decide

These give right answers, or do what the docs say, but could hurt a user.

1. **Reads stay slow behind a range update that removes many keys.** Add 1 to each of a million
   keys, flush, and halve them all, which removes them. Each `last` then takes 8 ms and touches 931
   nodes, where the ticket allows 4. That's the open question in NOTES.md. It holds for scans too,
   which the docs don't say: asking for the first entry takes 7 ms and touches 1,864 nodes. Reading
   never clears it, so a thousand of each took 15 seconds.
2. **A read pays for a large value that has been removed.** Keep a log of one line at key 1 and of
   a million lines at key 2, flush, and `remove(2)`. Each `last()` takes 20 ms to give the one line,
   and each `get(2)` takes 20 ms to give none.
3. **A bad update panics in someone else's call.** Put the greatest Int at key 0, add 1, and remove
   key 0. All three return, and the 509th later `put` to other keys ends the program.
4. **Limits that src/limits.stet advises against are accepted silently.** With `Limits { leaf: 16 }`,
   add 30,000 keys, flush, and remove each. All stay stored, and `last` on the empty map touches
   1,876 nodes.

### What else I tried, and found right

All of it was from separate programs that import the package.

- 6,000 random runs of 12,000 calls, and 100 of 400,000, against a plain list, with limits from the
  least to 2^56. Answers and the count of writes matched. Fewer than half of the stored entries were
  ever ones deleted by range, and deleting every key by range left nothing stored.
- As many again without `last`, with single-key updates that check the value that they're given.
  None was given a wrong one. No range update was given a missing value in either set of runs.
- On 1 and 20 million keys: taking entries from either end as a queue, and a million narrow range
  updates. Also ten million descending puts, and deleting 20 million keys in shuffled slices. None
  averaged over about 10 µs a step.
- A window of 100,000 keys, moved over 100 million by range deletions, stayed under 14 MB.
- The least and greatest Int as keys and range ends, and text keys that are empty, hold a NUL or
  aren't ASCII.
- slow/caller.sh passes.
