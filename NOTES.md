# Notes

## Open questions about the spec
None.

## Rules that must always hold
1. Every read gives what I'd get if each of my writes had been applied at once, in order. A scan
   gives each key in its range once, in order, with the value that `get` gives.
2. A range deletion removes what I wrote in that range before it, and nothing that I wrote later or
   outside the range.
3. A range update changes each key that's in its range at that moment exactly once. It makes no
   key, and changes nothing that I write later or outside the range.
4. Sending writes down never changes an answer, whenever it happens. After `flush`, none is waiting.
5. In every call, an update is only ever given the value that its key would have had if each write
   had been applied at once, in order. A range update is never given a missing value.
6. No buffer is over the limit that I gave `new` when a call returns.
7. The tree stays balanced, so no order of writes and deletions makes a `get` touch many nodes.
8. `last` gives the entry with the greatest key in its range, or nothing if the range has no keys,
   and changes nothing. It touches at most twice as many nodes as the tree has levels. The right
   answer comes first, so that limit gives way, but only to pass stored keys that waiting writes
   have removed.
9. No read's time depends on the size of a value that a put, a removal or a range deletion has done
   away with.
10. At any limits, range deletions and range updates don't pile up. Together, a read meets fewer
    than 32 of them for each node.
11. Keys that I delete by range give their memory back without a flush, at any limits, and however
    busy they were. A batch goes down once its range deletions reach half of the entries stored
    under its child. Once range deletions have deleted every key, the map stores nothing.
12. So long as I keep writing, keys that a range update removes don't pile up without limit. It
    waits through no more later writes than the map's size when it was made, wherever those go.

## Other rules that a user would notice
- A read doesn't add to the map's statistics. It reports the nodes that it touched with its answer.
- An empty or reversed range has no keys. Deleting or updating one does nothing, and isn't counted
  as a write. Any other range counts as one write, even if it holds no keys.
- Two deletions that overlap each count in full toward the half in rule 11. In a map that stores
  nothing, a deletion waits like any other write.
- The hash table of busy keys never keeps more keys that have left the tree than keys that are still
  stored.
- A range deletion takes one place in a buffer, or two if it reaches more than one child.
- A range update takes one place for each child that it reaches. Unless it fills a buffer or a
  batch, the call applies it to no entry, and touches only the root if no earlier one is overdue.
- Range updates share one countdown for rule 12, so a later one may wait for less than the map's
  size. Only a flush stops it early, even if the one that started it has gone down with its batches.
- `apply` may run more than once for an update, since each read applies those that are waiting. It
  may never run, if a later put, removal or range deletion does away with its result.
