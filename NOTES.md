# Notes

## Open questions about the spec
None.

## Rules that must always hold
1. Every read gives what I'd get if each of my updates had been applied at once, in order.
2. A range deletion removes what I wrote in that range before it, and nothing that I wrote later or
   outside the range.
3. Flushing never changes an answer, and after `flush` no write is waiting.
4. No buffer is over the limit that I gave `new` when a call returns.
5. A scan gives each key in its range once, in order, with the value that `get` gives.
6. The tree stays balanced, so no order of writes and deletions makes a `get` touch many nodes.
7. At any limits, range deletions and range updates don't pile up. Together, a read meets fewer than
   32 of them for each node. Once range deletions have deleted every key, the map stores nothing.
8. Keys that I delete by range give their memory back without a flush, whatever the size of the
   buffer, and however busy they were. A batch goes down once its range deletions reach half of what
   its child holds, whether that takes one or several.
9. Sending a deletion down sooner never changes an answer, and never removes what I wrote after it.
10. A range update changes each key that's in its range at that moment exactly once. It makes no
    key, and changes nothing that I write later or outside the range.
11. The last entry of a range is never outside that range.
12. Asking for the last entry changes nothing: not the entries, the statistics or what's waiting.
13. The right last entry comes first. `last` touches at most twice as many nodes as the tree has
    levels, and that limit gives way only to pass stored keys that waiting writes have removed.
14. In every call, an update is only ever given the value that its key would have had if each write
    had been applied at once, in order.
15. No read's time depends on the size of a value that a put, a removal or a range deletion has done
    away with.
16. So long as I keep writing, keys that a range update removes don't pile up without limit. It
    waits through no more later writes than the map's size when it was made, wherever those go.

## Other rules that a user would notice
- A read doesn't add to the map's statistics. It reports the nodes that it touched with its answer.
- A range leaves out its upper end, so neighboring ranges never share a key.
- An empty or reversed range has no keys. Deleting or updating one does nothing, and isn't counted
  as a write. Any other range counts as one write, even if it holds no keys.
- `last` gives the entry with the greatest key in its range, or nothing if the range has no keys.
  It visits no node twice, and skips those under a deletion.
- A buffer with more than its limit sends its largest batches until it's within it. With a limit of
  512 or less, that's the only time a batch goes, apart from flushes, joins, and rules 7, 8 and 16.
- A buffer of over 512 is also full when one batch is large. src/limits.stet says how large, and
  when a node splits below its limit.
- What a child holds, in rule 8, is the entries stored in all the leaves under it, and not the
  writes that are waiting. The deletions that wait further down count toward the half too, and two
  that overlap each count in full. Short of that half, and of 32 in its batch, a deletion waits like
  any other write. So does one in a map that stores nothing.
- Single removals may pile up until a flush, at limits that src/limits.stet advises against.
- A range deletion takes one place in a buffer, or two if it reaches more than one child.
- A range update takes one place for each child that it reaches. Unless it fills a buffer or a
  batch, the call applies it to no entry, and touches only the root if no earlier one is overdue.
- Range updates don't count toward the half in rule 8, and never hold a deletion back. A key that
  one removes may stay stored until the update reaches its leaf.
- Range updates share one countdown for rule 16, so a later one may wait for less than the map's
  size. Only a flush stops it early, even if the one that started it has gone down with its batches.
- A range update's `apply` is never given a missing value.
- `apply` may run more than once for an update, since each read applies those that are waiting. It
  may never run, if a later put, removal or range deletion does away with its result.
- `apply` can't fail. Its panic may come from any later call that applies the update, even a write
  to another key after its own key was removed.
- A key can't be a float, since a NaN has no place in an order.
