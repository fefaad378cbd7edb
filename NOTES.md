# Notes

## Open questions about the spec
- **Should a read add to the map's statistics?** It doesn't, because `get` would then need the right
  to change the map. The statistics count writes and flushes, and a read reports the nodes that it
  touched along with its answer.
- **Does a range include its upper end?** It doesn't, so neighboring ranges never share a key.
- **When is a buffer full?** The spec only says that none is over its limit. A buffer whose limit is
  over 512, as the default's is, also counts as full once a single batch is large, and sends that.
- **Should a range deletion hurry down to free memory?** In such a buffer it does, if it reaches all
  that a child holds, or half of that along with the other deletions that are waiting there. Nothing
  more is written to expired keys, so their batch would never be the largest. A deletion that's
  alone and misses even one key waits, so it can keep most of the two children at its ends.
- **Should a buffer of 512 or less do that too?** It doesn't, as the spec only has a full buffer send
  its largest batch. So deleting old keys slice by slice may free nothing there until a flush,
  and a scan has to step over the slices. With `buffer: 256`, a map that kept its last 100,000 keys
  of four million still stored nearly all of them. Removals pile up in the same way at limits that
  src/limits.stet advises against.
- **Should `apply` be able to fail?** It can't. If it panics, that comes from whichever call applies
  the update, which may be a write to another key, even after the update's own key was removed.

## Rules that must always hold
1. Every read gives what I'd get if each of my updates had been applied at once, in order.
2. A range deletion removes what I wrote in that range before it, and nothing that I wrote later or
   outside the range.
3. Flushing never changes an answer, and after `flush` no write is waiting.
4. No buffer is over the limit that I gave `new` when a call returns.
5. A scan gives each key in its range once, in order, with the value that `get` gives.
6. The tree stays balanced, so no order of writes and deletions makes a `get` touch many nodes.
7. With a buffer of over 512, range deletions don't pile up. A scan steps over fewer than 32 of them
   for each node, and once they've deleted every key, the map stores nothing.

## Other rules that a user would notice
- An empty or reversed range has no keys. Deleting one does nothing, and isn't counted as a write.
- A buffer with more than its limit sends its largest batches until it's within it. src/limits.stet
  says when one batch is large enough to go sooner, and when a node splits below its limit.
- A range deletion takes one place in a buffer, or two if it reaches more than one child.
- `apply` may run more than once for an update, since each read applies those that are waiting. It
  may never run, if a range deletion drops the update first.
- A key can't be a float, since a NaN has no place in an order.
