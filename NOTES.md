# Notes

## Open questions about the spec
- **Should a read add to the map's statistics?** It doesn't, because `get` would then need the right
  to change the map. The statistics count writes and flushes, and a read reports the nodes that it
  touched along with its answer.
- **Does a range include its upper end?** It doesn't, so neighboring ranges never share a key.

## Rules that must always hold
1. Every read gives what I'd get if each of my updates had been applied at once, in order.
2. A range deletion removes what I wrote in that range before it, and nothing that I wrote later or
   outside the range.
3. Flushing never changes an answer.
4. No buffer is over its limit when a call returns.
5. A scan gives each key in its range once, in order, with the value that `get` gives.
6. The tree stays balanced, so no order of writes and deletions makes a read touch many nodes.
