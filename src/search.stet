// Searches of sorted items, for one key or for many at once.

// Searches the same `size` sorted items for each of `queries`, and returns how many of the items
// come before each. `is_before(item, query)` takes an item's position.
//
// Each step of a search has to wait for the last, so this runs four side by side, which is two to
// three times as fast as one after another.
pub inline fn count_before_each<Q>(
  size: Size,
  queries: [Q],
  is_before: fn(Int, Q) -> Bool,
) -> List<Int> {
  var counts = List.filled(queries.size, 0), done = 0
  if size == 0 { return counts }

  while done + 4 <= queries.size {
    four = queries[done..done + 4]

    // Each of these is the last item that's known to come before its query.
    var a = -1, b = -1, c = -1, d = -1, choices = size + 1
    while choices > 1 {
      half = choices >> 1
      a += step(half, is_before(a + half, four[0]))
      b += step(half, is_before(b + half, four[1]))
      c += step(half, is_before(c + half, four[2]))
      d += step(half, is_before(d + half, four[3]))
      choices -= half
    }

    (counts[done], counts[done + 1], counts[done + 2], counts[done + 3]) =
      (a + 1, b + 1, c + 1, d + 1)
    done += 4
  }

  for at in done..queries.size {
    counts[at] = count_before(size, item => is_before(item, queries[at]))
  }

  counts
}

// Returns how many of `size` sorted items come before a query.
pub inline fn count_before(size: Size, is_before: fn(Int) -> Bool) -> Int {
  var last = -1, choices = size + 1
  while choices > 1 {
    half = choices >> 1
    last += step(half, is_before(last + half))
    choices -= half
  }

  last + 1
}

// The same, for items that probably aren't in the processor's cache. It compares six at a time, so
// that among 2,000 it waits for memory four times and not eleven.
pub inline fn count_before_uncached(size: Size, is_before: fn(Int) -> Bool) -> Int {
  var low = 0, high = size
  while low < high {
    stride = (high - low) / 7 + 1
    var passed = 0
    for at in low + stride - 1..high by stride { passed += Int(is_before(at)) }
    low += passed * stride
    high = min(high, low + stride - 1)
  }

  low
}

// For text keys an `if` here would become a branch, which the processor gets wrong half of the
// time.
inline fn step(size: Int, is_taken: Bool) -> Int { size & -Int(is_taken) }
