// Binary searches for many keys at once.

// Searches the same `size` sorted items for each of `queries`, and returns how many of the items
// come before each. `is_before(item, query)` takes an item's position.
//
// Each step of a search has to wait for the last, so this runs four side by side, which is two to
// three times as fast as one after another.
pub inline fn count_before_each<Q>(
  size: Size,
  queries: [Q],
  is_before: fn(Int, Q) -> Bool,
) -> List<Int> {
  var counts = List.filled(queries.size, 0), done = 0
  if size == 0 { return counts }

  while done + 4 <= queries.size {
    four = queries[done..done + 4]

    // Each of these is the last item that's known to come before its query.
    var a = -1, b = -1, c = -1, d = -1, choices = size + 1
    while choices > 1 {
      half = choices >> 1
      a = if is_before(a + half, four[0]) { a + half } else { a }
      b = if is_before(b + half, four[1]) { b + half } else { b }
      c = if is_before(c + half, four[2]) { c + half } else { c }
      d = if is_before(d + half, four[3]) { d + half } else { d }
      choices -= half
    }

    (counts[done], counts[done + 1], counts[done + 2], counts[done + 3]) =
      (a + 1, b + 1, c + 1, d + 1)
    done += 4
  }

  for at in done..queries.size {
    counts[at] = count_before(size, item => is_before(item, queries[at]))
  }

  counts
}

// Returns how many of `size` sorted items come before a query.
pub inline fn count_before(size: Size, is_before: fn(Int) -> Bool) -> Int {
  var last = -1, choices = size + 1
  while choices > 1 {
    half = choices >> 1
    last = if is_before(last + half) { last + half } else { last }
    choices -= half
  }

  last + 1
}
