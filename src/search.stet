// Searches of sorted items, for one key or for many at once.

// Searches the same `size` sorted items for each of `queries`, and returns how many of the items
// come before each. `is_before(item, query)` takes an item's position.
//
// Each step of a search has to wait for the last, so this runs eight side by side, which is two to
// three times as fast as one after another.
pub inline fn count_before_each<Q>(
  size: Size,
  queries: [Q],
  is_before: fn(Int, Q) -> Bool,
) -> List<Int> {
  claim result.size == queries.size
  claim every i, query in queries {
    is_within(size, at => is_before(at, query), result[i] - 1, 1)
  }

  var counts = List.filled(queries.size, 0), done = 0
  if size == 0 { return counts }

  while done + 8 <= queries.size {
    invariant 0 <= done <= queries.size and counts.size == queries.size
    invariant every i in 0..done {
      is_within(size, at => is_before(at, queries[i]), counts[i] - 1, 1)
    }

    group = queries[done..done + 8]

    // Each of these is the last item that's known to come before its query.
    var a = -1, b = -1, c = -1, d = -1, e = -1, f = -1, g = -1, h = -1, choices = size + 1
    while choices > 1 {
      invariant is_within(size, at => is_before(at, group[0]), a, choices)
      invariant is_within(size, at => is_before(at, group[1]), b, choices)
      invariant is_within(size, at => is_before(at, group[2]), c, choices)
      invariant is_within(size, at => is_before(at, group[3]), d, choices)
      invariant is_within(size, at => is_before(at, group[4]), e, choices)
      invariant is_within(size, at => is_before(at, group[5]), f, choices)
      invariant is_within(size, at => is_before(at, group[6]), g, choices)
      invariant is_within(size, at => is_before(at, group[7]), h, choices)

      half = choices >> 1
      a += step(half, is_before(a + half, group[0]))
      b += step(half, is_before(b + half, group[1]))
      c += step(half, is_before(c + half, group[2]))
      d += step(half, is_before(d + half, group[3]))
      e += step(half, is_before(e + half, group[4]))
      f += step(half, is_before(f + half, group[5]))
      g += step(half, is_before(g + half, group[6]))
      h += step(half, is_before(h + half, group[7]))
      choices -= half
    }

    counts[done..done + 8].copy_from([a + 1, b + 1, c + 1, d + 1, e + 1, f + 1, g + 1, h + 1])
    done += 8
  }

  for at in done..queries.size {
    invariant every i in 0..at {
      is_within(size, item => is_before(item, queries[i]), counts[i] - 1, 1)
    }

    counts[at] = count_before(size, item => is_before(item, queries[at]))
  }

  counts
}

// Returns how many of `size` sorted items come before a query.
pub inline fn count_before(size: Size, is_before: fn(Int) -> Bool) -> Int {
  claim is_within(size, is_before, result - 1, 1)

  var last = -1, choices = size + 1
  while choices > 1 {
    invariant is_within(size, is_before, last, choices)

    half = choices >> 1
    last += step(half, is_before(last + half))
    choices -= half
  }

  last + 1
}

// The same, for items that probably aren't in the processor's cache. It compares six at a time, so
// that among 2,000 it waits for memory four times and not eleven.
pub inline fn count_before_uncached(size: Size, is_before: fn(Int) -> Bool) -> Int {
  claim is_within(size, is_before, result - 1, 1)

  var low = 0, high = size
  while low < high {
    invariant is_within(size, is_before, low - 1, high - low + 1)

    stride = (high - low) / 7 + 1
    var passed = 0
    for at in low + stride - 1..high by stride {
      invariant 0 <= passed and low + passed * stride <= min(high, at - stride + 1)
      invariant if is_sorted(size, is_before) {
        (passed == 0 or is_before(low + passed * stride - 1))
          and (low + passed * stride == at - stride + 1
            or not is_before(low + passed * stride + stride - 1))
      }

      passed += Int(is_before(at))
    }

    low += passed * stride
    high = min(high, low + stride - 1)
  }

  low
}

// For text keys an `if` here would become a branch, which the processor gets wrong half of the
// time.
inline fn step(size: Int, is_taken: Bool) -> Int {
  claim result == if is_taken { size } else { 0 }

  size & -Int(is_taken)
}

// Whether the last item that comes before a query is one of the `choices` from `first` on, provided
// that the items are sorted. Item -1 stands for none.
pub spec fn is_within(size: Int, is_before: fn(Int) -> Bool, first: Int, choices: Int) -> Bool {
  -1 <= first < first + choices <= size
    and (not is_sorted(size, is_before)
      or ((every at in 0..first + 1 { is_before(at) })
        and every at in first + choices..size { not is_before(at) }))
}

// Whether the items that come before a query are all in front of those that don't.
pub spec fn is_sorted(size: Int, is_before: fn(Int) -> Bool) -> Bool {
  every j in 0..size {
    every i in 0..j { is_before(i) or not is_before(j) }
  }
}
