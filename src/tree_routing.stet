// Finding the children that keys and ranges belong to.

part of tree

// Returns the position of the child that the key belongs to.
fn Branch.route(self, key: K) -> Size {
  claim result == owner(@pivots, key)
  claim every i, pivot in @pivots { (pivot <= key) == (i < result) }

  @pivots.partition_point(pivot => pivot <= key)
}

// Returns the position of the first child that the range reaches.
fn Branch.route_start(self, range: Range<K>) -> Size {
  if range.start is some(start) { @route(start) } else { 0 }
}

// Returns the position of the last child that the range reaches.
fn Branch.route_end(self, range: Range<K>) -> Size {
  if range.end is some(end) { @pivots.partition_point(pivot => pivot < end) } else { @pivots.size }
}

// Returns the position of each update's child. Keys such as times arrive close together, so if the
// last updates all went to a few children, this looks among those first.
fn Branch.route_each(edit self, updates: [KeyedUpdate<K, U>]) -> List<Int> {
  claim result == updates.map(keyed => owner(@pivots, keyed.key))

  var end = min(@last_routed + 2, @pivots.size), start = (@first_routed - 2).clamp(0, end)
  if 8 * (end - start) > @pivots.size { (start, end) = (0, @pivots.size) }
  window = @pivots[start..end]
  var routes = count_before_each(window.size, updates, (at, keyed) => window[at] <= keyed.key)
  prove every i, keyed in updates {
    routes[i] == (owner(@pivots, keyed.key) - start).clamp(0, window.size)
  } by {
    // This says what the search found in terms of the pivots, which makes the proof much quicker.
    prove is_sorted(window.size, at => window[at] <= keyed.key)
    prove routes[i] == 0 or @pivots[start + routes[i] - 1] <= keyed.key
  }

  if window.size < @pivots.size {
    for i, keyed in updates {
      // A key that's beyond either end of the window may belong anywhere on that side.
      route = start + routes[i]
      is_unsure = (start > 0 and route == start) or (end < @pivots.size and route == end)
      routes[i] = if is_unsure { @route(keyed.key) } else { route }
    }
  }

  if not routes.is_empty() {
    var first = @pivots.size, last = 0
    for route in routes { (first, last) = (min(first, route), max(last, route)) }
    (@first_routed, @last_routed) = (first, last)
  }

  routes
}
