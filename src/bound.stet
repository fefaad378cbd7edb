// Words for claims about what a part of the tree may hold. Nothing here runs.

import ./range { Range }

// What a pivot asks of the child on one side of it, or else that no range update is waiting. Moving
// writes and nodes around keeps to either kind, so one proof covers both.
pub spec type Bound<K: Ordered + Copy + Owned> = at_least(K) | below(K) | no_range_update

pub spec fn Bound.admits(self, key: K) -> Bool {
  match self {
    :at_least(limit) => limit <= key
    :below(limit) => key < limit
    :no_range_update => true
  }
}

// A pivot only marks where keys end, so it may be right on either kind of bound.
pub spec fn Bound.admits_pivot(self, pivot: K) -> Bool {
  match self {
    :at_least(limit) => limit <= pivot
    :below(limit) => pivot <= limit
    :no_range_update => true
  }
}

pub spec fn Bound.admits_range(self, range: Range<K>) -> Bool {
  match self {
    :at_least(limit) => range.start is some(start) and limit <= start
    :below(limit) => range.end is some(end) and end <= limit
    :no_range_update => true
  }
}

pub spec fn Bound.admits_range_update(self, range: Range<K>) -> Bool {
  self is not :no_range_update and @admits_range(range)
}

pub spec fn Bound.implies(self, other: Bound<K>) -> Bool {
  match self {
    :at_least(limit) => other is :at_least(lower) and lower <= limit
    :below(limit) => other is :below(higher) and limit <= higher
    :no_range_update => other is :no_range_update
  }
}
