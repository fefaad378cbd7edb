// Words for claims about which side of a pivot keys are on. Nothing here runs.

import ./range { Range }

// What a pivot asks of the child on one side of it.
pub spec type Bound<K: Ordered + Copy + Owned> = at_least(K) | below(K)

pub spec fn Bound.admits(self, key: K) -> Bool {
  match self {
    :at_least(limit) => limit <= key
    :below(limit) => key < limit
  }
}

// A pivot only marks where keys end, so it may be right on either kind of bound.
pub spec fn Bound.admits_pivot(self, pivot: K) -> Bool {
  match self {
    :at_least(limit) => limit <= pivot
    :below(limit) => pivot <= limit
  }
}

pub spec fn Bound.admits_range(self, range: Range<K>) -> Bool {
  match self {
    :at_least(limit) => range.start is some(start) and limit <= start
    :below(limit) => range.end is some(end) and end <= limit
  }
}

pub spec fn Bound.implies(self, other: Bound<K>) -> Bool {
  match self {
    :at_least(limit) => other is :at_least(lower) and lower <= limit
    :below(limit) => other is :below(higher) and limit <= higher
  }
}
