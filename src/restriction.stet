// Words for claims about what a part of the tree may hold. Nothing here runs.

import ./bound { Bound }
import ./range { Range }

// Moving writes and nodes around breaks neither kind, so one proof covers both.
pub spec type Restriction<K: Ordered + Copy + Owned> =
  // All that it holds is on one side of a pivot. This keeps the tree in order.
  | within(Bound<K>)
  // No range update is waiting in it. This holds of the whole tree once overdue ones have gone.
  | no_range_update

// One thing that a part of the tree holds. A key is either stored or in a waiting write.
pub spec type Held<K: Ordered + Copy + Owned> =
  | key(K)
  | pivot(K)
  | deletion(Range<K>)
  | range_update(Range<K>)

pub spec fn Restriction.allows(self, held: Held<K>) -> Bool {
  match self {
    :within(bound) => match held {
      :key(key) => bound.admits(key)
      :pivot(pivot) => bound.admits_pivot(pivot)
      :deletion(range) | :range_update(range) => bound.admits_range(range)
    }
    :no_range_update => held is not :range_update(_)
  }
}
