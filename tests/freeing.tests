// Deleted keys mustn't pile up under waiting deletions, where they'd keep their memory and each
// scan would have to step over them.

import deferred { DeferredMap, Limits, Update }
import random

data Add { amount: Int }

Add is Update {
  Value = Int

  fn apply(self, take count: Int?) -> Int? { (count else 0) + @amount }
}

// A key is a group, such as a minute or a user, and a number within that.
type Counts = DeferredMap<(Int, Int), Add>

fn add_group(edit counts: Counts, group: Int, size: Int) {
  for n in 0..size { counts.update((group, n), Add { amount: 1 }) }
}

test "old minutes are freed when each one's range stops short of the next" {
  set_time_limit(120s)
  var counts = Counts.new()
  for minute in 0..1000 {
    add_group(edit counts, minute, 64)
    counts.delete_range((minute - 60, 0), (minute - 60, Int.max_value()))
  }

  expect counts.scan().count() == 60 * 64
  expect counts.shape().stored < 2 * 60 * 64
}

test "a scan touches few nodes once every user has been deleted, in any order" {
  set_time_limit(120s)
  var counts = Counts.new(), users = List.filled_by(4000, user => user), rng = random.new(1)
  for user in users { add_group(edit counts, user, 50) }
  rng.shuffle(edit users)
  for user in users { counts.delete_range((user, 0), (user + 1, 0)) }

  var scan = counts.scan()
  expect scan.next() is none and scan.nodes_touched < 100
}
