import ./change { Change }
import /tests/helpers/logs { LogEdit }

fn leaf_of(keys: [Int]) -> Leaf<Int, LogEdit> {
  var leaf = Leaf<Int, LogEdit>.new()
  for key in keys { leaf.apply(:change(key, :update(:append(key)))) }
  leaf
}

fn Leaf.stored(self, key: K) -> U.Value? { @get(key, Batch.new()) }
fn Leaf.sorted_keys(self) -> List<K> { @order.map(slot => @keys[slot]) }

test "an update sees the stored value, or none if the key is missing" {
  leaf = leaf_of([3, 1, 2, 1])
  expect leaf.sorted_keys() == [1, 2, 3]
  expect leaf.stored(1) == [1, 1] and leaf.stored(2) == [2]
  expect leaf.stored(0) is none and leaf.stored(4) is none
}

test "a put replaces the value" {
  var leaf = leaf_of([1, 2, 3])
  leaf.apply(:change(1, :put([9])))
  expect leaf.stored(1) == [9] and leaf.sorted_keys() == [1, 2, 3]
}

test "removing a key leaves the others in order" {
  gone = each(0..=5)
  var leaf = leaf_of([1, 2, 3, 4])
  leaf.apply(:change(gone, each(Change<LogEdit>.remove, :update(:drop_last))))
  expect leaf.sorted_keys() == [1, 2, 3, 4].filter(key => key != gone)
}

type SmallKey = Int where 0 <= it < 24

test "a batch does what its updates would one at a time" (
  stored: List<SmallKey>,
  steps: List<(SmallKey, LogEdit)>,
) {
  var batched = leaf_of(stored.map(key => Int(key))), single = copy batched
  updates = steps.map(((key, update)) => KeyedUpdate { key: Int(key), update })
  _ = batched.apply_updates(updates)
  for keyed in updates { single.update(keyed) }
  expect batched.sorted_keys() == single.sorted_keys()
  for key in 0..24 { expect batched.stored(key) == single.stored(key) }
}

test "a deletion leaves just the keys outside its range, however many it removes" {
  (start, end) = (each(0, 10), each(10, 11, 41, 42, 100))
  var leaf = leaf_of(List.filled_by(100, i => i * 37 % 100))
  leaf.apply(:delete(Range { start, end }))
  kept = List.filled_by(100, key => key).filter(key => not (start <= key < end))
  expect leaf.sorted_keys() == kept
  for key in kept { expect leaf.stored(key) == [key] }
}

test "a range update changes each entry in its range once, however many it removes" {
  (start, end) = (each(-5, 10), each(11, 41, 42, 43, 200))
  long_logs = List.filled_by(100, key => key).filter(key => key % 3 < 2)
  twice = each(List<Int>(), long_logs, List.filled_by(100, key => key))
  var leaf = leaf_of(List.filled_by(100, i => i * 37 % 100) + twice)
  leaf.update_range(Range { start, end }, :drop_last)

  sizes = List.filled_by(100, key => 1 + Int(twice.has(key)) - Int(start <= key < end))
  expect leaf.sorted_keys() == List.filled_by(100, key => key).filter(key => sizes[key] > 0)
  for key in leaf.sorted_keys() { expect leaf.stored(key) == [key].repeat(sizes[key]) }
}

test "updates by slot find their entries after one of them has removed its own" {
  var leaf = leaf_of([1, 2, 3]), batch = Batch<Int, LogEdit>.new()
  batch.add_slot_update(0, :drop_last)
  batch.add_slot_update(2, :append(8))
  batch.add_slot_update(0, :append(9))
  expect leaf.get(1, batch) == [9] and leaf.get(3, batch) == [3, 8]

  expect leaf.receive(batch) is none
  expect leaf.stored(1) == [9] and leaf.stored(2) == [2] and leaf.stored(3) == [3, 8]
}

test "new keys go in order, whether they're few or many, and apart or side by side" {
  (count, spacing) = (each(1, 2, 3, 12, 13, 100), each(0, 1, 4, 7))
  stored = List.filled_by(200, i => i * 37 % 200 * 10)
  added = List.filled_by(count, i => 1005 - i * spacing)
  var leaf = leaf_of(stored)
  _ = leaf.apply_updates(added.map(key => KeyedUpdate { key, update: LogEdit.append(key) }))
  expect leaf.sorted_keys() == Set.of(stored + added).keys().sorted()
  for key in added {
    expect leaf.stored(key) == (stored + added).filter(other => other == key)
  }
}
