import ./samples { LogEdit }

fn leaf_of(keys: [Int]) -> Leaf<Int, LogEdit> {
  var leaf = Leaf<Int, LogEdit>.new()
  for key in keys { leaf.change(key, :update(:append(key))) }
  leaf
}

fn Leaf.keys(self) -> List<K> { @entries.map(entry => entry.key) }

test "an update sees the stored value, or none if the key is missing" {
  leaf = leaf_of([3, 1, 2, 1])
  expect leaf.keys() == [1, 2, 3]
  expect leaf.get(1) == [1, 1] and leaf.get(2) == [2]
  expect leaf.get(0) is none and leaf.get(4) is none
}

test "a put replaces the value" {
  var leaf = leaf_of([1, 2, 3])
  leaf.change(1, :put([9]))
  expect leaf.get(1) == [9] and leaf.keys() == [1, 2, 3]
}

test "removing a key leaves the others in order" {
  gone = each(0..=5)
  var leaf = leaf_of([1, 2, 3, 4])
  leaf.change(gone, each(Change<LogEdit>.remove, :update(:drop_last)))
  expect leaf.keys() == [1, 2, 3, 4].filter(key => key != gone)
}
