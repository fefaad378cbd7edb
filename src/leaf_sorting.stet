// Sorting the updates whose keys are new to a leaf.

part of leaf

// Sorts by key, and keeps each key's updates in order. Keys only have to be compared where they go
// in the same position.
fn sort_fresh<K: Ordered, U>(
  edit fresh: List<Fresh>,
  updates: [KeyedUpdate<K, U>],
  leaf_size: Size,
) {
  proved require is_in_batch_order(fresh)
  proved require every item in fresh { item.index < updates.size and item.position <= leaf_size }
  claim has_same_items(fresh, old fresh)
  claim is_by_position(fresh) and are_ties_sorted(fresh, updates)

  if is_dense(fresh.size, leaf_size) {
    fresh = counting_sort(fresh, leaf_size)
  } else {
    fresh.sort_by_int(item => item.position)
  }

  sort_ties(edit fresh, updates)
}

// Sorts each run of updates that go in the same position.
fn sort_ties<K: Ordered, U>(edit fresh: List<Fresh>, updates: [KeyedUpdate<K, U>]) {
  proved require is_by_position_and_index(fresh)
  proved require every item in fresh { item.index < updates.size }
  claim has_same_items(fresh, old fresh)
  claim is_by_position(fresh) and are_ties_sorted(fresh, updates)

  ties = find_ties(fresh)
  var end = 0
  for done, second in ties {
    invariant every at, item in fresh {
      item.position == (old fresh)[at].position and (at < end or item == (old fresh)[at])
    }

    invariant not is_tie(old fresh, end) and every i in 0..done { ties[i] < end }
    invariant are_ties_sorted(fresh[..end], updates)

    if second < end { continue }
    prove not is_tie(old fresh, second - 1)
    prove are_ties_sorted(fresh[..second - 1], updates)
    end = second + 1
    while end < fresh.size and fresh[end].position == fresh[second].position {
      invariant second < end <= fresh.size and fresh[end - 1].position == fresh[second].position

      end += 1
    }

    spec before = fresh
    sort_run(edit fresh[second - 1..end], updates)
    proof run_replaced(fresh, before, second - 1, end)
  }
}

// Returns the places of the updates that go in the same position as the one before. It takes no
// unpredictable branch for each update that doesn't.
inline fn find_ties(fresh: [Fresh]) -> List<u32> {
  claim every at in result { is_tie(fresh, at) }
  claim every at in 1..fresh.size { not is_tie(fresh, at) or result.any(tie => tie == at) }
  claim result.strictly_sorted((a, b) => a < b)

  var ties = List.filled(fresh.size, u32(0)), count = 0
  for at in 1..fresh.size {
    invariant every i in 0..count { ties[i] < at and is_tie(fresh, ties[i]) }

    ties[count] = u32(at)
    count += Int(fresh[at].position == fresh[at - 1].position)
  }

  ties.truncate(count)
  ties
}

inline fn sort_run<K: Ordered, U>(edit run: [Fresh], updates: [KeyedUpdate<K, U>]) {
  proved require is_in_batch_order(run) and every item in run { item.index < updates.size }
  claim has_same_items(run, old run)
  claim every j in 0..run.size {
    every i in 0..j { applies_before(run[i], run[j], updates) }
  }

  if run.size == 2 {
    is_reversed = updates[run[1].index].key < updates[run[0].index].key
    run.swap(1 - Int(is_reversed), 1)
  } else {
    run.sort_with((a, b) => updates[a.index].key < updates[b.index].key)
  }
}

fn counting_sort(fresh: [Fresh], leaf_size: Size) -> List<Fresh> {
  proved require is_in_batch_order(fresh) and every item in fresh { item.position <= leaf_size }
  claim has_same_items(result, fresh) and is_by_position_and_index(result)

  var starts = List.filled(leaf_size + 1, u16(0)), total = 0
  for item in fresh { starts[item.position] += 1 }

  for done, edit start in starts {
    invariant total == count_below(fresh, done) and starts.size == leaf_size + 1
    invariant every position, count in starts {
      count
        == if position < done { count_below(fresh, position) } else { count_at(fresh, position) }
    }

    (start, total) = (u16(total), total + start)
  }

  var sorted = copy fresh
  proof ranks_sort(fresh)
  for done, item in fresh {
    invariant every position, start in starts {
      start == count_below(fresh, position) + count_at(fresh[..done], position)
    }

    invariant every i in 0..done { sorted[rank(fresh, i)] == fresh[i] }

    prove starts[item.position] == rank(fresh, done)
    sorted[starts[item.position]] = item
    starts[item.position] += 1
  }

  sorted
}

// The rest of this file is for claims and proofs.

spec fn is_in_batch_order(fresh: [Fresh]) -> Bool {
  every j in 0..fresh.size {
    every i in 0..j { fresh[i].index < fresh[j].index }
  }
}

spec fn is_by_position(fresh: [Fresh]) -> Bool {
  every j in 0..fresh.size {
    every i in 0..j { fresh[i].position <= fresh[j].position }
  }
}

spec fn is_by_position_and_index(fresh: [Fresh]) -> Bool {
  every j in 0..fresh.size {
    every i in 0..j { comes_before(fresh[i], fresh[j]) }
  }
}

spec fn comes_before(a: Fresh, b: Fresh) -> Bool {
  a.position < b.position or (a.position == b.position and a.index < b.index)
}

// Whether the updates that go in one position are in order of key, and then in the batch's order.
spec fn are_ties_sorted<K: Ordered, U>(fresh: [Fresh], updates: [KeyedUpdate<K, U>]) -> Bool {
  every j in 0..fresh.size {
    every i in 0..j {
      fresh[i].position != fresh[j].position or applies_before(fresh[i], fresh[j], updates)
    }
  }
}

spec fn applies_before<K: Ordered, U>(a: Fresh, b: Fresh, updates: [KeyedUpdate<K, U>]) -> Bool {
  a.index < updates.size
    and b.index < updates.size
    and (updates[a.index].key < updates[b.index].key
      or (updates[a.index].key == updates[b.index].key and a.index < b.index))
}

spec fn is_tie(fresh: [Fresh], at: Int) -> Bool {
  0 < at < fresh.size and fresh[at].position == fresh[at - 1].position
}

spec fn has_same_items(a: [Fresh], b: [Fresh]) -> Bool {
  a.size == b.size and a.all(item => b.has(item)) and b.all(item => a.has(item))
}

proof fn run_replaced(after: [Fresh], before: [Fresh], start: Int, end: Int) {
  require 0 <= start <= end <= before.size and after.size == before.size
  require has_same_items(after[start..end], before[start..end])
  require every at in 0..after.size { start <= at < end or after[at] == before[at] }
  claim has_same_items(after, before)
}

spec fn count_at(fresh: [Fresh], position: Int) -> Int {
  fresh.count(item => item.position == position)
}

spec fn count_below(fresh: [Fresh], position: Int) -> Int {
  fresh.count(item => item.position < position)
}

// Where a counting sort puts an item.
spec fn rank(fresh: [Fresh], at: Int) -> Int {
  opaque

  require 0 <= at < fresh.size

  count_below(fresh, fresh[at].position) + count_at(fresh[..at], fresh[at].position)
}

proof fn counts_add(fresh: [Fresh], position: Int) {
  claim count_below(fresh, position + 1) == count_below(fresh, position) + count_at(fresh, position)
  claim every later: Int {
    position < later or count_below(fresh, later) <= count_below(fresh, position)
  }
}

// An item's rank is below that of each item that should come after it.
proof fn rank_ascends(fresh: [Fresh], i: Int, j: Int) {
  require 0 <= i < fresh.size, 0 <= j < fresh.size
  claim 0 <= rank(fresh, i) < fresh.size
  claim if fresh[i].position < fresh[j].position
      or (fresh[i].position == fresh[j].position and i < j) {
    rank(fresh, i) < rank(fresh, j)
  }

  position = Int(fresh[i].position)
  counts_add(fresh, position)
  prove if i < j {
    count_at(fresh[..i], position) < count_at(fresh[..j], position)
  }
}

// The ranks put the items in order, and leave no place empty.
proof fn ranks_sort(fresh: [Fresh]) {
  require is_in_batch_order(fresh)
  claim every i in 0..fresh.size { 0 <= rank(fresh, i) < fresh.size }
  claim every i in 0..fresh.size {
    every j in 0..fresh.size {
      comes_before(fresh[i], fresh[j]) == (rank(fresh, i) < rank(fresh, j))
    }
  }

  claim every place in 0..fresh.size {
    any i in 0..fresh.size { rank(fresh, i) == place }
  }

  prove every i in 0..fresh.size { 0 <= rank(fresh, i) < fresh.size }

  prove every i in 0..fresh.size {
    every j in 0..fresh.size {
      comes_before(fresh[i], fresh[j]) == (rank(fresh, i) < rank(fresh, j))
    }
  } by {
    rank_ascends(fresh, i, j)
    rank_ascends(fresh, j, i)
  }

  ranks = range_list(0, fresh.size).map(i => rank(fresh, i))
  pigeonhole_in_range(ranks, place => place, 0, fresh.size)
}
