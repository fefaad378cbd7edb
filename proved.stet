// Laws about several calls, proved as a caller would prove them, from the map's public claims. This
// file is only here for its proofs, and the package's users can't import it.

import ./deferred { DeferredMap, Entry, Limits, Update, is_between }

pub type Call<K: Owned, U: Update> =
  | update(K, U)
  | put(K, U.Value)
  | remove(K)
  | delete_range(K?, K?)
  | update_range(K?, K?, U)
  | flush

// After any calls, at any limits, a read gives what applying each write at once would.
pub fn get_after<K: Key + Ordered + Copy + Owned, U: Update + Copy>(
  limits: Limits,
  calls: [Call<K, U>],
  key: K,
) -> U.Value? {
  claim identical(result, plain_value(calls, key))

  var map = DeferredMap<K, U>.new(limits)
  for done, call in calls {
    invariant identical(map.value(key), plain_value(calls[..done], key))

    match call {
      :update(updated, update) => map.update(updated, update)
      :put(replaced, value) => map.put(replaced, value)
      :remove(removed) => map.remove(removed)
      :delete_range(start, end) => map.delete_range(start, end)
      :update_range(start, end, update) => map.update_range(start, end, update)
      :flush => map.flush()
    }
  }

  map.get(key)
}

// A key's value in a map that has no buffers.
spec fn plain_value<K: Ordered + Owned, U: Update>(calls: [Call<K, U>], key: K) -> U.Value? {
  if calls.size == 0 { return none }
  before = plain_value(calls[..calls.size - 1], key)
  match calls[calls.size - 1] {
    :update(updated, update) => if updated == key { update.apply(before) } else { before }
    :put(replaced, value) => if replaced == key { some(value) } else { before }
    :remove(removed) => if removed == key { none } else { before }
    :delete_range(start, end) => if is_between(key, start, end) { none } else { before }
    :update_range(start, end, update) => {
      if before is not none and is_between(key, start, end) { update.apply(before) } else { before }
    }
    :flush => before
  }
}

// A whole scan has each key of its range once, in order, with the value that `get` gives.
pub fn scan_all<K: Key + Ordered + Copy + Owned, U: Update>(
  map: DeferredMap<K, U>,
  start: K?,
  end: K?,
) -> List<Entry<K, U.Value>> {
  claim result.strictly_sorted((a, b) => a.key < b.key)
  claim every entry: Entry<K, U.Value> {
    result.any(given => identical(given, entry))
      == (is_between(entry.key, start, end) and identical(map.value(entry.key), some(entry.value)))
  }

  var scan = map.scan(start, end), entries = List<Entry<K, U.Value>>()
  spec whole = scan
  loop {
    invariant every entry: Entry<K, U.Value> {
      whole.will_give(entry)
        == (scan.will_give(entry) or entries.any(given => identical(given, entry)))
    }

    invariant every entry: Entry<K, U.Value> {
      if scan.will_give(entry) { entries.all(given => given.key < entry.key) }
    }

    entries.push(scan.next() else return entries)
  }
}

// Stepping back from each key that `last` gives goes through each key of the range once, in
// descending order, with the value that `get` gives.
pub fn step_back<K: Key + Ordered + Copy + Owned, U: Update>(
  map: DeferredMap<K, U>,
  start: K?,
  end: K?,
) -> List<Entry<K, U.Value>> {
  claim result.strictly_sorted((a, b) => b.key < a.key)
  claim every entry: Entry<K, U.Value> {
    result.any(given => identical(given, entry))
      == (is_between(entry.key, start, end) and identical(map.value(entry.key), some(entry.value)))
  }

  var before = end, entries = List<Entry<K, U.Value>>()
  loop {
    invariant if end is some(limit) { before is some(key) and key <= limit }

    // Each step looks below all of the keys so far, which is why they descend.
    invariant entries.all(given => before is some(key) and key <= given.key)
    invariant every entry: Entry<K, U.Value> {
      entries.any(given => identical(given, entry))
        == (is_between(entry.key, start, end)
          and not is_between(entry.key, start, before)
          and identical(map.value(entry.key), some(entry.value)))
    }

    last = map.last(start, before) else return entries
    before = last.key
    entries.push(last)
  }
}
