// Reading a page from its end.

part of page

// Returns the entry with the greatest key, once the page has all of its writes.
pub fn Page.last(take self) -> Entry<K, U.Value>? {
  claim is_last(result, old @range, key => (old self).unsorted_value(key))

  @writes.sort_with((a, b) => a.key < b.key)
  prove every key: K {
    identical(@unsorted_value(key), (old self).unsorted_value(key))
  } by {
    sort_keeps_effect(@writes, old @writes, @sweeps, key, unswept(@stored(key)))
  }

  loop {
    invariant @is_ascending() and @range == old @range
    invariant every other: K {
      identical(@unsorted_value(other), (old self).unsorted_value(other))
    }

    (key, stored) = try @take_last_key()
    if take @apply_last_writes(key, stored) is some(value) { return Entry { key, value } }
  }
}

// Returns the greatest key that's left, and takes its stored value.
inline fn Page.take_last_key(edit self) -> (K, read U.Value?)? {
  proved require @is_ascending()
  claim if result is some((greatest, stored)) {
    @range.covers(greatest)
      and identical(stored, (old self).stored(greatest))
      and every write in @writes { write.key <= greatest }
  } else {
    @writes.is_empty()
  }

  claim every key: K {
    if result is some((greatest, _)) and key < greatest {
      identical(@stored(key), (old self).stored(key))
    } else {
      @stored(key) is none
        and ((old self).stored(key) is none or (result is some((greatest, _)) and greatest == key))
    }
  }

  if @at < @end and @leaf is some(leaf) {
    at = @end - 1
    if not (@writes.last() is some(write) and leaf.key_at(at) < write.key) {
      @end = at
      return (leaf.key_at(at), leaf.value_at(at))
    }
  }

  ((try @writes.last()).key, none)
}

// Takes the writes to the greatest key that's left, and returns that key's value.
inline fn Page.apply_last_writes(edit self, key: K, stored: read U.Value?) -> U.Value? {
  proved require @is_ascending() and every write in @writes { write.key <= key }
  claim @is_ascending() and every write in @writes { write.key < key }
  claim identical(
    result,
    finish(@sweeps, key, replay_writes(old @writes, @sweeps, key, unswept<U.Value>(stored))),
  )
  claim every other: K {
    other == key or identical(@unsorted_value(other), (old self).unsorted_value(other))
  } by {
    replay_in_two(old @writes, @writes.size, @sweeps, other, unswept(@stored(other)))
  }

  first = @start_of_last_writes(key)
  proof replay_in_two(@writes, first, @sweeps, key, unswept<U.Value>(stored))
  value = apply_writes(@writes[first..], :oldest_first, @sweeps, key, stored)
  @writes.truncate(first)
  value
}
