// Reading a page from its end.

part of page

// Returns the entry with the greatest key, once the page has all of its writes.
pub fn Page.last(take self) -> Entry<K, U.Value>? {
  @writes.sort_with((a, b) => a.key < b.key)
  loop {
    (key, stored) = try @last_key()
    if take @apply_last_writes(key, stored) is some(value) { return Entry { key, value } }
  }
}

// Returns the greatest key that's left, and takes its stored value.
inline fn Page.last_key(edit self) -> (K, U.Value?)? {
  if @at < @end and @leaf is some(leaf) {
    at = @end - 1
    if not (@writes.last() is some(write) and leaf.key_at(at) < write.key) {
      @end = at
      return (leaf.key_at(at), leaf.value_at(at))
    }
  }

  ((try @writes.last()).key, none)
}

// Takes the writes to the greatest key that's left, and returns the value that they and the range
// updates leave.
inline fn Page.apply_last_writes(edit self, key: K, take stored: U.Value?) -> U.Value? {
  first = if @writes.find_last_where(write => write.key < key) is some(at) { at + 1 } else { 0 }
  var value = stored, swept = 0
  for at in first..@writes.size {
    write = @writes[at]
    value = write.apply(apply_sweeps(@sweeps, swept, write.older_sweeps(), key, value))
    swept = write.older_sweeps()
  }

  @writes.truncate(first)
  apply_sweeps(@sweeps, swept, @sweeps.size, key, value)
}
