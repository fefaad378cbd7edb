// The keys from `start` up to, but not including, `end`. A side that's none has no limit.
pub data Range<K: Ordered + Copy + Owned> { start: K?, end: K? }

pub fn Range.has(self, key: K) -> Bool {
  not (@start is some(start) and key < start) and not (@end is some(end) and end <= key)
}

pub fn Range.is_empty(self) -> Bool { @start is some(start) and @end is some(end) and end <= start }
