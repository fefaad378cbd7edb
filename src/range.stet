// The keys from `start` up to, but not including, `end`. A side that's none has no limit.
pub data Range<K: Ordered + Copy + Owned> { start: K?, end: K? }

// It makes both comparisons, because the first alone is too hard for the processor to predict.
pub inline fn Range.has(self, key: K) -> Bool {
  is_below = @start is some(start) and key < start
  is_above = @end is some(end) and end <= key
  not (is_below | is_above)
}

pub fn Range.is_empty(self) -> Bool { @start is some(start) and @end is some(end) and end <= start }

// Returns the part of this range that's below the limit.
pub fn Range.below(self, limit: K?) -> Range<K> {
  is_shorter = limit is some(key) and not (@end is some(end) and end <= key)
  Range { start: @start, end: if is_shorter { limit } else { @end } }
}

// Returns the part of this range that's at or above the limit.
pub fn Range.at_least(self, limit: K?) -> Range<K> {
  is_shorter = limit is some(key) and not (@start is some(start) and key <= start)
  Range { start: if is_shorter { limit } else { @start }, end: @end }
}

// Returns what's left of this range before its last part, or none if that was all of it.
pub fn Range.before(self, last_part: Range<K>) -> Range<K>? {
  rest = Range { start: @start, end: try last_part.start }
  if rest.is_empty() { none } else { rest }
}

// Returns what's left of this range after its first part, or none if that was all of it.
pub fn Range.after(self, first_part: Range<K>) -> Range<K>? {
  rest = Range { start: try first_part.end, end: @end }
  if rest.is_empty() { none } else { rest }
}

pub fn Range.has_start_of(self, other: Range<K>) -> Bool {
  if other.start is some(start) { @has(start) } else { @start is none }
}

pub fn Range.has_end_of(self, other: Range<K>) -> Bool {
  end = other.end else return @end is none
  not (@start is some(start) and end <= start) and not (@end is some(limit) and limit < end)
}

pub fn Range.has_all_of(self, other: Range<K>) -> Bool {
  @has_start_of(other)
    and (if @end is some(limit) { other.end is some(end) and end <= limit } else { true })
}

pub fn Range.overlaps(self, other: Range<K>) -> Bool {
  @has_start_of(other) or other.has_start_of(self)
}

// What `has` should return, for claims to use.
pub spec fn Range.covers(self, key: K) -> Bool {
  (if @start is some(start) { start <= key } else { true })
    and (if @end is some(end) { key < end } else { true })
}

// Whether this is the first part of a range.
pub spec fn Range.begins(self, whole: Range<K>) -> Bool {
  @start == whole.start
    and (whole.is_empty() or not @is_empty())
    and (if whole.end is some(limit) { @end is some(end) and end <= limit } else { true })
}

// Whether this is the last part of a range.
pub spec fn Range.ends(self, whole: Range<K>) -> Bool {
  @end == whole.end
    and (whole.is_empty() or not @is_empty())
    and (if whole.start is some(limit) { @start is some(start) and limit <= start } else { true })
}

// Whether a search for the greatest key below `end`, which has found `last`, hasn't missed this
// key. Either the key isn't below `end`, or `last` is at least as great.
pub spec fn accounts_for<K: Ordered>(last: read K?, key: K, end: K?) -> Bool {
  (end is some(limit) and limit <= key) or (last is some(greatest) and key <= greatest)
}

// Whether a key, if there is one, is below `end`.
pub spec fn stays_below<K: Ordered>(last: read K?, end: K?) -> Bool {
  not (last is some(key) and end is some(limit) and limit <= key)
}
