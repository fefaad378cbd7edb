// An ordered map for heavy writing. Writes wait in buffers inside its tree and move down in
// batches, yet every read gives what it would if they had all been applied at once, in order.

pub module

import ./src/batch { KeyedUpdate }
import ./src/change
import ./src/leaf
import ./src/limits
import ./src/range { Range }
import ./src/range_update { RangeUpdate }
import ./src/root { Root, is_shallow }
import ./src/scan
import ./src/stats

// The kind of update that a map takes. It names the type of the values, and says how it applies to
// one that may be missing.
pub trait Update = change.Update

pub type Entry<K, V> = leaf.Entry<K, V>
pub type Limits = limits.Limits
pub type Fanout = limits.Fanout
pub type LeafSize = limits.LeafSize
pub type Scan<K: Ordered + Copy + Owned, U: Update> = scan.Scan<K, U>
pub type Stats = stats.Stats
pub type Shape = stats.Shape

// `Key` keeps out floats, since a NaN has no place in an order.
pub type DeferredMap<K: Key + Ordered + Copy + Owned, U: Update> {
  root: Root<K, U>,
  pub readonly limits: Limits,
  pub readonly stats: Stats,
}
  // No buffer is over its limit when a call returns.
  claim @root.contents.buffers_fit(@limits.buffer)
  claim @root.limits == @limits

  // A map keeps the limits that it was made with.
  claim every method { @limits == old @limits }

pub fn DeferredMap.new(limits: Limits = Limits {}) -> DeferredMap<K, U> {
  claim result.limits == limits
  claim every key: K { result.value(key) is none }

  DeferredMap { root: Root.new(limits), limits, stats: Stats {} }
}

// Applies an update to the key's value, without reading that value now.
pub fn DeferredMap.update(edit self, take key: K, take update: U) {
  claim if (old update).apply((old self).value(old key)) returns updated {
    identical(@value(old key), updated)
  }

  claim every other: K {
    other == old key or identical(@value(other), (old self).value(other))
  }

  @root.update(KeyedUpdate { key, update }, edit @stats)
}

// Sets the key's value, whatever it was.
pub fn DeferredMap.put(edit self, take key: K, take value: U.Value) {
  claim identical(@value(old key), some(old value))
  claim every other: K {
    other == old key or identical(@value(other), (old self).value(other))
  }

  @root.write(:change(key, :put(value)), edit @stats)
}

// Removes the key, if it's there.
pub fn DeferredMap.remove(edit self, take key: K) {
  claim @value(old key) is none
  claim every other: K {
    other == old key or identical(@value(other), (old self).value(other))
  }

  @root.write(:change(key, :remove), edit @stats)
}

// Removes each key from `start` up to, but not including, `end`. A side that's none has no limit.
// Keys that are written afterward aren't affected.
pub fn DeferredMap.delete_range(edit self, take start: K?, take end: K?) {
  claim every key: K {
    identical(
      @value(key),
      if is_between(key, old start, old end) { none } else { (old self).value(key) },
    )
  }

  range = Range { start, end }
  if not range.is_empty() { @root.write(:delete(range), edit @stats) }
}

// Applies an update to each key from `start` up to, but not including, `end`, without reading any
// of them now. A side that's none has no limit. It makes no key, and keys that are written
// afterward aren't affected. It waits through no more later writes than the map's size now.
pub fn DeferredMap.update_range<K: Key + Ordered + Copy + Owned, U: Update + Copy>(
  edit self,
  take start: K?,
  take end: K?,
  take update: U,
) {
  claim every key: K {
    before = (old self).value(key)
    if before is none or not is_between(key, old start, old end) {
      identical(@value(key), before)
    } else if (old update).apply(before) returns updated {
      identical(@value(key), updated)
    }
  }

  range = Range { start, end }
  if not range.is_empty() {
    @root.write(:update_range(Box.of(RangeUpdate.new(range, update))), edit @stats)
  }
}

// Applies all the writes that are waiting, and frees what they delete. It changes no answer, but
// makes later reads cheaper. It visits every node.
pub fn DeferredMap.flush(edit self) {
  claim @is_flushed()
  claim every key: K { identical(@value(key), (old self).value(key)) }

  @root.flush(edit @stats)
}

// Returns a copy of the key's value, or none if the key is missing.
pub fn DeferredMap.get(self, key: K) -> U.Value? {
  claim identical(result, @value(key))

  @lookup(key).value
}

pub data Lookup<V> { value: V?, nodes_touched: Int }

// Like `get`, but also says how many nodes the read touched.
pub fn DeferredMap.lookup(self, key: K) -> Lookup<U.Value> {
  claim identical(result.value, @value(key))
  claim result.nodes_touched == @height()

  // No order of writes makes a read touch many nodes.
  claim is_logarithmic(result.nodes_touched, @stored()) by { is_shallow(@root) }

  var nodes_touched = 0
  value = @root.contents.get(key, edit nodes_touched)
  Lookup { value, nodes_touched }
}

// Returns a copy of the entry with the greatest key from `start` up to, but not including, `end`,
// or none if that range has no keys. A side that's none has no limit.
pub fn DeferredMap.last(self, take start: K? = none, take end: K? = none) -> Entry<K, U.Value>? {
  // It's never outside the range, and it has the value that `get` gives.
  claim if result is some(entry) {
    is_between(entry.key, old start, old end) and identical(@value(entry.key), some(entry.value))
  }

  // No key in the range is greater, and it's only none if the range has no keys.
  claim every key: K {
    if is_between(key, old start, old end) and @value(key) is not none {
      result is some(entry) and key <= entry.key
    }
  }

  @lookup_last(start, end).entry
}

pub data LastLookup<K, V> { entry: Entry<K, V>?, nodes_touched: Int }

// Like `last`, but also says how many nodes the read touched.
pub fn DeferredMap.lookup_last(
  self,
  take start: K? = none,
  take end: K? = none,
) -> LastLookup<K, U.Value> {
  claim if result.entry is some(entry) {
    is_between(entry.key, old start, old end) and identical(@value(entry.key), some(entry.value))
  }

  claim every key: K {
    if is_between(key, old start, old end) and @value(key) is not none {
      result.entry is some(entry) and key <= entry.key
    }
  }

  // It only touches more nodes to pass a stored key that a waiting write has removed.
  claim result.nodes_touched <= 2 * @height() or any key: K {
    is_between(key, old start, old end)
      and @stores(key)
      and @value(key) is none
      and not (result.entry is some(entry) and key <= entry.key)
  }

  claim if @is_flushed() { result.nodes_touched <= 2 * @height() }

  var nodes_touched = 0
  entry = @root.last(Range { start, end }, edit nodes_touched)
  LastLookup { entry, nodes_touched }
}

// Measures the tree, by visiting every node.
pub fn DeferredMap.shape(self) -> Shape {
  claim result.fullest_buffer <= @limits.buffer
  claim if @is_flushed() { result.waiting == 0 }
  claim result.height == @height() and result.stored == @stored()
  claim is_logarithmic(result.height, result.stored) by { is_shallow(@root) }

  @root.contents.shape()
}

// Goes through the entries from `start` up to, but not including, `end`, in ascending order of key.
// A side that's none has no limit. The map can't be changed until the scan is over.
pub fn DeferredMap.scan(self, take start: K? = none, take end: K? = none) -> Scan<K, U> {
  claim every entry: Entry<K, U.Value> {
    result.will_give(entry)
      == (is_between(entry.key, old start, old end)
        and identical(@value(entry.key), some(entry.value)))
  }

  scan.start_scan(@root.contents, Range { start, end })
}

// The value that a key has now. `get` is proved to return it, and the other claims say how each
// call changes it.
pub spec fn DeferredMap.value(self, key: K) -> U.Value? { @root.value(key) }

// The levels of nodes, counting the root and the leaves.
pub spec fn DeferredMap.height(self) -> Int { @root.contents.height() }

// The number of entries in the leaves, including any that a waiting write will remove.
pub spec fn DeferredMap.stored(self) -> Int { @root.contents.stored() }

// Whether a leaf has the key, even if a waiting write will remove it.
pub spec fn DeferredMap.stores(self, key: K) -> Bool { @root.contents.stores(key) }

// Whether no write is waiting in any buffer.
pub spec fn DeferredMap.is_flushed(self) -> Bool { @root.contents.buffers_fit(0) }

// Whether a tree of this height has just two levels, or else at least 2^(height - 1) entries.
pub spec fn is_logarithmic(height: Int, stored: Int) -> Bool {
  height == 2 or (height > 2 and 1 << (height - 1) <= stored)
}

pub spec fn is_between<K: Ordered>(key: K, start: K?, end: K?) -> Bool {
  (start is none or (start is some(low) and low <= key))
    and (end is none or (end is some(high) and key < high))
}
