import ./change { Update }
import ./leaf { Entry }
import ./range { Range }
import ./root { Root }

// An iterator over the entries in a range. It copies about one leaf at a time, so a scan that stops
// early doesn't pay for the rest.
pub type Scan<K: Ordered + Copy + Owned, U: Update> {
  root: read Root<K, U>,
  unread: Range<K>?,
  ready: List<Entry<K, U.Value>>,
  pub readonly nodes_touched: Int = 0,
}
  // The ready entries are in descending order, so that the next one can be popped.
  tested claim every j in 0..@ready.size {
    every i in 0..j { @ready[j].key < @ready[i].key }
  }

  tested claim if @unread is some(range) {
    not range.is_empty()
      and every entry in @ready { range.start is some(start) and entry.key < start }
  }

pub fn start_scan<K: Ordered + Copy + Owned, U: Update>(
  root: Root<K, U>,
  take range: Range<K>,
) -> Scan<K, U> {
  tested claim every entry: Entry<K, U.Value> {
    result.will_give(entry)
      == ((old range).covers(entry.key) and identical(root.value(entry.key), some(entry.value)))
  }

  Scan { root, unread: if range.is_empty() { none } else { range }, ready: [] }
}

pub Scan<K, U> is Iterator {
  fn next(edit self) -> Entry<K, U.Value>? {
    // It gives the least of the entries that were still to come, and keeps all the others.
    tested claim if result is some(given) { (old self).will_give(given) }
    tested claim every entry: Entry<K, U.Value> {
      if (old self).will_give(entry) { result is some(given) and given.key <= entry.key }
    }

    tested claim every entry: Entry<K, U.Value> {
      @will_give(entry)
        == ((old self).will_give(entry) and result is some(given) and given.key < entry.key)
    }

    while @ready.is_empty() and @unread is not none {
      invariant every entry: Entry<K, U.Value> { @will_give(entry) == (old self).will_give(entry) }

      @read_page()
    }

    @ready.pop()
  }
}

fn Scan.read_page(edit self) {
  proved require @ready.is_empty()
  tested claim every entry: Entry<K, U.Value> { @will_give(entry) == (old self).will_give(entry) }

  range = @unread.take() else return
  page = @root.first_page(range, edit @nodes_touched)
  @unread = range.after(page.range)
  @ready = page.leaf.into_descending()
}

// Whether an entry is still to come.
pub spec fn Scan.will_give(self, entry: Entry<K, U.Value>) -> Bool {
  (any ready in @ready { identical(ready, entry) })
    or (@unread is some(range)
      and range.covers(entry.key)
      and identical(@root.value(entry.key), some(entry.value)))
}
