import ./change { Update }
import ./leaf { Entry }
import ./page { Page, PageSize }
import ./range { Range }
import ./root { Contents }

// Each page has to look through the waiting writes and sort those in its range. So the first is
// small, for a scan that stops early, and each one after it is larger, until it takes a whole leaf.
const first_page_size = 32
const page_growth = 8
const max_page_size = 1 << 16

// An iterator over the entries in a range. It reads at most one leaf at a time, so a scan that
// stops early doesn't pay for the rest.
pub type Scan<K: Ordered + Copy + Owned, U: Update> {
  contents: read Contents<K, U>,
  page: Page<K, U>,
  unread: Range<K>?,
  next_page_size: PageSize = first_page_size,
  pub readonly nodes_touched: Int = 0,
}
  claim @page.is_descending()
  claim if @unread is some(range) {
    not range.is_empty() and every key: K {
      @page.value(key) is none or (range.start is some(start) and key < start)
    }
  }

pub fn start_scan<K: Ordered + Copy + Owned, U: Update>(
  contents: Contents<K, U>,
  take range: Range<K>,
) -> Scan<K, U> {
  claim every entry: Entry<K, U.Value> {
    result.will_give(entry)
      == ((old range).covers(entry.key) and identical(contents.value(entry.key), some(entry.value)))
  }

  Scan {
    contents,
    unread: if range.is_empty() { none } else { range },
    page: Page.blank(Range { start: none, end: none }),
  }
}

pub Scan<K, U> is Iterator {
  // Inline, it needn't copy a key that its caller doesn't use.
  inline fn next(edit self) -> Entry<K, U.Value>? {
    // It gives the least of the entries that were still to come, and keeps all the others.
    claim if result is some(given) { (old self).will_give(given) }
    claim every entry: Entry<K, U.Value> {
      if (old self).will_give(entry) { result is some(given) and given.key <= entry.key }
    }

    claim every entry: Entry<K, U.Value> {
      @will_give(entry)
        == ((old self).will_give(entry) and result is some(given) and given.key < entry.key)
    }

    loop {
      invariant every entry: Entry<K, U.Value> { @will_give(entry) == (old self).will_give(entry) }

      if take @page.next() is some(entry) { return entry }
      if @unread is none { return none }
      @read_page()
    }
  }
}

// Replaces a page that has given all of its entries.
fn Scan.read_page(edit self) {
  proved require every key: K { @page.value(key) is none }
  claim every entry: Entry<K, U.Value> { @will_give(entry) == (old self).will_give(entry) }

  range = @unread.take() else return
  @page = @contents.first_page(range, @next_page_size, edit @nodes_touched)
  @unread = range.after(@page.range)
  @next_page_size = min(@next_page_size * page_growth, max_page_size)
}

// Whether an entry is still to come.
pub spec fn Scan.will_give(self, entry: Entry<K, U.Value>) -> Bool {
  identical(@page.value(entry.key), some(entry.value))
    or (@unread is some(range)
      and range.covers(entry.key)
      and identical(@contents.value(entry.key), some(entry.value)))
}
