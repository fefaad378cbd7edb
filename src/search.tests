test "each query gets the number of items before it" (unsorted: List<u8>, queries: List<u8>) {
  items = unsorted.sorted()
  counts = count_before_each(items.size, queries, (at, query) => items[at] < query)
  expect counts == queries.map(query => items.count(item => item < query))
}

test "a single search gets it too, wherever its query falls" {
  size = each(0..60)
  for count in 0..=size {
    expect count_before(size, at => at < count) == count
    expect count_before_uncached(size, at => at < count) == count
  }
}
