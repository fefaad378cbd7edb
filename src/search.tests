test "each query gets the number of items before it" (unsorted: List<u8>, queries: List<u8>) {
  items = unsorted.sorted()
  counts = count_before_each(items.size, queries, (at, query) => items[at] < query)
  expect counts == queries.map(query => items.count(item => item < query))
}
