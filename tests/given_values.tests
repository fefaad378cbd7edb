// An update is only ever given the value that its key would have had if each write had been applied
// at once, in order. Otherwise a valid one could panic.

import deferred { DeferredMap, Entry, Limits, Update }

data Spend { amount: u64 }

Spend is Update {
  Value = u64

  fn apply(self, take left: u64?) -> u64? { (left else 0) - @amount }
}

const sample_limits: List<Limits> = [
  Limits {},
  Limits { buffer: 16 },
  Limits { buffer: 0, fanout: 3, leaf: 2 },
  Limits { buffer: 1, fanout: 3, leaf: 2 },
  Limits { buffer: 16, fanout: 3, leaf: 2 },
]

fn quotas_of_ten(last_key: Int) -> DeferredMap<Int, Spend> {
  var quotas = DeferredMap<Int, Spend>.new(each(sample_limits))
  for key in 1..=last_key { quotas.put(key, 10) }
  quotas.flush()
  quotas
}

fn entry(key: Int, value: u64) -> Entry<Int, u64> { Entry { key, value } }

test "last passes a key that was spent from and then deleted by range" {
  var quotas = quotas_of_ten(3)
  quotas.update(3, Spend { amount: 1 })
  quotas.delete_range(3, 4)
  expect quotas.last() == entry(2, 10) and quotas.lookup_last().entry == entry(2, 10)
  expect quotas.last(3, 4) is none and quotas.lookup_last(3, 4).entry is none

  quotas.put(3, 7)
  quotas.update(3, Spend { amount: 2 })
  expect quotas.last() == entry(3, 5)
}

test "last passes many deleted keys that updates and a range update spent from" {
  set_time_limit(120s)
  var quotas = quotas_of_ten(10_000)
  for key in 9981..=10_000 { quotas.update(key, Spend { amount: 4 }) }
  quotas.update_range(9971, none, Spend { amount: 6 })
  quotas.delete_range(9981, none)
  expect quotas.last() == entry(9980, 4)
}
