// Times a busy site's counters and activity logs, in five maps at the default limits. Name one of
// them as an argument to run it alone, which also shows its own peak memory.

import deferred { DeferredMap, Update }
import random { Rng }

const write_count = 10_000_000
const writes_per_get = 100
const writes_per_scan = 1000
const short_scan_size = 20

data Add { amount: Int }

Add is Update {
  Value = Int

  fn apply(self, take count: Int?) -> Int? { (count else 0) + @amount }
}

data Event { time: u32, action: u32 }

Event is Update {
  Value = List<Event>

  fn apply(self, take log: List<Event>?) -> List<Event>? {
    var events = log else List<Event>()
    events.push(self)
    events
  }
}

// Draws a number below `count`, where the nth most popular comes up in proportion to 1 / n. The
// popular ones are scattered among the rest.
fn popular(edit rng: Rng, count: Int) -> Int {
  rank = (rng.float() * F64(count).ln()).exp().to_int() else panic("it's at most `count`")
  rank * 48_271 % count
}

// Makes the reads that are due after a write, and mixes what they find into a checksum.
fn read_after<K: Key + Ordered + Copy + Owned, U: Update>(
  write: Int,
  map: DeferredMap<K, U>,
  any_key: fn() -> K,
  measure: fn(U.Value) -> Int,
  edit checksum: Int,
) {
  if write % writes_per_get == 0 and map.get(any_key()) is some(value) {
    checksum = checksum *% 31 +% measure(value)
  }

  if write % writes_per_scan == 0 {
    var seen = 0
    for entry in map.scan(any_key()) {
      checksum = checksum *% 31 +% measure(entry.value)
      seen += 1
      if seen == short_scan_size { break }
    }
  }

  if write == write_count {
    for entry in map.scan() { checksum = checksum *% 31 +% measure(entry.value) }
  }
}

fn count_pages() -> Int {
  page_count = 1_000_000
  var pages = DeferredMap<Text, Add>.new(), rng = random.new(1), checksum = 0
  for write in 1..=write_count {
    pages.update("/site/page/{popular(edit rng, page_count)}", Add { amount: 1 })
    read_after(write, pages, () => "/site/page/{rng.below(page_count)}", n => n, edit checksum)
  }

  checksum
}

fn count_ids() -> Int {
  id_count = 5_000_000
  var ids = DeferredMap<Int, Add>.new(), rng = random.new(2), checksum = 0
  for write in 1..=write_count {
    ids.update(rng.below(id_count), Add { amount: 1 })
    read_after(write, ids, () => rng.below(id_count), n => n, edit checksum)
  }

  checksum
}

fn log_users() -> Int {
  user_count = 200_000
  var logs = DeferredMap<Int, Event>.new(), rng = random.new(3), checksum = 0
  for write in 1..=write_count {
    logs.update(popular(edit rng, user_count), Event { time: u32(write), action: u32(write % 7) })
    read_after(
      write,
      logs,
      () => rng.below(user_count),
      log => log.size + log[log.size / 2].time,
      edit checksum,
    )
  }

  checksum
}

fn count_metrics() -> Int {
  (metric_count, writes_per_minute, minutes_kept) = (100_000, 10_000, 60)
  var metrics = DeferredMap<(Int, Int), Add>.new(), rng = random.new(4), checksum = 0
  for minute in 0..write_count / writes_per_minute {
    expired = minute - minutes_kept
    if expired >= 0 { metrics.delete_range((expired, 0), (expired + 1, 0)) }

    for n in 1..=writes_per_minute {
      metrics.update((minute, rng.below(metric_count)), Add { amount: 1 })
      read_after(
        minute * writes_per_minute + n,
        metrics,
        () => (minute - rng.below(min(minute + 1, minutes_kept)), rng.below(metric_count)),
        count => count,
        edit checksum,
      )
    }
  }

  checksum
}

fn spend_quotas() -> Int {
  (user_count, writes_per_hour) = (1_000_000, 1_000_000)
  var quotas = DeferredMap<Int, Add>.new(), rng = random.new(5), checksum = 0
  for write in 1..=write_count {
    quotas.update(popular(edit rng, user_count), Add { amount: -1 })
    if write % writes_per_hour == 0 { quotas.update_range(none, none, Add { amount: 100 }) }
    read_after(write, quotas, () => rng.below(user_count), n => n, edit checksum)
  }

  checksum
}

fn timed(name: Str, load: fn() -> Int) {
  if Env.args().first() is some(wanted) and wanted != name { return }
  start = Clock.monotonic()
  Console.print("{name}: checksum {load()}")
  Log.line("{name} took {(Clock.monotonic() - start).ms()} ms")
}

fn main() {
  timed("pages", count_pages)
  timed("ids", count_ids)
  timed("users", log_users)
  timed("metrics", count_metrics)
  timed("quotas", spend_quotas)
}
