#!/bin/sh
# Counts visits for 100 sites, one after another, and deletes each site's keys by range. The maps
# are all kept, so the program's peak memory shows whether the keys were freed.
set -e
mkdir -p tmp/memory
cat > tmp/memory/sites.stet <<'END'
import deferred { DeferredMap, Entry, Limits, Update }
import unix

data Add { amount: Int }

Add is Update {
  Value = Int

  fn apply(self, take count: Int?) -> Int? { (count else 0) + @amount }
}

fn page(number: Int) -> Text { number.zero_pad(200) }

fn main() -> u8 {
  [buffer, deleted] = Env.args() else panic("it takes a buffer's limit and what to delete")
  limits = if buffer.to_int() is some(size) { Limits { buffer: size } } else { Limits {} }
  pages = List.filled_by(20_000, number => page(number))
  var sites = List<DeferredMap<Text, Add>>()
  for _ in 0..100 {
    var visits = DeferredMap<Text, Add>.new(limits)
    for visit in 0..180_000 { visits.update(pages[visit / 3 % 20_000], Add { amount: 1 }) }
    if deleted == "all" {
      visits.delete_range(none, none)
    } else if deleted == "slices" {
      for start in 0..20_000 by 500 { visits.delete_range(page(start), page(start + 500)) }
    } else {
      visits.delete_range(page(10), none)
    }

    sites.push(visits)
  }

  kept = List.filled_by(10 * Int(deleted == "all-but-ten"), n => Entry { key: page(n), value: 9 })
  if sites.any(visits => visits.scan().list() != kept) { panic("a scan gave the wrong entries") }
  :ok(_, _, peak) = Process.resource_usage() else panic("the peak memory is known")
  Console.print("buffer {buffer}, deleting {deleted}: a peak of {peak / 1_000_000} MB")
  if peak < 40_000_000 { 0 } else { 1 }
}
END
stet build tmp/memory/sites.stet -o tmp/memory/sites
for buffer in default 256; do
  for deleted in all slices all-but-ten; do
    tmp/memory/sites "$buffer" "$deleted"
  done
done
