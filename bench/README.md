# What the map costs

These times are from one machine, at the default limits. To measure your own, build a benchmark from
the project's top, as in `stet build bench/main.stet -o tmp/bench`, and run it. Nothing checks them.

## Updates and reads

bench/main.stet makes ten million updates to counters, in this map and in lib's `SortedMap`. These
are nanoseconds for each call:

| Keys | `update` | `SortedMap` | `get` | `SortedMap` |
|-|-:|-:|-:|-:|
| Random, below 1,000 | 15 | 30 | 85 | 35 |
| Random, below a million | 35 | 440 | 740 | 380 |
| Random, below a billion | 60 | 1,280 | 1,700 | 960 |
| Ascending | 40 | 70 | 120 | 45 |

bench/site.stet has a busy site's five maps. Each takes ten million writes, with a `get` for every
hundred, a short scan for every thousand and a full scan at the end. The times include making keys.

| Map | Seconds | Peak memory |
|-|-:|-:|
| Counters for a million pages, under text keys | 2.6 | 61 MB |
| Counters for five million ids | 0.8 | 103 MB |
| Logs for 200,000 users | 0.9 | 126 MB |
| Counters by minute and metric, kept for an hour | 0.6 | 17 MB |
| Quotas for a million users, all topped up ten times | 0.8 | 22 MB |

## Range updates

bench/halving.stet times range updates over a million keys. Here it makes ten million counts of 1,
and halves every counter after each million. The times are in seconds, and those in brackets are for
the same job done by a scan and an update for each key.

| The counts go to | Whole numbers | Text keys |
|-|-:|-:|
| Random keys | 0.5 (1.2) | 3.4 (7.4) |
| Mostly a few popular keys | 0.5 (0.7) | 2.0 (3.3) |
| Each key in turn | 0.4 (1.7) | 1.3 (5.0) |

Here it repeats an update of the whole map, with no other writes:

| | Whole numbers | Text keys |
|-|-:|-:|
| A call that only waits | 25 µs | 55 µs |
| The longest call, if each adds 1 | 55 ms | 65 ms |
| The longest call, if each halves and removes about 30,000 keys | 130 ms | 370 ms |
| A `get`, with none waiting and with 31 | 0.2 and 0.6 µs | 1.6 and 2.8 µs |
| Summing a whole scan, with none waiting and with 31 | 2 and 26 ms | 5 and 30 ms |

The longest call is every 32nd. It fills all of the batches at once, and so applies 32 updates to
every key. That grows with the map, to about 3 seconds for 50 million whole numbers. If an idle map
can't pause for that long, `flush` after each range update, which takes about 5 ms to add 1 to a
million counters.

The write that finds range updates overdue pauses to apply them. Here they cover the whole map, and
the later writes all go to one key:

| The longest write | Whole numbers | Text keys |
|-|-:|-:|
| With one overdue, which adds 1 | 4 ms | 6 ms |
| With one overdue, which removes half of the keys | 14 ms | 35 ms |
| With 31 overdue, which each remove about 30,000 | 120 ms | 380 ms |

So the longest pause measured for a million keys is 380 ms. It too grows with the map. For 50
million whole numbers, those three take 0.2, 0.7 and 6 seconds.

The benchmark also counts each minute of 10,000 days, and halves each day once it's ten days old.
That takes 0.6 seconds by range updates, and 2.0 by a scan and an update for each key.

## The last entry of a range

bench/last.stet times `last` in maps of a million keys, at the default limits. The times are in
microseconds, and those in brackets are for a `get` of the same key.

| | Whole numbers | Pairs of user and time | Text keys |
|-|-:|-:|-:|
| The newest key of a log | 0.2 (0.1) | 0.2 (0.1) | 0.5 (0.2) |
| Below a random key, after a flush | 0.4 (0.3) | 0.6 (0.4) | 1.8 (1.4) |
| Below a random key, with 180,000 updates waiting | 1.2 (0.6) | 2.1 (1.3) | 7.2 (3.6) |
| Past 500 waiting removals | 13 | 14 | 40 |
| Past a million keys that a waiting range update removes | 12,000 | 16,000 | 39,000 |
