#!/bin/sh
# Runs the full benchmark, and compares what its reads find with what the map gave before it was
# tuned. The quotas' checksum is from a scan and an update for each key, in place of a range update.
set -e
stet build bench/site.stet -o tmp/site
tmp/site > tmp/site.txt
diff tmp/site.txt - <<END
pages: checksum -685375657976859015
ids: checksum 3718835809130650243
users: checksum -5003604141257929482
metrics: checksum -3244065349684552847
quotas: checksum 4891038290981919667
END
