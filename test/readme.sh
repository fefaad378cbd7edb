#!/bin/sh
# Runs each of README.md's examples, and compares what it prints with the quoted lines in its
# "This prints" comment.
set -e
rm -rf tmp/readme
mkdir -p tmp/readme
sed 's|^import trees/deferred|import deferred|' README.md | awk '
  /^```$/ { file = "" }
  file { print > file }
  /^```stet$/ { file = "tmp/readme/example_" ++count ".stet" }
'
for example in tmp/readme/*.stet; do
  stet run "$example" > tmp/readme/printed.txt
  grep '// This prints' "$example" | grep -o '"[^"]*"' | tr -d '"' | diff - tmp/readme/printed.txt
done
