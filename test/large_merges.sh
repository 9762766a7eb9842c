#!/bin/sh
# Merges of the demonstration's twenty million strikes give a save's bytes, in under 100 MB.
set -e
folder=$(mktemp -d)
trap 'rm -r "$folder"' EXIT
stet build bench/merges.stet -o "$folder/merges"
cd "$folder"
./merges . simulate 20000000

# The arguments are the target to start from, the right result, the counts, and what to deliver.
expect_merge() {
  start=$1 result=$2 counts=$3 how=$4
  shift 4
  cp "$start" target
  ./merges . "$how" target "$@" > report
  echo "$start, with $how from $1: $(tail -n 1 report)"
  cmp target "$result"
  grep -q "{ $counts }" report
  test "$(sed -n 's/.* s, \([0-9]*\) MB/\1/p' report)" -lt 100
}

echo "a save, to compare with: $(./merges . save target storms-then-late)"
expect_merge storms storms-then-late 'kept: 20000000, dropped: 0, added: 100000' batches late
expect_merge late late-then-storms 'kept: 100000, dropped: 0, added: 20000000' batches storms
expect_merge empty storms 'kept: 0, dropped: 0, added: 20000000' archives day-*
expect_merge empty storms 'kept: 0, dropped: 0, added: 20000000' archives sensor-*
