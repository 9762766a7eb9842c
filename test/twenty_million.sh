#!/bin/sh
# The spec's demonstration, at full size. The demo fails if any lookup is wrong.
set -e
folder=$(mktemp -d)
trap 'rm -r "$folder"' EXIT

"$PROGRAM" "$folder" --compare > "$folder/report"
cat "$folder/report"
grep -q 'saved 20,000,000 strikes' "$folder/report"
test "$(grep -c '^1,000,000 lookups .* were all right' "$folder/report")" = 3
test "$(sed -n 's/^The worst prediction was off by \([0-9]*\),.*/\1/p' "$folder/report")" -le 32

# The index adds less than 0.5% to the records.
size=$(wc -c < "$folder/storms.strikes")
test "$size" -gt 320000000
test "$size" -lt 321600000

# The nearest strikes to a million moments agree with a binary search, in the file and in memory.
stet build bench/nearest.stet -o "$folder/nearest"
"$folder/nearest" "$folder/storms.strikes" > "$folder/report"
cat "$folder/report"
test "$(grep -c '^1,000,000 nearest strikes .* were all right' "$folder/report")" = 2
