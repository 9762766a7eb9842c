#!/bin/sh
# Programs that merge at the same time lose no strikes, and one that's killed blocks nobody.
set -e
folder=$(mktemp -d)
trap 'rm -r "$folder"' EXIT
shared_archive=$folder/shared_archive
stet build testing/programs/shared_archive.stet -o "$shared_archive"
mkdir "$folder/archives"
cd "$folder/archives"

"$shared_archive" create
"$shared_archive" list > ../expected

deliver_25() {
  seq 0 40 960 | sed "s/\$/ $1/" >> ../expected
  "$shared_archive" deliver "$1" &
}

expect_strikes() {
  "$shared_archive" list | sort > ../found
  sort ../expected | diff - ../found
  test "$(wc -l < ../found)" -eq "$1"
}

for owner in 1 2 3 4 5 6 7 8; do
  deliver_25 $owner
  programs="$programs $!"
done
for program in $programs; do wait "$program"; done
expect_strikes 204

cp storm ../before
"$shared_archive" stall &
stalled=$!
for _ in $(seq 300); do [ -e stalled ] || sleep 0.1; done
expect_strikes 204  # A reader doesn't wait for the merge.
kill -9 $stalled
wait $stalled || true
rm stalled
cmp storm ../before

deliver_25 9
wait $!
expect_strikes 229
test "$(ls -A | LC_ALL=C sort | xargs)" = '.storm.lock storm'
test ! -s .storm.lock
