#!/bin/sh
# Whenever its link is switched, a merge of twenty million strikes adds to one archive or to none.
set -e
folder=$(mktemp -d)
trap 'rm -r "$folder"' EXIT
stet build bench/merges.stet -o "$folder/merges"
cd "$folder"

# Saves $2 of the demo's strikes under the name $1.
simulate() {
  "$PROGRAM" . --lookups 0 --strikes "$2" > /dev/null
  mv storms.strikes "$1"
}

simulate delivery 20000000
simulate own-2026 4
simulate own-2027 2
mkdir 2026 2027
for season in 2026 2027; do
  cp own-$season merged-$season
  start=$(date +%s%N)
  ./merges . archives merged-$season delivery > /dev/null
  milliseconds=$((($(date +%s%N) - start) / 1000000))
done

seasons_are() { cmp -s 2026/s "$1-2026" && cmp -s 2027/s "$2-2027"; }

for delay in 0 $(shuf -r -n 19 -i 0-$milliseconds); do
  cp own-2026 2026/s
  cp own-2027 2027/s
  ln -sfn 2026 current
  ln -s 2027 next
  (sleep "${delay}e-3" && mv -T next current) &
  if ./merges . archives current/s delivery > report 2>&1; then is_merged=true; else is_merged=false; fi
  wait $!
  echo "switched after $delay ms: $(head -n 1 report)"
  if $is_merged; then
    seasons_are merged own || seasons_are own merged
  else
    grep -q 'the target changed' report
    seasons_are own own
  fi

  test -z "$(ls -A 2026/ 2027/ | grep saving)"
done
