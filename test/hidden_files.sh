#!/bin/sh
# Killed saves' hidden files are removed as README.md says, and one that's in use is spared.
. test/importers/setup.sh

new_program shared_archive
allow_files
as_importer testing/programs/shared_archive.stet > src/main.stet
clearing=$(readme_says 'file_changes\.')
grep -qF "$clearing" src/main.stet
stet build
shared_archive=$PWD/tmp/main
mkdir archives
cd archives
"$shared_archive" create

# Starts a save, and waits until it's writing its hidden file.
hold() {
  "$shared_archive" hold "$1" &
  for _ in $(seq 600); do [ -e "$1" ] || sleep 0.05; done
}

expect_hidden() { test "$(ls -A | grep -c 'saving~$')" -eq "$1"; }

# Kills that many saves, while they're all writing.
kill_saves() {
  killed=
  for mark in $(seq "$1"); do
    hold "$mark"
    killed="$killed $!"
  done

  kill -9 $killed
  wait
  rm $(seq "$1")
  expect_hidden "$1"
}

for next in create 'deliver 1'; do
  kill_saves 1
  "$shared_archive" $next
  expect_hidden 0
done

for count in 2 4; do
  kill_saves $count
  hold living
  "$shared_archive" clear
  expect_hidden 1
  rm living
  wait $!
  test "$(ls -A | LC_ALL=C sort | xargs)" = '.storm.lock storm'
done
