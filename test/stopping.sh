#!/bin/sh
# README.md's advice for letting other tasks run is safe, whenever the task is stopped.
. test/importers/setup.sh

new_program stopped_merges
allow_files
as_importer testing/programs/stopped_merges.stet > src/main.stet
advice=$(readme_says 'tasks.uncanceled(')
grep -qF "${advice%…*}" src/main.stet
stet build
mkdir archives
cd archives
../tmp/main 1000 1
../tmp/main 20 20000000
