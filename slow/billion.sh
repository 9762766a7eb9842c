#!/bin/sh
# The full billion. Set PROGRAM to the built demo. It needs 33 GB of disk under TMPDIR.
set -e
folder=$(mktemp -d)
trap 'rm -r "$folder"' EXIT

"$PROGRAM" "$folder" --strikes 1000000000
test "$(wc -c < "$folder/storms.strikes")" -gt 16000000000
