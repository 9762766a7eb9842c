#!/bin/sh
# README.md's example, pasted into a separate program, runs as shown.
. test/importers/setup.sh

new_program example
allow_files
readme_block stet > src/main.stet
readme_block text | expect_output
test "$(wc -c < july.strikes)" -eq 112

# README.md says that it's this file, which the project checks with its own code.
as_importer examples/basic.stet | diff - src/main.stet
