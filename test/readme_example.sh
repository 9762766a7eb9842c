#!/bin/sh
# README.md's examples, pasted into a separate program, run as shown.
. test/importers/setup.sh

new_program example
allow_files
readme_block stet 1 > src/main.stet
readme_block text 1 | expect_output
test "$(wc -c < july.strikes)" -eq 112

# README.md says that it's this file, which the project checks with its own code.
as_importer examples/basic.stet | diff - src/main.stet

readme_block stet 2 > src/main.stet
readme_block text 2 | expect_output
as_importer examples/nearest.stet | diff - src/main.stet

readme_block stet 3 > src/main.stet
readme_block text 3 | expect_output
test -e "$(readme_says '\.season')"
as_importer examples/merge.stet | diff - src/main.stet
