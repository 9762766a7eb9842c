#!/bin/sh
# Separate programs can use all that the package offers, with the permissions that README.md names.
. test/importers/setup.sh

# Every public module compiles as a package, including any that's added later.
new_program modules > "$folder/added"
for file in $(grep -l '^pub module' "$project"/*.stet | sed 's|.*/||'); do
  module=${file%.stet}
  if [ "$module" = strikes ]; then echo "import $package"; else echo "import $package/$module"; fi
done > src/main.stet
echo 'fn main() {}' >> src/main.stet
stet check

# A program only needs permissions for the calls that it makes, but `stet add` says what all of the
# public calls would need. That's exactly what README.md asks for.
needed=$(sed -n 's/.* will need `\([^`]*\)`.*/\1/p' "$folder/added")
readme_says 'may use ' > asked
echo "$needed" | diff asked -

new_program in_memory
as_importer testing/programs/calls_in_memory.stet > src/main.stet
expect_output <<'END'
200: strike 1, at 250
901: none
nearest to 260: strike 1, offset -10
1 up to 4: [250, 250, 900]
an index and its records give the same bytes: true
batches: 1 kept, 1 added
archives: 8 strikes
END

new_program with_files
allow_files
as_importer testing/programs/calls_with_files.stet > src/main.stet
expect_output <<'END'
saved 112 bytes
251: strike 3, 45000 A at 900
1 up to 3: 24 bytes, ["12000 A at 250", "9000 A at 250"]
111 bytes: the archive is cut short
100, 250, 200: record 2 is earlier than the one before it
the old file is unchanged: true
encode gives the same bytes: true
so does an index and its records: true
a large file: strike 1001, 1001 A at 1002001
END
