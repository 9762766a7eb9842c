# Helpers for scripts that use the package as its users do: from a separate program, outside the
# project. A package is held to rules there that the project's own programs aren't.
# The steps are read from README.md, so that it's README.md that they test.
set -e
project=$PWD
folder=$(mktemp -d)
trap 'rm -r "$folder"' EXIT

# Prints README.md's block of code number $2 in the language $1.
readme_block() {
  awk -v start="\`\`\`$1" -v wanted="$2" \
    '$0 == start && ++seen == wanted { inside = 1; next } inside && /^```/ { exit } inside' \
    "$project/README.md"
}

# Prints the first piece of inline code in README.md that starts with $1, and fails if there's none.
readme_says() {
  grep -o "\`$1[^\`]*\`" "$project/README.md" | head -n 1 | tr -d '`' | grep .
}

# Goes to a new, empty program named $1, and adds the package to it. As `stet new` makes it, it may
# access nothing.
new_program() {
  stet new "$folder/$1" tool empty
  cd "$folder/$1"
  command=$(readme_says 'stet add DIR ')
  package=${command#stet add DIR }
  stet add "$project" "$package"
}

# Prints the project's program $1 as it would be written outside, where it imports the package.
as_importer() {
  sed "s|^import strikes|import $package|" "$project/$1"
}

# Gives the program the permissions that README.md names for using files.
allow_files() {
  grant=$(readme_says 'may use ')
  limit=$(readme_says 'may edit ')
  awk -v grant="  $grant" -v limit="  $limit" \
    '{ print } /^package / { print grant } /^limits / { print limit }' package.stet > allowed
  mv allowed package.stet
}

# Builds and runs the program, which has to print exactly the standard input.
expect_output() {
  cat > expected
  stet build
  tmp/main > printed
  diff expected printed
}
