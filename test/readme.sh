#!/bin/sh
# Follows README.md's steps from an empty folder for each of its examples, and checks that the
# program prints what README.md shows, both then and once it's released.
set -eu

package=$PWD
work=$(mktemp -d)
trap 'rm -rf "$work"' EXIT

# Prints README.md's code block in the language $1 that has the number $2.
block() {
  awk -v fence="\`\`\`$1" -v wanted="$2" '
    /^```/ { is_inside = $0 == fence && ++count == wanted; next }
    is_inside
  ' "$package/README.md"
}

count=$(grep -c '^```stet$' README.md)
for number in $(seq "$count"); do
  echo "example $number"
  mkdir "$work/example$number"
  cd "$work/example$number"
  ARGLIST=$package sh -ec "$(block sh 1)"
  block stet "$number" > src/main.stet
  block text "$number" > "$work/expected"
  sh -ec "$(block sh 2)" > "$work/printed"
  diff "$work/expected" "$work/printed"

  stet release
  out/main > "$work/printed"
  diff "$work/expected" "$work/printed"
done
