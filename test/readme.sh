#!/bin/sh
# Releases each of README.md's examples alone in a new project that has added the package, and
# checks that the program prints what README.md shows.
set -eu

package=$PWD
work=$(mktemp -d)
trap 'rm -rf "$work"' EXIT

# Prints README.md's code block in the language $1 that has the number $2.
block() {
  awk -v fence="\`\`\`$1" -v wanted="$2" '
    /^```/ { is_inside = $0 == fence && ++count == wanted; next }
    is_inside
  ' "$package/README.md"
}

count=$(grep -c '^```stet$' README.md)
for number in $(seq "$count"); do
  echo "example $number"
  mkdir -p "$work/$number/src"
  cd "$work/$number"
  head -n 1 "$package/package.stet" > package.stet
  block stet "$number" > src/main.stet
  block text "$number" > expected
  stet add "$package" tools/arglist
  stet release
  out/main > printed
  diff expected printed
done
