#!/bin/sh
# Follows README.md's first example as a new user would, and compares what it prints.
set -eu

package=$PWD
work=$(mktemp -d)
trap 'rm -rf "$work"' EXIT

# Takes a language and a number, and prints that block of README.md.
block() {
  awk -v fence="\`\`\`$1" -v wanted="$2" '
    /^```/ { is_inside = ($0 == fence && ++count == wanted); next }
    is_inside
  ' "$package/README.md"
}

cd "$work"
ln -s "$package" distinctsince
eval "$(block sh 1)"
block stet 1 > src/main.stet
eval "$(block sh 2)" > "$work/printed"
block text 1 | diff - "$work/printed"
