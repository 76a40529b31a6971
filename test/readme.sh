#!/bin/sh
set -eu
# Runs README.md's example by its own commands, in a copy of the sources. It has to print just what's shown.

# Prints the example's blocks that are in this language.
blocks() {
  awk -v opening='```'"$1" '
    /^## / { in_example = $0 == "## An example" }
    /^```/ { in_block = in_example && $0 == opening; next }
    in_block' README.md
}

work=$(mktemp -d)
trap 'rm -rf "$work"' EXIT
cp -R ./*.stet hosts include plain proofs rules "$work"
blocks c > "$work/app.c"
blocks sh > "$work/commands"
blocks text > "$work/shown"

cd "$work"
sh -e commands > printed
test -s shown
diff shown printed
