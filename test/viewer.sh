#!/bin/sh
set -eu
# Builds the viewer, and runs the tests in test/viewer. Any arguments go to unittest, as in `-k ring`.

work=$(mktemp -d)
trap 'rm -rf "$work"' EXIT
. test/c/build.sh

# The first is as a user builds it. The last reads a file in parts of 64 bytes.
build view hosts/c/view.c test/c/no_random_bytes.c
build view_sanitized $sanitizers hosts/c/view.c
build view_by_64 $sanitizers -DWINDOW_SIZE=64 hosts/c/view.c

build save_pieces $sanitizers test/viewer/save_pieces.c
build record_ring test/viewer/record_ring.c

tests=$PWD/test/viewer
cd "$work"
python3 -B -m unittest discover -s "$tests" "$@"
