#!/bin/sh
set -eu
# Builds the viewer, and runs the tests in test/viewer, which do things to its file and its output.
# Any arguments go to unittest, as in `-k ring`.

work=$(mktemp -d)
trap 'rm -rf "$work"' EXIT
stet build --lib c deferlog.stet -o "$work/c"

build() {
  cc -std=c11 -O2 -Wall -Wextra -Werror -I"$work/c" -Iinclude "$@" "$work/c/libdeferlog.a" -pthread -lm
}
build hosts/c/view.c hosts/c/no_random_bytes.c -o "$work/view"
build hosts/c/view.c -o "$work/view_by_64" -DWINDOW_SIZE=64 -fsanitize=address,undefined -fno-sanitize-recover=all
build hosts/c/record_ring.c -o "$work/record_ring"

tests=$PWD/test/viewer
cd "$work"
python3 -B -m unittest discover -s "$tests" "$@"
