#!/bin/sh
set -eu
# Builds the benchmark and the load in dist/speed, to be timed by hand, and runs a little of the load.

work=dist/speed
. test/c/build.sh

build bench test/speed/bench.c
python3 test/speed/make_load.py > "$work/c/load_calls.h"
build load test/speed/load.c
"$work/load" 100000 20000
