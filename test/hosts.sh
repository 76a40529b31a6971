#!/bin/sh
set -eu
# Builds the library for C, and runs the callers in hosts/c. It runs in the package's folder.

stet build --lib c deferlog.stet -o dist/c
flags="-std=c11 -O2 -Wall -Wextra -Werror -Idist/c -Iinclude"

# The library needs no random bytes. It imports a way to get them if any of its code has a Map or a Set.
imports=$(nm -u dist/c/libdeferlog.a)
if echo "$imports" | grep -E 'stet_seed|entropy|rand'; then
  echo "the library can ask for random bytes"; exit 1
fi

for source in hosts/c/test_*.c; do
  program="dist/$(basename "$source" .c)"
  cc $flags -fsanitize=address,undefined -fno-sanitize-recover=all \
    "$source" hosts/c/no_random_bytes.c dist/c/deferlog_rt.c dist/c/libdeferlog.a -pthread -lm -o "$program"
  "$program"
done

# Without an optimizer, the macros choose an export as the program runs.
cc $flags -O0 hosts/c/test_short_calls.c dist/c/libdeferlog.a -pthread -lm -o dist/unoptimized
dist/unoptimized

# This one is timed, so it has no sanitizer.
cc $flags hosts/c/large_traces.c dist/c/libdeferlog.a -pthread -lm -o dist/large_traces
dist/large_traces

# An argument that can't be packed exactly doesn't compile, even with warnings off.
compiles() {
  printf '#include "deferlog_macros.h"\nvoid f(void *b, %s x) { DEFERLOG_PACK(b, 99, 0, x); }\n' "$1" |
    cc -w -Idist/c -Iinclude -fsyntax-only -xc - 2>/dev/null
}
compiles "long long"
for type in "long double" "__int128" "deferlog_Bytes"; do
  if compiles "$type"; then echo "an argument of type $type compiled"; exit 1; fi
done

# The first column is the time.
cc $flags hosts/c/demo.c dist/c/libdeferlog.a -pthread -lm -o dist/demo
dist/demo > dist/demo.out
cut -f2 dist/demo.out | diff hosts/c/demo.expected -

# The benchmark and the load are built here, and timed by hand. A little of the load is run too.
cc $flags hosts/c/bench.c dist/c/libdeferlog.a -pthread -lm -o dist/bench
python3 hosts/c/make_load.py > dist/c/load_calls.h
cc $flags hosts/c/load.c dist/c/libdeferlog.a -pthread -lm -o dist/load
dist/load 100000 20000
