#!/bin/sh
set -eu
# Runs the C tests and the demo, and leaves them in dist/.

work=dist
. test/c/build.sh

# The library needs no random bytes. It imports a way to get them if any of its code has a Map or a Set.
imports=$(nm -u dist/c/libdeferlog.a)
if echo "$imports" | grep -E 'stet_seed|entropy|rand'; then
  echo "the library can ask for random bytes"; exit 1
fi

for source in test/c/test_*.c; do
  program=$(basename "$source" .c)
  build "$program" $sanitizers "$source" test/c/no_random_bytes.c dist/c/deferlog_rt.c
  "dist/$program"
done

# Without an optimizer, the macros choose an export as the program runs.
build unoptimized -O0 test/c/test_short_calls.c
dist/unoptimized

# This one is timed, so it has no sanitizer.
build large_traces test/c/large_traces.c
dist/large_traces

# An argument that can't be packed exactly doesn't compile, even with warnings off.
compiles() {
  printf '#include "deferlog_macros.h"\nvoid f(void *b, %s x) { DEFERLOG_PACK(b, 99, 0, x); }\n' "$1" |
    cc -w -Idist/c -Iinclude -fsyntax-only -xc - 2>/dev/null
}
compiles "long long"
for type in "long double" "__int128" "deferlog_Bytes"; do
  if compiles "$type"; then echo "an argument of type $type compiled"; exit 1; fi
done

# The first column is the time.
build demo hosts/c/demo.c
dist/demo > dist/demo.out
cut -f2 dist/demo.out | diff test/c/demo.expected -
