#!/bin/sh
set -eu
# Builds the viewer, and checks what it prints for traces that C has saved.

work=$(mktemp -d)
trap 'rm -rf "$work"' EXIT
. test/c/build.sh
build view $sanitizers hosts/c/view.c
build save_pieces $sanitizers test/viewer/save_pieces.c
cd "$work"

# Takes the exit code and the lines that the file `trace` has to give, whether or not it's piped.
options=
shows() {
  expected=$1
  shift
  for line in "$@"; do printf '%b\n' "$line"; done > expected
  for path in trace /dev/stdin; do
    code=0
    cat trace | ./view $options $path > out 2> errors || code=$?
    diff expected out
    diff /dev/null errors
    [ "$code" = "$expected" ] || { echo "it exited with $code after: $*"; exit 1; }
  done
}

./save_pieces A E1 E2 E3 > trace
shows 0 '0\tstarted' '1500\tbrake 2 engaged' \
  '18446744073709551615\tleft conv[...9 bytes cut] stalled at +12.50 mm, tick 18446744073709551615'

: > trace
shows 0

./save_pieces A E2 B F2 E2 > trace
shows 0 '1500\tbrake 2 engaged' '1500\tbrake 2 released' '1500\tbrake 2 engaged'

./save_pieces B E2 A E2 > trace
shows 1 '1500\t<raw record, format 1: table not in trace> signed 2' '1500\tbrake 2 engaged'

{ head -c 4096 /dev/zero; ./save_pieces A E1; } > trace
shows 1 '-\t<damaged trace: 4096 bytes at offset 0>' '0\tstarted'

{ ./save_pieces A E1; ./save_pieces E3 | head -c 1; ./save_pieces B F2; } > trace
shows 1 '0\tstarted' '-\t<damaged trace: 1 byte at offset 175>' '1500\tbrake 2 released'

./save_pieces damaged C gap faulty damaged > trace
shows 0 '3\t<raw record: damaged> 01 00 00' '1\t<raw record, format 0: no such format>' \
  '2\t<raw record, format 1: bad conversion at offset 0> signed 2' '3\t<raw record: damaged> 01 00 00'

options='--limit 64'
{ head -c 4096 /dev/zero; ./save_pieces D path; } > trace
shows 1 '-\t<damaged trace: 4096 bytes at offset 0>' \
  '1500\taxis 7: cannot open /var/lib/conveyor/calibration/l[...line cut]'

./save_pieces path A E3 > trace
shows 1 '1500\t<raw record, format 1: table not in trace> signed 7[...line cut]' \
  '18446744073709551615\tleft conv[...9 bytes cut] stalled at +12.50 mm, tic[...line cut]'

./save_pieces D path > trace
for options in '--limit 64' '--limit 000000000000000000000064'; do
  shows 0 '1500\taxis 7: cannot open /var/lib/conveyor/calibration/l[...line cut]'
done
for options in '' '--limit 76' '--limit 1000000000'; do
  shows 0 '1500\taxis 7: cannot open /var/lib/conveyor/calibration/left/encoder-offsets.table'
done

# Takes the start of the message, where to print, and the viewer's arguments.
fails() {
  message=$1 out=$2 code=0
  shift 2
  ./view "$@" > "$out" 2> errors || code=$?
  [ "$code" = 2 ] && [ ! -s "$out" ] && grep -q "^$message" errors ||
    { echo "view $* exited with $code"; cat errors; exit 1; }
}

fails "view: can't read missing: " out missing
fails "view: can't read c: " out c
fails "usage: " out
fails "usage: " out trace trace
fails "view: can't print " /dev/full trace

# The last two are 64 more than 2^32 and 2^64.
for limit in 63 -64 64k 1000000001 0 '' +64 ' 64' '64 ' 0x40 64.0 4294967360 18446744073709551680; do
  fails "view: the limit " out --limit "$limit" trace
done
fails "usage: " out --limit
fails "usage: " out --limit 64
fails "usage: " out --limit trace
fails "usage: " out trace --limit 64
fails "usage: " out --limit 64 --limit 64 trace
fails "view: can't read missing: " out --limit 64 missing
