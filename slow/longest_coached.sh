#!/bin/sh
# Has the built program, $PROGRAM, coach a routine that leaves only a second of the six hours. The
# WAV is 4 GB, and takes a few minutes.
set -eu

told=$(mktemp)
trap 'rm -f "$told"' EXIT
bytes=$("$PROGRAM" 'spin for 21599 seconds' --coach -o - 2> "$told" | wc -c)

test "$bytes" -gt $((6 * 3600 * 48000 * 4))
grep -q '^Coach: added "2.00 fast pirouettes right"' "$told"
