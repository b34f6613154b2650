#!/bin/sh
# Runs the longest routine through the built program, $PROGRAM, at the highest tuning, and ends it
# with the stop that takes longest to settle. The WAV is 4 GB, and takes a few minutes.
set -eu

sizes=$("$PROGRAM" '86400 pirouettes in 6 hours' --root 880 --chord minor --gurgle 100 -o - | {
  dd bs=1 skip=40 count=4 2> /dev/null | od -An -tu4
  wc -c
})

set -- $sizes
test "$1" = "$2"
test "$1" -gt $((6 * 3600 * 48000 * 4))
