#!/bin/sh
# Has the built program, $PROGRAM, refuse the longest routine at a volume that would clip, and then
# make it at the volume that it advises. The WAV is 4 GB, and this takes several minutes.
set -eu

told=$(mktemp)
trap 'rm -f "$told"' EXIT
bytes_at() {
  "$PROGRAM" '86400 pirouettes in 6 hours' --gurgle 100 --volume "$1" -o - 2> "$told" | wc -c
}

test "$(bytes_at 400)" = 0
limit=$(sed -n 's/.*would clip above \([0-9]*\),.*/\1/p' "$told")
test "$(bytes_at "$limit")" -gt $((6 * 3600 * 48000 * 4))
grep -q '^Score: ' "$told"
