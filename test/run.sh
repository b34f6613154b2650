#!/bin/sh
# Tests the files and exit codes of the built program, $PROGRAM. It runs in an empty folder.
set -eu

routine='two cartwheels, a pirouette and a sudden stop'
"$PROGRAM" "$routine"
"$PROGRAM" "$routine" -o - | cmp - dizzy.wav

code=0
"$PROGRAM" "$routine" -o missing/out.wav 2> err || code=$?
test "$code" = 1
grep -q 'no such file or folder' err
