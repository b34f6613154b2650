#!/bin/sh
# Tests the files and exit codes of the built program, $PROGRAM. It runs in an empty folder.
set -eu

routine='two cartwheels, a pirouette and a sudden stop'
"$PROGRAM" "$routine"
"$PROGRAM" "$routine" -o - | cmp - dizzy.wav

# Another run with the same seed gives the same file, and one with another seed replaces it.
"$PROGRAM" "$routine" --seed 7 -o seven.wav
"$PROGRAM" "$routine" --seed 7 -o - | cmp - seven.wav
"$PROGRAM" "$routine" --seed 1 -o seven.wav
cmp seven.wav dizzy.wav

# The volume is the same in a printed WAV, and one that would clip prints none of it.
"$PROGRAM" "$routine" --volume 150 -o loud.wav
"$PROGRAM" "$routine" --volume 150 -o - | cmp - loud.wav
code=0
"$PROGRAM" "$routine" --volume 400 -o - > printed || code=$?
test "$code" = 2
test ! -s printed

# A wild routine has as little room as README.md says.
wild=$(yes '4 cartwheels in 1s, 4 flips in 1s, 4 spins in 1s,' | head -n 40)
"$PROGRAM" "$wild" --volume 400 2>&1 | grep -q 'clip above 181,'
"$PROGRAM" "$wild" --volume 400 --coach --mirror --gurgle 100 --root 880 --chord seventh 2>&1 |
  grep -q 'clip above 170,'

code=0
"$PROGRAM" "$routine" -o missing/out.wav 2> err || code=$?
test "$code" = 1
grep -q 'no such file or folder' err

# Another program's WAV reader agrees on the format, and a long routine is all there.
"$PROGRAM" 'spin for 10 minutes' -o long.wav
python3 - <<'END'
import wave
with wave.open("long.wav") as sound:
    assert (sound.getnchannels(), sound.getsampwidth(), sound.getframerate()) == (2, 2, 48000)
    assert 620 < sound.getnframes() / 48000 < 623
    assert len(sound.readframes(sound.getnframes())) == 4 * sound.getnframes()
END
