#!/bin/sh
# Tests the files and exit codes of the built program, $PROGRAM. It runs in an empty folder.
set -eu

routine='two cartwheels, a pirouette and a sudden stop'
"$PROGRAM" "$routine"
"$PROGRAM" "$routine" -o - | cmp - dizzy.wav

# Another run with the same seed gives the same file, and one with another seed replaces it.
"$PROGRAM" "$routine" --seed 7 -o seven.wav
"$PROGRAM" "$routine" --seed 7 -o - | cmp - seven.wav
"$PROGRAM" "$routine" --seed 1 -o seven.wav
cmp seven.wav dizzy.wav

code=0
"$PROGRAM" "$routine" -o missing/out.wav 2> err || code=$?
test "$code" = 1
grep -q 'no such file or folder' err

# Another program's WAV reader agrees on the format, and a long routine is all there.
"$PROGRAM" 'spin for 10 minutes' -o long.wav
python3 - <<'END'
import wave
with wave.open("long.wav") as sound:
    assert (sound.getnchannels(), sound.getsampwidth(), sound.getframerate()) == (2, 2, 48000)
    assert 620 < sound.getnframes() / 48000 < 623
    assert len(sound.readframes(sound.getnframes())) == 4 * sound.getnframes()
END
