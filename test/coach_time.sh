#!/bin/sh
# Tests that --coach and --par add at most two seconds to the longest routines, in $PROGRAM.
set -eu

python3 - <<'END'
import os, subprocess

# All the coach's work comes before the WAV's header, so the other 4 GB needn't be waited for. This
# counts processor time, which other jobs on the machine hardly change.
def seconds_to_header(*args):
    run = subprocess.Popen([os.environ["PROGRAM"], *args, "-o", "-"], stdout=subprocess.PIPE)
    assert run.stdout.read(4) == b"RIFF"
    run.kill()
    usage = os.wait4(run.pid, 0)[2]
    return usage.ru_utime + usage.ru_stime

for routine in [
    "86400 pirouettes in 6 hours",
    "4000 cartwheels in 1000s, 78000 spins in 20560s, 12 cartwheels in 3s, 10 flips in 3s",
    # Too little room to finish makes for the longest search.
    "rest for 21571.365s, 6 cartwheels in 12s, 20 backflips in 6s, 23 spins in 9s",
]:
    plain = seconds_to_header(routine)
    for option in ["--coach", "--par"]:
        added = seconds_to_header(routine, option) - plain
        assert added <= 2, (routine, option, added)
END
