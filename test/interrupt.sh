#!/bin/sh
# Tests that Ctrl-C ends the built program, $PROGRAM, at once, and leaves its folder as it was.
set -eu

python3 - <<'END'
import os, signal, subprocess, time

def start(*args, **options):
    # A test that's run in the background would otherwise pass on that it ignores Ctrl-C.
    signal.signal(signal.SIGINT, signal.SIG_DFL)
    return subprocess.Popen([os.environ["PROGRAM"], *args], stderr=subprocess.PIPE, **options)

def wait_until_saving(run):
    while not any(name.startswith(".") and os.path.getsize(name) > 1e6 for name in os.listdir()):
        assert run.poll() is None
        time.sleep(0.01)

def interrupt(run, sent):
    run.send_signal(sent)
    try:
        assert run.wait(timeout=1) == -sent, (run.args, sent, run.returncode)
    finally:
        run.kill()
    assert run.stderr.read() == b""

run = start("spin for 1 hour", "-o", "a.wav")
wait_until_saving(run)
interrupt(run, signal.SIGINT)
assert os.listdir() == [], os.listdir()
END
