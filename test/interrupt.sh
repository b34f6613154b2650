#!/bin/sh
# Tests that Ctrl-C, a plain kill or closing the terminal ends the built program, $PROGRAM, at once,
# and leaves its folder as it was, or with the whole new WAV.
set -eu

python3 - <<'END'
import fcntl, os, pathlib, signal, subprocess, termios, time

SIGNALS = [signal.SIGINT, signal.SIGTERM, signal.SIGHUP]

# A script that's run in the background, or under nohup, would pass on that it ignores these.
for sent in SIGNALS:
    signal.signal(sent, signal.SIG_DFL)

def start(*args, **options):
    return subprocess.Popen([os.environ["PROGRAM"], *args], stderr=subprocess.PIPE, **options)

def folder():
    return {str(path): path.is_file() and path.read_bytes() for path in pathlib.Path().rglob("*")}

def wait_until_saving(run):
    while not any(path.stat().st_size > 1e6 for path in pathlib.Path().rglob(".*")):
        assert run.poll() is None
        time.sleep(0.01)

def ending_of(run):
    try:
        return run.wait(timeout=1), run.stderr.read()
    finally:
        run.kill()

def expect_stopped(run, sent):
    assert ending_of(run) == (-sent, b""), (run.args, sent, run.returncode)
    assert folder() == before, (run.args, sent, list(folder()))

os.mkdir("sounds")
for old in ["dizzy.wav", "sounds/old.wav"]:
    pathlib.Path(old).write_bytes(b"the old WAV")
os.symlink("sounds/old.wav", "link.wav")
os.mkfifo("pipe")
before = folder()

for sent in SIGNALS:
    # While it saves a new file, or replaces an old one.
    for options in [["-o", "a.wav"], [], ["-o", "link.wav"], ["--coach", "--mirror"]]:
        run = start("spin for 1 hour", *options)
        wait_until_saving(run)
        run.send_signal(sent)
        expect_stopped(run, sent)

    # While it looks for the sound's peak, or waits for a reader that never comes or never reads.
    for options in [["--volume", "150"], ["-o", "pipe"], ["-o", "-"], ["-o", "/dev/stdout"]]:
        run = start("spin for 1 hour", *options, stdout=subprocess.PIPE)
        time.sleep(0.5)
        run.send_signal(sent)
        expect_stopped(run, sent)

    # An impatient user doesn't cut the tidying short.
    run = start("spin for 1 hour")
    wait_until_saving(run)
    for _ in range(3):
        run.send_signal(sent)
        time.sleep(0.001)
    expect_stopped(run, sent)

# The terminal really is closed.
window, terminal = os.openpty()
run = start("spin for 1 hour", stdin=terminal, stdout=terminal, start_new_session=True,
            preexec_fn=lambda: fcntl.ioctl(0, termios.TIOCSCTTY, 0))
wait_until_saving(run)
os.close(window)
expect_stopped(run, signal.SIGHUP)

# A reader that has had enough still ends it quietly.
for out in ["-", "/dev/stdout"]:
    run = start("spin for 1 hour", "-o", out, stdout=subprocess.PIPE)
    run.stdout.read(4)
    run.stdout.close()
    expect_stopped(run, signal.SIGPIPE)

# At any moment of a run, from its start to just past its end.
began = time.monotonic()
score = start("spin").communicate()[1]
length = time.monotonic() - began
after = folder()
assert b"Score" in score and after.keys() == before.keys() and after != before
for step in range(60):
    pathlib.Path("dizzy.wav").write_bytes(b"the old WAV")
    sent = SIGNALS[step % 3]
    run = start("spin")
    time.sleep(length * step / 50)
    run.send_signal(sent)
    ending = ending_of(run)
    if folder() == before:
        assert ending == (-sent, b""), (step, ending)
    else:
        # The signal came too late to stop the save, and maybe too late to stop the score.
        assert folder() == after, (step, list(folder()))
        assert ending in [(-sent, b""), (-sent, score), (0, score)], (step, ending)
END
