# Reviews

## 2027-01-06, a second look
No new bug was found. This looked where the review below didn't. The code is the same, so that
review's bug and its points for the owner still stand.

### For the owner to decide
- **The hardest stop's ticks can be louder than the "about 69 dB below full scale" that you
  accepted.** They grow with the note's pitch, and neither README.md nor NOTES.md says so, or how
  that figure was measured. I ran `120 spins in 30s, sudden stop` with `--gurgle 0`, and subtracted
  the same sound with a pitch that glides. That came from a separate model, which matches the file
  to about one step when its pitch doesn't glide. What's left, in dB below full scale:

  | `--root` | Average (RMS) over the 0.05 s stop | Peak |
  |-|-|-|
  | 55 | 72 | 61 |
  | 220, the default | 60 | 48 |
  | 880 | 48 | 36 |

  Cartwheels leave 3 to 5 dB less. Above the music's highest pitch, where the tests search, the ticks
  peak at least 75 dB down at all three roots. So the chord may well hide the rest, and I couldn't
  listen. It's worth hearing that routine at `--root 880`.
- **With `--mirror`, README.md's hint for the sport works backward.** `3 spins` with `--mirror` says
  `swirling right`, and scores 19.10 s. Turning against that, by adding `1 spin left`, scores
  20.81 s, while `1 spin right` scores 16.13 s. The line tells of the mirrored head, and what you add
  is mirrored too. The coach's words, in the same report, are the ones that you would type.
- **Par can often be beaten with the coach's own kind of ending,** where README.md says "sometimes".
  A wider search beat it by over 0.1 s in 256 of 800 random routines, and by under 0.8 s in all.
  `2 fast flips, 10 slow cartwheels` is coached to 24.52 s, but adding `1.73 fast cartwheels right,
  0.03 slow somersaults forward` scores 23.87 s. That breaks none of the coach's rules.
- **`keep spinning steadily, then stop` is a single turn,** with no warning. Those are nearly the
  spec's words for hearing the chord heal, but with no time given, it stops after 1.25 s.

### What was tried
- **Pitch, measured in the WAV:** all four chords, with each axis at a different root. Each turn bent
  its own note by the documented amount, and opposite ways in the two ears. The note healed in a
  steady spin and swung back at the stop, and the note beside it stayed in tune.
- **The `swirling` lines:** about 80 counts around the best counter-turn, with four kinds of stop,
  and 32 shaken routines. Around the best count, the line led toward the better score until the
  swirl was down to 0.01 turns a second.
- **Routines:** 40,000 random strings of the program's own words, with `--coach`. None panicked or
  took over 0.2 s. About 100 more by hand had compound numbers and times, full stops, tabs, CRLF,
  other scripts, bad UTF-8 and escape codes. None showed a new misreading.
- **The other options:** the edges of `--root`, `--gurgle` and `--seed`, bad chords, options given
  twice, and options among the words of an unquoted routine.
- **Saving:** with the standard streams closed or full, under a limit on file size, through a
  dangling link, to /dev/stdout and /dev/fd/3, and to odd and 255-byte names. A replaced file keeps
  its permissions, and a failed save leaves the old one whole.
- **The largest input:** nearly six hours at top speed about each axis in turn, with `--coach
  --mirror --root 880 --chord minor --gurgle 100 -o -`. It took 154 s and 242 MB of memory, and its
  header counts every byte.

## 2027-01-06, after `--volume`
One small bug, in reading a routine. None was found in the sound, the score, the coach or saving.

### Bug: a rate is taken for a time, if its time has a fraction in it
- **Input:** `dizzy "spin 10 times a half minute"`.
- **Right answer:** exit 2, nothing saved, and advice to fit the count `in` a time, which is what
  `spin 10 times a minute` gets. NOTES.md says that a rate is refused.
- **What it did:** it exits with 0, with no warning, and says `You stop after 300.25 s`. The file is
  that of `spin for 5 minutes`, byte for byte: 300 turns in five minutes, for 10 turns in 30 s.
- **Likewise:** `spin three times a half second` gives the file of `spin for 1.5s`, and
  `spin twice a quarter minute` that of `spin for 30s`.

### For the owner to decide
- **The top of `--volume`'s range can't be used** (the open question in NOTES.md). The highest that
  any sound here allowed was 291, for the default resting chord. It's 231 for the spec's own example.
  `4 cartwheels in 1s, 4 flips in 1s, 4 spins in 1s`, said 40 times, allows 181, and 170 with
  `--coach --mirror --gurgle 100 --root 880 --chord seventh`, where README.md says "about 190" for a
  wild routine. Each refusal named the right limit, and left the old file alone.
- **`keep` doesn't carry on the move before it.** `3 fast spins right, keep spinning for 20 seconds`
  turns round and spins left at half that speed, with no warning. That follows the defaults in
  README.md, but someone who's trying to hear the chord heal gets a reversal first.
- **Ctrl-C during a save leaves a hidden, part-written file** beside the WAV, such as
  `.dizzy.wav.….saving~`. It was 54 MB after two seconds, and a six-hour WAV is 4 GB. The old WAV is
  unharmed, and the next save of that name removes the hidden file.

### What was tried
- **Routines:** about 150 phrasings, with fractions, rates, `second`, punctuation, odd text and huge
  numbers. A routine of 112,500 moves was read and coached in under a second.
- **The coach and the score:** over 3,000 random routines, 900 of them shaken at about the slosh's
  own rate, against a separate model of the fluid that tries every single counter-turn and every
  change of 0.01. The scores agreed, neither kind of change beat the coach, and its endings left
  under 4 s of dizziness. In 190 routines that nearly fill the six hours, it added at most 0.5 s.
- **The volume:** five routines with three sets of options each, at 1, at their limit and just over
  it. Every sample was right to the nearest step, and the printed lines didn't change. Malformed and
  out-of-range volumes are refused.
- **Clicks:** a search for the shaking that bends a note furthest reached 38%, far from zero hertz.
  Well above the notes, its ticks were within about 5 dB of a sudden stop's from top speed.
- **Saving:** through links, to a named pipe, a folder and a full device, stopped partway, and three
  runs to one name at once. No WAV was left damaged.
- **The largest input:** `spin for 6 hours` with `--par --volume 200` took under five minutes, and
  its header counts all 4 GB.
