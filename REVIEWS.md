# Reviews

## 2027-01-06, after `--volume`
One small bug, in reading a routine. None was found in the sound, the score, the coach or saving.

### Bug: a rate is taken for a time, if its time has a fraction in it
- **Input:** `dizzy "spin 10 times a half minute"`.
- **Right answer:** exit 2, nothing saved, and advice to fit the count `in` a time, which is what
  `spin 10 times a minute` gets. NOTES.md says that a rate is refused.
- **What it did:** it exits with 0, with no warning, and says `You stop after 300.25 s`. The file is
  that of `spin for 5 minutes`, byte for byte: 300 turns in five minutes, for 10 turns in 30 s.
- **Likewise:** `spin three times a half second` gives the file of `spin for 1.5s`, and
  `spin twice a quarter minute` that of `spin for 30s`.

### For the owner to decide
- **The top of `--volume`'s range can't be used** (the open question in NOTES.md). The highest that
  any sound here allowed was 291, for the default resting chord. It's 231 for the spec's own example.
  `4 cartwheels in 1s, 4 flips in 1s, 4 spins in 1s`, said 40 times, allows 181, and 170 with
  `--coach --mirror --gurgle 100 --root 880 --chord seventh`, where README.md says "about 190" for a
  wild routine. Each refusal named the right limit, and left the old file alone.
- **`keep` doesn't carry on the move before it.** `3 fast spins right, keep spinning for 20 seconds`
  turns round and spins left at half that speed, with no warning. That follows the defaults in
  README.md, but someone who's trying to hear the chord heal gets a reversal first.
- **Ctrl-C during a save leaves a hidden, part-written file** beside the WAV, such as
  `.dizzy.wav.….saving~`. It was 54 MB after two seconds, and a six-hour WAV is 4 GB. The old WAV is
  unharmed, and the next save of that name removes the hidden file.

### What was tried
- **Routines:** about 150 phrasings, with fractions, rates, `second`, punctuation, odd text and huge
  numbers. A routine of 112,500 moves was read and coached in under a second.
- **The coach and the score:** over 3,000 random routines, 900 of them shaken at about the slosh's
  own rate, against a separate model of the fluid that tries every single counter-turn and every
  change of 0.01. The scores agreed, neither kind of change beat the coach, and its endings left
  under 4 s of dizziness. In 190 routines that nearly fill the six hours, it added at most 0.5 s.
- **The volume:** five routines with three sets of options each, at 1, at their limit and just over
  it. Every sample was right to the nearest step, and the printed lines didn't change. Malformed and
  out-of-range volumes are refused.
- **Clicks:** a search for the shaking that bends a note furthest reached 38%, far from zero hertz.
  Well above the notes, its ticks were within about 5 dB of a sudden stop's from top speed.
- **Saving:** through links, to a named pipe, a folder and a full device, stopped partway, and three
  runs to one name at once. No WAV was left damaged.
- **The largest input:** `spin for 6 hours` with `--par --volume 200` took under five minutes, and
  its header counts all 4 GB.
