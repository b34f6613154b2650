# The Sound of Dizzy

This program lets you hear what tumbling does to your inner ears. You describe a routine in plain
words, and it saves a stereo WAV in which the fluid in your ears sings as it lags, sloshes and
settles.

Each ear has three loops of fluid, and each loop sings one note of a soft chord. Cartwheels disturb
the low note, somersaults the middle one and pirouettes the high one. Turning bends that note up in
one ear and down in the other. If you keep spinning, the fluid catches up and the chord heals. When
you stop, the note swings the other way, and you hear the dizziness slowly drain off.

## Make and hear a routine
You need the Stet toolchain. In this folder, build the program and then give it a routine:

    $ stet build -o out/dizzy
    …
    $ out/dizzy "two cartwheels, a pirouette and a sudden stop"
    You stop after 3.04 s, and are dizzy for 13.90 s more.
      cartwheel   swirling left at 0.31 turns a second, settles in 13.90 s
      somersault  undisturbed
      pirouette   swirling left at 0.20 turns a second, settles in 12.22 s
    Score: all quiet 16.94 s after the start.

That saves dizzy.wav in the same folder. The program doesn't play it, so open it in any audio player.
Wear headphones, because each ear has its own sound. The printed lines say how the fluid in each
loop is moving when you stop, and how long it takes to settle.

Here are some more to try:

    out/dizzy "keep spinning for 25 seconds, then stop suddenly" -o heal.wav
    out/dizzy "a fast double backflip, rest, half a slow cartwheel right" --chord minor --gurgle 100
    out/dizzy "stand still for 5 seconds" --root 165 --chord fifths

## What's proved and what's tested, in short
Stet's compiler proves that some rules hold for every routine and every option. Tests try the rest
on examples.

**It's proved** that a motionless head gives a steady chord, that `--mirror` swaps the ears exactly,
that every file lasts until the chord has settled, and that no sound is written at a volume that
would clip. It's also proved that the score is within 0.01 s of when all is still.

**It's only tested** that your words and options are read as you meant them, that nothing clicks,
that the chord sounds as it's described here, that the coach gives good advice, and that the file is
saved and the lines are printed correctly.

[The last section](#whats-proved-and-whats-tested-in-full) has the full lists.

## Routines
Put commas, "and" or "then" between moves. Within a move, the words can come in any order.

| To say | Write |
|-|-|
| The move | `cartwheel`; `somersault`, `flip`, `backflip` or `frontflip`; `pirouette`, `spin`, `twirl` or `turn` |
| How many | `two`, `1.75`, `half a`, `three quarters of a`, `two and a quarter`, `double`, `twice` |
| Which way | `left` (the default) or `right`. Somersaults go `forward` (the default) or `backward` |
| How fast | One turn a second, or `slow` for half that, or `fast` for twice. `3 spins in 2 seconds` sets any speed up to four turns a second |
| How long | `spin for 20 seconds`, `for 1.5s`, `for a minute` |
| Carrying on | `keep spinning` for 30 seconds, or `keep spinning for 20 seconds` |
| Stopping | `stop` takes 0.25 s, `sudden stop` 0.05 s and `gentle stop` 2 s, or say `stop in 5 seconds`. None is quicker than a sudden stop |
| Keeping still | `rest` for a second, or `rest for 4 seconds` |

A turn with `keep` in it carries on the move just before, if that's a turn about the same axis. So
`3 fast spins right, keep spinning for 20 seconds` stays fast and to the right. A direction, a pace
or an `in` of its own wins, and the other is still carried on. At the start, or after a stop, a rest
or another axis, the usual defaults apply. With no count and no time, it lasts for 30 seconds.

## Options
| Option | Meaning |
|-|-|
| `-o FILE` | Where to save the WAV, in place of dizzy.wav. `-` prints it |
| `--mirror` | Reverse every turn, somersaults too, which swaps the ears |
| `--root HZ` | The lowest note, from 55 to 880 (220) |
| `--chord NAME` | `major` (the default), `minor`, `fifths` or `seventh` |
| `--gurgle N` | How much the stirred fluid bubbles, from 0 to 100 (50) |
| `--seed N` | Chooses the bubbles (1) |
| `--volume N` | How loud, in whole percent, from 1 to 400 (100), unless that would clip |
| `--coach` | Finish the routine with up to three counter-turns, and say what they were |
| `--par` | Say what `--coach` would score. It can't be used with `--coach` |

`--volume 50` halves every sample, and `--volume 150` makes it half as large again. Nothing else
changes. **A volume that would clip is refused,** with exit 2, and nothing is saved or printed but
the highest volume that fits:

    $ out/dizzy "3 spins" --volume 300
    dizzy: --volume: this sound would clip above 247, so ask for that or less

That limit depends on the sound. The default resting chord has room for 291, and a wild routine has
much less. `4 cartwheels in 1s, 4 flips in 1s, 4 spins in 1s`, said 40 times, allows 181, or 170 with
`--coach --mirror --gurgle 100 --root 880 --chord seventh`. Above 109, a run takes about twice as
long, since it has to find the sound's peak first.

**Ctrl-C,** a plain `kill` or closing the terminal ends the run within a second, by that signal, and
with no score. Your folder is left as it was, or with the whole new WAV.

## The sport
The sport is to find the counter-turn that quiets things soonest, so a lower score is better. The
score is the first line's two times added together. So your counter-turns count, and so does a rest
before or between turns, but resting after you've stopped for good doesn't. A head that never moves
gets no score.

`3 pirouettes` scores 19.10 s, and `3 pirouettes, a pirouette right` scores 16.13 s. Turn against the
swirl: if the fluid is still swirling left, turn further right, and don't dawdle. Can you begin with
`3 pirouettes`, and get under 7 s?

With `--mirror`, that hint works backward, since the turn that you add is mirrored too. `3 spins`
then says `swirling right`, and adding `1 spin right` scores 16.13 s, while adding `1 spin left`
scores 20.81 s.

**To know what a good score is,** add `--par`. You get your own sound and score, and a target, with
no hint of how to reach it:

    $ out/dizzy "3 pirouettes" --par
    …
    Score: all quiet 19.10 s after the start.
    Par: 6.55 s.

**To hear it done,** add `--coach` instead. It finishes your routine, and the sound and the score
are those of the finished one. Par is always that score.

    $ out/dizzy "two cartwheels, a pirouette and a sudden stop" --coach
    …
    Score: all quiet 6.33 s after the start.
    Coach: added "1.15 fast cartwheels right, 0.62 fast pirouettes right", down from 16.94 s.

Type your routine, a comma, a space and those words to get the same file. They're what you would
type, so `--mirror` doesn't change them, and reverses them with the rest. If no ending that the
coach finds lowers your score, it says `Coach: nothing to add.`, and par is your own score.

The ending comes after all that you typed, so a stop or a rest at your end now counts. It has at
most one counter-turn for each axis that you turned about, in hundredths of a turn, and slow,
ordinary or fast. The usual stop follows.

No single counter-turn scores lower than the coach's ending, and nor does changing one of its counts
by 0.01. Its ending leaves you dizzy for under 4 s, unless your routine is close to the limit of six
hours. `--coach` or `--par` adds at most two seconds to a run, however long the routine is.

**Par can often be beaten.** The coach tries every single counter-turn, but not every two or three.
A wider search of its own kind of ending beat it by over 0.1 s in 256 of 800 routines, always by
under 0.8 s. You also have moves that it lacks. With a better stop, `3 pirouettes` can be finished
in 5.61 s.

## The fine print

### The word `second`
In `a cartwheel, then a second fast cartwheel`, `second` means "another", and the move is read as if
that word weren't there. It means that when all three of these are so:
- It comes before the move's name.
- It isn't followed by `of`.
- It has no number, fraction, `double`, `triple`, `for` or `in` just before it, not counting small
  words such as `a`.

Anywhere else it's a time, as in `wait a second`, `a half second spin` and `a second of fast
cartwheels`, and a rate such as `spin three times a second` is refused. The rule is only for that one
word: `seconds`, `minute` and `hour` are always times, so `a spin a minute` spins for a minute.

### Rates
A rate is refused, with advice to fit the count `in` a time. A time is a rate, whatever fraction
or multiple it has, if it follows `times`, `once`, `twice`, or a number and `a` or `an`, with only
small words between. `for` and `in` aren't small words. So `spin 10 times a half minute` is refused,
and `spin 10 times in a half minute` isn't.

### Zipper noise
A note's pitch changes in steps, every 0.005 s, and a violent move makes those steps into a faint
ticking, which is known as zipper noise. It doesn't count as a click. It's 6 dB louder for each
octave that the root goes up, and it grows and shrinks with `--volume`. Here's where it peaks at
`--volume 100`, in dB below full scale:

| `--root` | `120 spins in 30s, sudden stop` | A wild shake, and then that stop |
|-|-|-|
| 55, the lowest | 55.5 | 50.0 |
| 220, the default | 43.4 | 37.8 |
| 880, the highest | 31.1 | 26.3 |

**To measure it,** src/zipper_noise.tests makes the WAV with `--gurgle 0` and the major chord, and
subtracts a model of the same sound whose pitch glides. The figure is the largest sample that's
left, in either ear, against 32,767: during the 0.05 s stop, or during the whole shake. The glide is
a Catmull-Rom curve through each note's phase at every 0.005 s, and another curve can give a few dB
less. With a stepped pitch, the model matches the WAV to about a step.

The peak depends on where the wave is as the head stops, so the same stop at another moment can be
nearly 4 dB louder than the first column.

## What's proved and what's tested, in full
The proofs hold for every routine, tuning, gurgle, seed and volume. They start from your moves and
options as the program read them, and end at the WAV's bytes. That your words are read as you meant
them, and that the bytes are saved or printed, is only tested. Most of the proofs about the sound are
in src/promises.stet, src/clipping.stet and src/writing.stet.

**These are proved of the WAV's samples:**
- They're made from the moves and the options that were read, and the header counts them all.
- A motionless head gives the resting chord in both ears, with no bubble, and with no fade but in the
  first and last 0.75 s. That chord repeats exactly every 20 s.
- `--mirror` gives a file of the same length, with the channels swapped sample for sample.
- The file lasts for the whole routine, and until the fluid is at rest for good. Its first 1.5 s and
  its last 1.375 s are the resting chord, and its first and last samples are silent.
- Every sample fits in 16 bits, and mixing the notes, the bubbles and the ears flattens no peak to
  make it fit.
- At `--volume N`, each sample is N percent of what it is at 100, to the nearest step, and there are
  as many of them.
- No sound is written at a volume that would clip. The check for that passes every volume that
  fits, and when yours doesn't, it finds the highest that does.

**These are proved of each note, before the six are mixed:**
- A note whose axis you never turn about is its resting note throughout, in both ears.
- A note bends only while its fluid is pulled faster or slower, and in proportion to the pull. When
  it's sharp in one ear, it's flat in the other. That's proved of the pitch that's worked out for
  each 0.005 s. That a bent note's samples have that pitch is only tested.
- Once its fluid hasn't been pulled for an eighth of a second, a note is calm and in tune, with no
  bubble, even if you're still spinning.
- A note is made in pieces of 0.005 s. Its wave, its loudness and its bubble carry on from one piece
  to the next without a jump, and a bubble starts from silence. That rules out some causes of
  clicks, but not all, nor the zipper noise that's described above.

**These are proved of the fluid and the head:**
- The two ears' fluid always moves in exactly opposite ways.
- At any steady speed, the fluid gets calmer until it has caught up with the head, and stays so.
- Fluid that has caught up is first pulled the way that the head's speed changes, so a stop swings
  it the opposite way from a start. If the speed changes by at least 0.01 turns a second in that
  first 0.005 s, slosh adds about half to the pull.
- Every stop or rest leaves the head still, and every routine ends with one. No move eases in over
  less than 0.05 s.
- A turn with `keep` never reverses the turn that it carries on, unless it gives a direction, and has
  just that turn's speed, unless it gives a pace or an `in`. Finding the word `keep` and the turn
  before it is only tested, as are its 30 seconds.

**These are proved of the score,** in src/report.stet:
- Your head has stopped for good by 0.005 s after the score.
- The score is within 0.01 s, for rounding, of when the head and all six loops are at rest for good.
- Neither mirroring a routine nor adding a rest after its last stop changes the score.

**These are proved of the coach,** in src/coach.stet and src/search.stet:
- Its sound is made by reading your routine, a comma and its words, just as if you'd typed them.
- Par is the score of that finished routine, and the score that it says you came down from is yours.
  The proof for par relies on a check of the coach's words, which is listed at the end.
- If every move turns the other way, it finds the same counter-turns the other way, and the same
  scores. That words such as `right` are read as the other way is only tested.

**These are only tested:**
- The coach gives good advice. One that never added anything would satisfy its proofs. The tests
  check that no single counter-turn or change of 0.01 does better, how it breaks ties, which axes it
  uses, that you're dizzy for under 4 s, that it takes under two seconds, and that it plans within
  six hours.
- Nothing clicks, apart from zipper noise. The tests look for sound above the music's highest pitch,
  in generated routines and tunings, and in the hardest stops and shaking at the lowest and highest
  roots. They would find a jump 70 dB below full scale at the lowest root, but only 53 dB at the
  highest, or 62 dB there without bubbles. A bubble's shape is checked by itself, at any pitch. All
  of this is at `--volume 100`.
- The zipper noise is as loud as its table says, to 0.1 dB. In generated routines, in any tuning,
  it's at least 36 dB down at the default root, and 6 dB less for each octave up.
- The chord is audible, it has the right notes, and their own waves aren't clipped. The fades, the
  throb, the swell of a disturbed note and the bubbles can all be heard. Silence would satisfy the
  proofs about samples.
- After that first pull, the fluid lags by four seconds. Its slosh is heard three times a second,
  and a more sudden stop has a higher peak of it. No note bends past zero hertz, and it all settles
  within half a minute.
- The `Score` line shows the proved score and agrees with the first line. The `Coach` and `Par`
  lines show the coach's words and scores. The volume changes none of these lines.
- A refused volume gives the right message and exit code.
- A rate is refused.
- Ctrl-C and the like end the run at once, and leave nothing behind.
- The routine and the options are read correctly, the rest of the WAV's header is right, the file is
  saved, and a second run gives the same file.

**These are checked on every run:**
- The sound fits in a WAV, or the program stops. The scripts in slow/ try the longest routines.
- The coach's words are read as the moves that it planned, or the program stops.
- The coach never makes your score worse. It compares the two scores, and drops an ending that
  doesn't lower yours. That it always does so is proved.

To check all of this yourself, run `stet prove --thorough` and then `stet test --thorough --scripts`.
NOTES.md lists the rules that a change has to keep.
