# The Sound of Dizzy

Describe a tumbling routine, and get a WAV of the fluid in your inner ears. Each ear has three
loops, and each loop sings one note of a soft chord: cartwheels the low one, somersaults the middle
and pirouettes the high. Turning bends that note up in one ear and down in the other. Keep spinning
and the chord heals. Stop, and it swings the other way and slowly drains off. Wear headphones.

Build it with `stet release -o out/dizzy`, and then:

    $ out/dizzy "two cartwheels, a pirouette and a sudden stop"
    You stop after 3.04 s, and are dizzy for 13.90 s more.
      cartwheel   swirling left at 0.31 turns a second, settles in 13.90 s
      somersault  undisturbed
      pirouette   swirling left at 0.20 turns a second, settles in 12.22 s

That saves dizzy.wav. Here are some more to try:

    out/dizzy "keep spinning for 25 seconds, then stop suddenly" -o heal.wav
    out/dizzy "a fast double backflip, rest, half a slow cartwheel right" --chord minor --gurgle 100
    out/dizzy "stand still for 5 seconds" --root 165 --chord fifths

**The sport.** `3 pirouettes` leaves you dizzy for 15.85 s, and `3 pirouettes, a pirouette right`
for 11.88 s. If the fluid is still swirling left, turn further right. Can you get under 3 s?

## Routines
Put commas, "and" or "then" between moves. Within a move, the words can come in any order.

| To say | Write |
|-|-|
| The move | `cartwheel`; `somersault`, `flip`, `backflip` or `frontflip`; `pirouette`, `spin`, `twirl` or `turn` |
| How many | `two`, `1.75`, `half a`, `three quarters of a`, `two and a half`, `double`, `twice` |
| Which way | `left` (the default) or `right`. Somersaults go `forward` (the default) or `backward` |
| How fast | One turn a second, or `slow` for half that, or `fast` for twice. `3 spins in 2 seconds` sets any speed up to four turns a second |
| How long | `spin for 20 seconds`, `for 1.5s`, `for a minute` |
| Stopping | `stop` takes 0.25 s, `sudden stop` 0.05 s and `gentle stop` 2 s, or say `stop in 5 seconds` |
| Keeping still | `rest` for a second, or `rest for 4 seconds` |

## Options
| Option | Meaning |
|-|-|
| `-o FILE` | Where to save the WAV, in place of dizzy.wav. `-` prints it |
| `--mirror` | Reverse every turn, somersaults too, which swaps the ears |
| `--root HZ` | The lowest note, from 55 to 880 (220) |
| `--chord NAME` | `major` (the default), `minor`, `fifths` or `seventh` |
| `--gurgle N` | How much the stirred fluid bubbles, from 0 to 100 (50) |
| `--seed N` | Chooses the bubbles (1) |

## What's proved, and what's tested
Proved of the fluid, for every routine:
- A loop whose axis you never turn about never moves, and still fluid starts no bubbles.
- The two ears' fluid always moves in exactly opposite ways, and mirroring a routine swaps them.
- At any steady speed, the fluid gets calmer until it has caught up with the head, and stays so.
- It always comes to rest, and the length that's worked out for the routine includes all its motion.

It's also proved that mixing the notes, bubbles and ears never needs a sample to be clipped.

The step from fluid to sound is only tested, on finished WAVs: that a still head's chord repeats
exactly, that each turn bends its own note the right way, that mirroring swaps the channels sample
for sample, that the file ends on the resting chord, that nothing clicks, and that a seed repeats.
Reading the routine, the score and the WAV format are only tested too. That the sound fits in a WAV
is checked on every run.
