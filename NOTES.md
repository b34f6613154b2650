# Notes

## Open questions
- **What should `keep` carry on from a move that's too short to reach its speed?** The head takes a
  quarter of a second to ease into a turn. For now `keep` takes the direction and the speed that the
  move asked for, so `0.1 fast spins right, keep spinning` ends up fast, and doesn't hold the 0.4
  turns a second that the head had reached. Likewise `0 spins in 0.1s` counts as a stop.

## Rules that must always hold
1. If I keep my head still, the chord is perfectly steady, however much gurgle I ask for.
2. A turn bends its own note up in one ear and down in the other, and leaves the other two alone.
3. If I keep spinning steadily, the chord heals. When I stop, the notes swing the opposite way.
4. Mirroring my routine swaps my ears exactly, gurgle and all.
5. The file doesn't end until the chord has settled.
6. Nothing clicks or clips in my headphones, at any volume.
7. The same routine, options and seed give me the same file.
8. Beginning a move with `a second` gives me the same sound and score as beginning it with `a`,
   unless `of` comes next.
9. My score is never less than the printed time at which my head last moves, and, but for rounding,
   every loop has settled by then.
10. Neither mirroring my routine nor resting after I've stopped changes my score.
11. Typing my routine, a comma and the coach's words, with my other options, gives me the coach's
    file byte for byte, and its five lines.
12. The coach never makes my score worse, and par is always the score that it gets.
13. If I write every turn the other way, the coach gives the same counter-turns the other way, so my
    ears swap exactly.
14. Without `--volume`, or with `--volume 100`, I get just what I got before there was a volume, byte
    for byte. That gives way only for a turn with `keep` in it, and for a rate.
15. The volume changes only how loud the sound is, and never its pitches, its timing or its bubbles.
16. Carrying on a turn with `keep` never changes my direction or speed, unless I say so.
17. A rate is always refused, and never read as a time.
18. Ctrl-C leaves my folder as it was, or with the whole new WAV.
19. A volume that would clip is refused.

## Other rules
- A mirror reverses every turn, somersaults too.
- The tuning and the gurgle are options, with defaults.
- A healed chord is in tune and steady, and may be softer than the resting one. The two ears' waves
  stay out of step until the fluid rests, which takes up to 40% off the note.
- A turn to the left or forward bends its note up in the left ear. The bend is 4% for each turn a
  second that the fluid lags by, and the lag fades with a time constant of four seconds.
- A change of speed makes the fluid slosh three times a second. The more sudden, the more slosh.
- A disturbed note is a little louder and brighter. A fifth of what each ear hears is the
  other's sound, so that a split note throbs on headphones.
- The head takes a quarter of a second to ease into each turn, while it eases out of the one before.
  So a count of turns is nominal, and a sudden stop cuts the last one a little short.
- No stop is quicker than a sudden one. `stop in 0.005s` takes 0.05 s, since it would click.
- The ticks don't count as clicks, and mustn't grow past the figures in README.md. At the default
  root, those of `120 spins in 30s, sudden stop` peak about 43 dB below full scale.
- A stop or a rest always brings the head to a halt. After a turn, `rest for 0.1s` takes the 0.25 s
  that stopping does, and `gentle stop for 1s` takes 2 s.
- A routine that ends with the head moving gets an ordinary stop.
- The file has 1.5 s of resting chord before the routine and after it has settled, and fades in and
  out over 0.75 s. It's 16-bit stereo at 48 kHz, and replaces any file of the same name.
- The score and the lines before it go to standard error. Their times leave out the file's first
  1.5 s of resting chord.
- `and` between a number and a fraction adds them, so `spin 2 and half a flip` needs a comma instead.
  After `once` or `twice`, it does so only if the fraction has no move of its own. It never does
  across a `second`, so `spin 2 and a second half flip` is two moves.
- A comma between digits, as in `1,5` or `1,000`, is refused.
- The small words are `a`, `an`, `the`, `to`, `of`, `do`, `times`, `keep`, `stand`, `steady` and
  `steadily`. A number makes a rate only if its `a` or `an` comes straight after it, so `0.5 of a
  second` is a time. So is `two and a half minutes`, whose `a` is part of the number.
- Times are rounded to 0.005 s, which is also the shortest move. A routine lasts at most six hours,
  since a WAV can't hold much more.
- The 30 seconds of a `keep spinning` count toward the six hours. `keep` adds nothing to a stop or a
  rest, so `keep still` lasts for a second.
- A routine or an option that isn't understood exits with 2 and saves nothing. A failed save exits
  with 1.
- A signal that the run was started ignoring, as under `nohup`, is still ignored. `kill -9` can leave
  a hidden, part-written file, which the next save of that name removes.
- The coach's choice depends on my moves alone. It adds an ending only if that lowers the printed
  score, and keeps the finished routine within six hours. The usual stop doesn't count toward them,
  just as it doesn't in a routine that I type.
- I've turned about an axis if my head moved about it, so `0 flips in 2s` gives the coach no
  somersault to use.
- No single counter-turn scores lower than the coach's ending, and nor does changing one of its
  counts by 0.01. Of endings that tie, it takes the one with fewer counter-turns, then the smaller
  count, and then the slower pace.
- After the coach's ending I'm dizzy for under 4 s, unless the six hours leave no room for that.
  It may also miss 4 s when they leave only just enough.
- `two cartwheels, a pirouette and a sudden stop` is coached to 6.40 s or less, and `2 cartwheels,
  2 backflips, 3 fast spins right` to 9.70 s or less.
- `--coach` or `--par` adds at most two seconds to a run, however long the routine.
- The sixth line goes to standard error. There's none if my head never moves, or if the save fails.
  `--coach` and `--par` together exit with 2, and save nothing.
- The volume is a whole number of percent, from 1 to 400. Each sample is that percent of what it is
  at 100, to the nearest step. The file's length and format, the score, the coach's ending and par
  don't depend on it.
- A volume is too loud just if it would take a sample of that run's sound past 32,767, either way.
  The run then exits with 2, and neither saves nor prints any sound, or a score.
