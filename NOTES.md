# Notes

## Rules that must always hold
1. If I keep my head still, the chord is perfectly steady, however much gurgle I ask for.
2. A turn bends its own note up in one ear and down in the other, and leaves the other two alone.
3. If I keep spinning steadily, the chord heals. When I stop, the notes swing the opposite way.
4. Mirroring my routine swaps my ears exactly, gurgle and all. So does writing every turn the other
   way with `--coach`, which then gives the same counter-turns the other way.
5. The file doesn't end until the chord has settled.
6. Nothing clicks in my headphones, at any volume. Zipper noise doesn't count as a click, and
   mustn't grow past the figures in README.md.
7. Nothing clips. A volume is refused just if it would take a sample of that run's sound past
   32,767, either way.
8. The volume changes only how loud the sound is, and never its pitches, its timing, its bubbles,
   the file's format, the score, the coach's ending or par.
9. The same routine, options and seed give me the same file.
10. Beginning a move with `a second` gives me the same sound and score as beginning it with `a`,
    unless `of` comes next.
11. A rate is always refused, and never read as a time.
12. Carrying on a turn with `keep` never changes my direction or speed, unless I say so.
13. My score is never less than the printed time at which my head last moves, and, but for rounding,
    every loop has settled by then.
14. Neither mirroring my routine nor resting after I've stopped changes my score.
15. Typing my routine, a comma and the coach's words, with my other options, gives me the coach's
    file byte for byte, and its five lines.
16. The coach never makes my score worse, and par is always the score that it gets.
17. Ctrl-C leaves my folder as it was, or with the whole new WAV.

## Other rules

### Reading a routine
- `and` between a number and a fraction adds them, so `spin 2 and half a flip` needs a comma instead.
  After `once` or `twice`, it does so only if the fraction has no move of its own. It never does
  across a `second`, so `spin 2 and a second half flip` is two moves.
- A comma between digits, as in `1,5` or `1,000`, is refused.
- The small words are `a`, `an`, `the`, `to`, `of`, `do`, `times`, `keep`, `stand`, `steady` and
  `steadily`. A number makes a rate only if its `a` or `an` comes straight after it, so `0.5 of a
  second` is a time. So is `two and a half minutes`, whose `a` is part of the number.
- Times are rounded to 0.005 s, which is also the shortest move.
- A routine lasts at most six hours, since a WAV can't hold much more. The 30 seconds of a `keep
  spinning` count toward them, and so does the coach's ending. A stop that's added for me doesn't.
- `keep` carries on the speed that the move before asked for, even if that move was too short to
  reach it. So `0.1 fast spins right, keep spinning` ends up fast. It treats `0 spins in 0.1s` as a
  stop. It adds nothing to a stop or a rest, so `keep still` lasts for a second.

### The head
- The head takes a quarter of a second to ease into each turn, while it eases out of the one before.
  So a count of turns is nominal, and a sudden stop cuts the last one a little short.
- Every stop or rest brings the head to a halt, and a routine that ends on a turn gets an ordinary
  stop. Each takes as long as stopping needs: after a turn, `rest for 0.1s` takes 0.25 s, `gentle
  stop for 1s` takes 2 s, and `stop in 0.005s` takes 0.05 s, since anything quicker would click.

### The sound
- A turn to the left or forward bends its note up in the left ear. The bend is 4% for each turn a
  second that the fluid lags by, and the lag fades with a time constant of four seconds.
- Any change of speed makes the fluid slosh, and the more sudden it is, the more slosh there is.
- A disturbed note is a little louder and brighter. A fifth of what each ear hears is the
  other's sound, so that a split note throbs on headphones.
- A healed chord may be softer than the resting one. The two ears' waves stay out of step until the
  fluid rests, which takes up to 40% off the note.
- The file has 1.5 s of resting chord before the routine and after it has settled. It's 16-bit
  stereo at 48 kHz, and replaces any file of the same name.

### The coach
- The coach's choice depends on my moves alone.
- I've turned about an axis if my head moved about it, so `0 flips in 2s` gives the coach no
  somersault to use.
- Of endings that tie on the printed score, it takes the one with fewer counter-turns, then the
  smaller count, and then the slower pace.
- Its ending may leave me dizzy for 4 s or more only if the six hours leave too little room, or only
  just enough.
- `two cartwheels, a pirouette and a sudden stop` is coached to 6.40 s or less, and `2 cartwheels,
  2 backflips, 3 fast spins right` to 9.70 s or less.

### How a run ends
- The score, the lines before it and the `Coach` or `Par` line go to standard error. Their times
  leave out the file's first 1.5 s of resting chord.
- There's no `Coach` or `Par` line if my head never moves, or if the save fails.
- A routine or an option that isn't understood exits with 2 and saves nothing, as do `--coach` and
  `--par` together. A failed save exits with 1.
- A signal that the run was started ignoring, as under `nohup`, is still ignored. `kill -9` can leave
  a hidden, part-written file, which the next save of that name removes.
