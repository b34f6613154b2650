# Notes

## Open questions
- **What does mirroring do to a somersault?** In a real mirror, a forward somersault stays forward.
  Swapping the ears would then change nothing, so it couldn't bend its note up in one ear and down
  in the other. The spec asks for both, so here a mirrored routine reverses *every* turn: left and
  right trade places, and so do forward and backward.
- **Whose are "the tuning and the amount of seeded gurgle"?** They may be the builder's or the
  listener's. Both are options, with defaults.

## Rules that must always hold
1. If I keep my head still, the chord is perfectly steady, however much gurgle I ask for.
2. A turn bends its own note up in one ear and down in the other, and leaves the other two alone.
3. If I keep spinning steadily, the chord heals. When I stop, the notes swing the opposite way.
4. Mirroring my routine swaps my ears exactly, gurgle and all.
5. The file doesn't end until the chord has settled.
6. Nothing clicks or clips in my headphones.
7. The same routine, options and seed give me the same file.
