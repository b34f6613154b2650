// The spec's promises, proved of `sound_at`, which `write` is proved to put in the file.
part of song

// The mirrored routine's file is as long, and has the same samples in the other ear.
pub proof fn mirroring_swaps_the_channels(
  moves: [Move],
  tuning: Tuning,
  gurgle: Gurgle,
  tick: Tick,
  frame: Frame,
) {
  require fits_in_a_wav(ears.tumble(moves))

  spec plain = ears.tumble(moves)
  spec mirrored = ears.tumble(routine.mirrored(moves))
  claim total_ticks(mirrored) == total_ticks(plain)
  claim sound_at(mirrored, tuning, gurgle, tick, frame)
    == (
      sound_at(plain, tuning, gurgle, tick, frame).1,
      sound_at(plain, tuning, gurgle, tick, frame).0,
    )

  ears.mirroring_swaps_the_ears(moves)
}
