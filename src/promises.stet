// The spec's promises, proved of `Sound.samples_at`, which writing.stet is proved to write.
part of song

// The mirrored routine's file is as long, and has the same samples in the other ear.
pub proof fn mirroring_swaps_the_channels(moves: [Move], sound: Sound, tick: Tick, frame: Frame) {
  require sound.ears == ears.tumble(moves), fits_in_a_wav(sound.ears)

  spec mirrored = Sound { ..sound, ears: ears.tumble(routine.mirrored(moves)) }
  claim total_ticks(mirrored.ears) == total_ticks(sound.ears)
  claim mirrored.samples_at(tick, frame)
    == (sound.samples_at(tick, frame).1, sound.samples_at(tick, frame).0)

  ears.mirroring_swaps_the_ears(moves)
}

// The resting chord. It depends on neither the routine nor the gurgle.
spec fn resting_chord(tuning: Tuning, tick: Tick, frame: Frame) -> Level {
  chord(
    calm_level(tuning, :cartwheel, 0, tick, frame),
    calm_level(tuning, :somersault, 0, tick, frame),
    calm_level(tuning, :pirouette, 0, tick, frame),
  )
}

// Whether both ears hear the resting chord at this frame, and nothing else.
spec fn is_resting(sound: Sound, tick: Tick, frame: Frame) -> Bool {
  require fits_in_a_wav(sound.ears)

  level = resting_chord(sound.tuning, tick, frame)
  sample = sound.volume.scale(heard(level, level, fade_at(total_ticks(sound.ears), tick, frame)))
  sound.samples_at(tick, frame) == (sample, sample)
}

spec fn has_been_still(track: Track, tick: Int) -> Bool {
  every past in tick + 1 - calming_ticks..=tick + 1 { track.flow(past) == 0 }
}

proof fn a_still_ear_rests(ear: Ear, tuning: Tuning, gurgle: Gurgle, tick: Tick, frame: Frame) {
  require every axis: Axis { has_been_still(ear.track(axis), tick) }

  claim trio_at(ear, tuning, gurgle, tick).level(frame) == resting_chord(tuning, tick, frame)

  prove has_been_still(ear.track(:cartwheel), tick)
  prove has_been_still(ear.track(:somersault), tick)
  prove has_been_still(ear.track(:pirouette), tick)

  voice.unpulled_fluid_sings_a_calm_note(
    :cartwheel,
    tuning,
    gurgle,
    ear.track(:cartwheel),
    tick,
    frame,
  )
  voice.unpulled_fluid_sings_a_calm_note(
    :somersault,
    tuning,
    gurgle,
    ear.track(:somersault),
    tick,
    frame,
  )
  voice.unpulled_fluid_sings_a_calm_note(
    :pirouette,
    tuning,
    gurgle,
    ear.track(:pirouette),
    tick,
    frame,
  )
}

pub proof fn a_motionless_head_hears_only_the_resting_chord(
  moves: [Move],
  sound: Sound,
  tick: Tick,
  frame: Frame,
) {
  require sound.ears == ears.tumble(moves), fits_in_a_wav(sound.ears)
  require every move in moves { (move.turn?.speed else 0) == 0 }

  claim is_resting(sound, tick, frame)

  a_still_ear_rests(sound.ears.left, sound.tuning, sound.gurgle, tick, frame)
  a_still_ear_rests(sound.ears.right, sound.tuning, sound.gurgle, tick, frame)
}

// A turn leaves the other two notes alone, in both ears.
pub proof fn an_unturned_loop_sings_its_resting_note(
  moves: [Move],
  axis: Axis,
  tuning: Tuning,
  gurgle: Gurgle,
  tick: Tick,
  frame: Frame,
) {
  require every move in moves { move.turn?.axis != axis }

  spec left = ears.tumble(moves).left.track(axis)
  spec right = ears.tumble(moves).right.track(axis)
  claim voice_at(axis, tuning, gurgle, left, tick).level(frame)
    == calm_level(tuning, axis, 0, tick, frame)
  claim voice_at(axis, tuning, gurgle, right, tick).level(frame)
    == calm_level(tuning, axis, 0, tick, frame)

  voice.unpulled_fluid_sings_a_calm_note(axis, tuning, gurgle, left, tick, frame)
  voice.unpulled_fluid_sings_a_calm_note(axis, tuning, gurgle, right, tick, frame)
}

// The file's first 1.5 s and its last 1.375 s are the resting chord, and so is anything that a
// longer file would have had.
pub proof fn every_file_begins_and_ends_at_rest(
  moves: [Move],
  sound: Sound,
  tick: Tick,
  frame: Frame,
) {
  require sound.ears == ears.tumble(moves), fits_in_a_wav(sound.ears)

  spec elapsed = margin_ticks + tick
  claim if elapsed < 300 or elapsed >= total_ticks(sound.ears) - 275 {
    is_resting(sound, tick, frame)
  }

  if elapsed < 300 or elapsed >= total_ticks(sound.ears) - 275 {
    a_still_ear_rests(sound.ears.left, sound.tuning, sound.gurgle, tick, frame)
    a_still_ear_rests(sound.ears.right, sound.tuning, sound.gurgle, tick, frame)
  }
}

// The resting chord doesn't drift, however long it's held.
pub proof fn the_resting_chord_repeats_exactly(
  tuning: Tuning,
  tick: Tick,
  later: Tick,
  frame: Frame,
) {
  require later == tick + 20 * ticks_per_second

  claim resting_chord(tuning, later, frame) == resting_chord(tuning, tick, frame)

  voice.a_calm_note_repeats(tuning, :cartwheel, tick, later, frame)
  voice.a_calm_note_repeats(tuning, :somersault, tick, later, frame)
  voice.a_calm_note_repeats(tuning, :pirouette, tick, later, frame)
}

// Whenever a note is sharp in one ear, it's flat in the other.
pub proof fn the_ears_bend_opposite_ways(
  moves: [Move],
  axis: Axis,
  tuning: Tuning,
  gurgle: Gurgle,
  tick: Tick,
) {
  spec left = ears.tumble(moves).left.track(axis)
  spec right = ears.tumble(moves).right.track(axis)
  spec left_bend = voice_at(axis, tuning, gurgle, left, tick).bend()
  spec right_bend = voice_at(axis, tuning, gurgle, right, tick).bend()
  claim left_bend == left.pull(tick).sign() and right_bend == -left_bend

  voice.only_the_pull_bends_a_note(axis, tuning, gurgle, left, tick)
  voice.only_the_pull_bends_a_note(axis, tuning, gurgle, right, tick)
}

pub proof fn every_file_begins_and_ends_in_silence(sound: Sound, tick: Tick, frame: Frame) {
  require fits_in_a_wav(sound.ears)

  spec elapsed = (margin_ticks + tick) * tick_frames + frame
  claim if elapsed == 0 or elapsed == total_ticks(sound.ears) * tick_frames - 1 {
    sound.samples_at(tick, frame) == (0, 0)
  }
}

// Clipping would flatten a loud sound and leave a soft one alone. But from the notes to the sample,
// twice the sound comes out twice as large, give or take rounding.
pub proof fn the_mix_flattens_nothing(a: SoftLevel, b: SoftLevel, c: SoftLevel, fade: Gain) {
  claim (chord(2 * a, 2 * b, 2 * c) - 2 * chord(a, b, c)).abs() <= 1
  claim (heard(2 * a, 2 * b, fade) - 2 * heard(a, b, fade)).abs() <= 2
}

// At any volume, each sample is that percent of the usual one, to the nearest step. The usual one
// is the mix itself.
pub proof fn the_volume_only_scales_the_sound(sound: Sound, tick: Tick, frame: Frame) {
  require fits_in_a_wav(sound.ears)

  spec usual = Sound { ..sound, volume: Volume { percent: 100 } }.samples_at(tick, frame)
  spec scaled = sound.samples_at(tick, frame)
  spec mixed = sound.mixed_at(tick, frame)
  claim usual.0 == mixed.0 and usual.1 == mixed.1
  claim (100 * scaled.0 - sound.volume.percent * usual.0).abs() <= 50
  claim (100 * scaled.1 - sound.volume.percent * usual.1).abs() <= 50
}
