// A note's pitch changes in steps, which make a faint ticking that's known as zipper noise. These
// tests measure it, by subtracting the same sound with a pitch that glides. That comes from a plain
// model of the sound, in floats.
import math { tau }
import ./ears { Ear, Track }
import ./fluid { ticks_per_second, turn_per_second }
import ./gurgle { Gurgle }
import ./listen { record_until, second, start }
import ./parse { parse }
import ./test_routines { Spoken, routine_of }
import ./timing { tick_frames }
import ./tuning { Axis, Tuning }

type Pitch = stepped | gliding

// The fluid's flow, `part` of the way through a tick. The pitch follows its slope, so a straight
// line gives steps, and a Catmull-Rom curve through the same points gives a glide.
fn flow_within(track: Track, tick: Int, part: F64, pitch: Pitch) -> F64 {
  (a, b) = (F64(track.flow(tick - 1)), F64(track.flow(tick)))
  (c, d) = (F64(track.flow(tick + 1)), F64(track.flow(tick + 2)))
  if pitch == :stepped { return b + part * (c - b) }
  b + part / 2.0 * (
    c - a + part * (2.0 * a - 5.0 * b + 4.0 * c - d + part * (3.0 * (b - c) + d - a))
  )
}

// How stirred a note is as each tick begins, from 0 to 1.
fn stirs(track: Track, ticks: Int) -> List<F64> {
  var found: List<F64> = [0.0]
  for tick in 0..ticks {
    pull = F64(track.pull(tick).abs())
    found.push((pull / (pull + 41_666.0)).clamp(found[tick] - 0.05, found[tick] + 0.05))
  }

  found
}

// One ear's three notes, at each frame from the start of one tick to that of another.
fn sung(ear: Ear, tuning: Tuning, from: Int, to: Int, pitch: Pitch) -> List<F64> {
  var levels = List.filled((to - from) * tick_frames, 0.0)
  for axis in Axis.all {
    track = ear.track(axis)
    stirred = stirs(track, to)
    hertz = F64(tuning.root * tuning.chord.ratios[Int(axis)]) / F64(tuning.chord.ratios[0])
    share = F64(6 - Int(axis)) / 15.0
    for frame, edit level in levels {
      tick = from + frame / tick_frames
      part = F64(frame % tick_frames) / F64(tick_frames)
      lead = 0.16 * flow_within(track, tick, part, pitch) / F64(turn_per_second)
      angle = tau * hertz * ((F64(tick) + part) / F64(ticks_per_second) + lead)
      stir = stirred[tick] + part * (stirred[tick + 1] - stirred[tick])
      note = (36.0 + 16.0 * stir) * angle.sin()
        + (4.0 + 4.0 * stir) * (2.0 * angle).sin()
        + (1.0 + 3.0 * stir) * (3.0 * angle).sin()
      level += 22_500.0 * share * note / 64.0
    }
  }

  levels
}

// How many dB below full scale the WAV less the model peaks, in either ear, from so many seconds
// into the routine until the head has stopped.
fn decibels_down(routine: Str, tuning: Tuning, from_second: Int, pitch: Pitch) -> F64 {
  moves = parse(routine)
  (from, to) = (from_second * ticks_per_second, moves.sum(move => move.ticks))
  tumbled = ears.tumble(moves)
  left = sung(tumbled.left, tuning, from, to, pitch)
  right = sung(tumbled.right, tuning, from, to, pitch)
  sound = record_until(start + to * tick_frames, moves, tuning, Gurgle { percent: 0 })
  var peak = 0.0
  for i in 0..left.size {
    at = start + from_second * second + i
    peak = max(peak, (F64(sound.left[at]) - (4.0 * left[i] + right[i]) / 5.0).abs())
    peak = max(peak, (F64(sound.right[at]) - (4.0 * right[i] + left[i]) / 5.0).abs())
  }

  20.0 * (32_767.0 / peak).log10()
}

const hardest_stop = "120 spins in 30s, sudden stop"

// This is about two steps of a sample, so all that's measured below is the glide.
test "with a stepped pitch, the model matches the WAV" {
  tuning = Tuning { root: each(55, 220, 880) }
  expect decibels_down(hardest_stop, tuning, 30, :stepped) > 84.0
}

test "the hardest stop's zipper noise is as loud as README.md says" {
  (root, told) = each((55, 55.5), (220, 43.4), (880, 31.1))
  expect (decibels_down(hardest_stop, Tuning { root }, 30, :gliding) - told).abs() < 0.1
}

// It shakes the head in time with the slosh, and then stops it as hard as it can.
const wild_shake =
  "0.68 spins in 0.17s, 0.68 spins right in 0.17s, ".repeat(6) + "2 spins in 0.5s, sudden stop"

test "a wild shake's zipper noise is as loud as README.md says" {
  (root, told) = each((55, 50.0), (220, 37.8), (880, 26.3))
  expect (decibels_down(wild_shake, Tuning { root }, 0, :gliding) - told).abs() < 0.1
}

test "no routine's zipper noise is louder than README.md allows, in any tuning" (
  said: Spoken,
  tuning: Tuning,
) {
  allowed = 36.0 - 20.0 * (F64(tuning.root) / 220.0).log10()
  expect decibels_down(routine_of(said), tuning, 0, :gliding) > allowed
}
