// These tests listen to the finished WAV.
import math { tau }
import ./listen { Recording, most_gurgle, record, record_until, second, start }
import ./parse { parse }
import ./test_routines { ShortMove, Spoken, expand_moves, routine_of, spec_example }
import ./tuning { Chord }

// How strongly this pitch sounds in a quarter of a second.
fn strength(samples: [Int], at: Int, hertz: Int) -> F64 {
  length = second / 4
  var real = 0.0, imaginary = 0.0
  for i in 0..length by 8 {
    windowed = F64(samples[at + i]) * (1.0 - (tau * F64(i) / F64(length)).cos())
    angle = tau * F64(hertz * i) / F64(second)
    real += windowed * angle.cos()
    imaginary += windowed * angle.sin()
  }

  real.hypot(imaginary)
}

// How many hertz the strongest pitch near this note is above it.
fn bend(samples: [Int], at: Int, note: Int) -> Int {
  offsets = List.filled_by(61, i => i - 30)
  offsets.max_by(offset => strength(samples, at, note + offset)) else panic("there are offsets")
}

// The bends of the three notes, in the left ear and in the right.
fn Recording.bends(self, at: Int) -> (List<Int>, List<Int>) {
  notes: List<Int> = [220, 330, 550]
  (notes.map(note => bend(@left, at, note)), notes.map(note => bend(@right, at, note)))
}

// --- A motionless head ---

test "a motionless head gives a chord that repeats exactly, the same in both ears" {
  tuning = Tuning { root: 180, chord: each(Chord.all) }
  sound = record("stand still for 3 seconds", tuning, most_gurgle)
  expect sound.left == sound.right and sound.left.size == 6 * second
  expect sound.left[second..4 * second] == sound.left[2 * second..5 * second]
  expect sound.left.any(sample => sample > 5000)
}

test "a motionless head gives the same sound whatever the gurgle, in any tuning" (
  tuning: Tuning,
  gurgle: Gurgle,
) {
  sound = record_until(2 * second, parse("rest"), tuning, gurgle)
  expect sound.left == sound.right
  expect sound == record_until(2 * second, parse("stop, stop"), tuning, Gurgle { percent: 0 })
  expect sound.left.any(sample => sample > 5000)
}

// --- Turning ---

// Two seconds in, the fluid is about 0.6 turns a second behind, which is a bend of 2.4%.
test "each kind of turn splits its own note" {
  at = start + 2 * second
  expect record("3 cartwheels").bends(at) == ([5, 0, 0], [-5, 0, 0])
  expect record("3 somersaults").bends(at) == ([0, 8, 0], [0, -8, 0])
  expect record("3 pirouettes right").bends(at) == ([0, 0, -13], [0, 0, 13])
}

table ratios(chord: Chord) -> [F64; 3] {
  :major   => [1.0, 1.5, 2.5]
  :minor   => [1.0, 1.5, 2.4]
  :fifths  => [1.0, 1.5, 2.25]
  :seventh => [1.0, 1.25, 1.75]
}

// Up to one turn a second, so that a bent note keeps clear of its neighbors' overtones.
type Leisurely = Int where -10 <= it <= 10

test "in any tuning, a turn bends just its own note, by 4% for each turn a second of lag" (
  turned: Axis,
  tenths: Leisurely,
  tuning: Tuning,
) {
  moves =
    expand_moves(List.filled(2, ShortMove { axis: turned, tenths, ticks: 300, ease_ticks: 50 }))
  at = start + 5 * second / 2
  sound = record_until(at + second / 2, moves, tuning, Gurgle { percent: 0 })

  // The lag has been fading since the middle of the quarter second that it took to get going.
  lag = F64(tenths) / 10.0 * (-(2.5 - 0.125) / 4.0).exp()
  for axis in Axis.all {
    hertz = F64(tuning.root) * ratios(tuning.chord)[Int(axis)]
    expected = if axis == turned { 4.0 * lag } else { 0.0 }
    expect (sound.bend_percent(at, hertz) - expected).abs() < 0.05
    expect (sound.swapped().bend_percent(at, hertz) + expected).abs() < 0.05
  }
}

test "a split note throbs in each ear" {
  sound = record("3 cartwheels", Tuning { root: 55 })
  loudness = List.filled_by(10, i => strength(sound.left, start + 2 * second + i * second / 20, 56))
  expect (loudness.max() else 0.0) > 1.3 * (loudness.min() else 0.0)
}

test "a disturbed note is a little louder and brighter, and a fifth of it reaches the other ear" {
  sound = record_until(
    start + 4 * second,
    parse("12 cartwheels in 4s"),
    Tuning { chord: :minor },
    Gurgle { percent: 0 },
  )
  at = start + 2 * second
  sharp = 220 + bend(sound.left, at, 220)
  calm = strength(sound.left, second, 220)
  near = strength(sound.left, at, sharp)
  far = strength(sound.right, at, sharp)
  expect (far / (near + far)).is_near(0.2, 0.03)
  expect 1.25 < (near + far) / calm < 1.45

  overtone = strength(sound.left, at, 2 * sharp) / near
  expect overtone > 1.2 * strength(sound.left, second, 440) / calm
}

// --- Healing and stopping ---

test "a steady spin heals the chord, and a stop swings it the other way and drains off" {
  sound = record("pirouette for 22 seconds, stop")
  expect sound.bends(start + 2 * second) == ([0, 0, 13], [0, 0, -13])
  expect sound.bends(start + 21 * second) == ([0, 0, 0], [0, 0, 0])
  expect sound.bends(start + 24 * second) == ([0, 0, -13], [0, 0, 13])
  expect sound.bends(start + 30 * second) == ([0, 0, -3], [0, 0, 3])
}

// The ears' waves needn't be in step, so the healed note may be softer than the resting one.
test "a healed chord is perfectly steady, whichever note was disturbed" {
  moves = parse("{each(Axis.all).name} for 25 seconds")
  at = start + 22 * second
  sound = record_until(at + second, moves, Tuning {}, most_gurgle)
  expect sound.bends(at) == ([0, 0, 0], [0, 0, 0])
  for samples in [sound.left, sound.right] {
    // The default chord repeats ten times a second.
    expect samples[at..].first_items(second / 2) == samples[at + 4800..].first_items(second / 2)
    for note in [220, 330, 550] {
      expect 0.59 < strength(samples, at, note) / strength(samples, second, note) < 1.01
    }
  }
}

// The pirouette's bend in each fiftieth of a second, for this long after the head begins to stop.
// It has spun for long enough that the first slosh is gone.
fn bends_after(stop: Str, fiftieths: Int) -> List<F64> {
  stop_at = start + 4 * second
  end = stop_at + fiftieths * second / 50 + second / 10
  moves = parse("4 pirouettes, {stop}")
  sound = record_until(end, moves, Tuning { root: 440 }, Gurgle { percent: 0 })
  List.filled_by(fiftieths, i => sound.bend_percent(stop_at + i * second / 50, 1100.0))
}

test "a sudden stop makes the note wobble three times a second, until the slosh dies away" {
  bends = bends_after("sudden stop", 150)
  crests = List.filled_by(148, i => i + 1).filter(i => bends[i] > max(bends[i - 1], bends[i + 1]))
  expect crests.first_items(4) == [9, 26, 42, 59]  // A third of a second apart.

  // The lag alone would leave the note 2.4% flat, and rising smoothly.
  expect bends[9] - bends[17] > 2.0
  expect bends[130..].is_sorted()
}

// How far the bend goes back and forth, beyond the one trip down and back up that the lag makes.
fn wobble(bends: [F64]) -> F64 {
  traveled = List.filled_by(bends.size - 1, i => (bends[i + 1] - bends[i]).abs()).sum()
  lowest = bends.min() else panic("there are bends")
  traveled - (bends[0] - lowest) - (bends[bends.size - 1] - lowest)
}

test "a more sudden stop is heard to slosh more" {
  sudden = wobble(bends_after("sudden stop", 150))
  ordinary = wobble(bends_after("stop", 150))
  gentle = wobble(bends_after("gentle stop", 150))
  expect sudden > 2.0 * ordinary and ordinary > 1.0 and gentle < 0.1
}

// --- The ends of the file ---

test "the chord fades in and out over three quarters of a second" {
  sound = record("stop in 1 second")

  // The default chord repeats ten times a second, so it's the same at each of these frames.
  peak = sound.left[second..second + 4800].find_max_by(sample => sample) else panic("there's sound")
  for tenth in 0..40 {
    at = tenth * 4800 + peak
    from_end = F64(min(at, 4 * second - 1 - at)) / F64(second)
    gain = (1.0 - (tau / 2.0 * (from_end / 0.75).clamp(0.0, 1.0)).cos()) / 2.0
    expect (F64(sound.left[at]) - gain * F64(sound.left[second + peak])).abs() < 2.0
  }
}

test "the file ends on the very chord that it began with" {
  sound = record(each("a backflip", spec_example), gurgle: most_gurgle)

  // The default chord repeats ten times a second, and the last 3/4 of a second is the fade.
  length = second / 2
  at = (sound.left.size - second * 3 / 4 - length).floor_div(second / 10) * (second / 10)
  expect sound.left[at..at + length] == sound.left[second..second + length]
  expect sound.right[at..at + length] == sound.left[second..second + length]
}

test "any routine's last 1.375 s are what a motionless head would have heard" (
  said: Spoken,
  tuning: Tuning,
) {
  sound = record(routine_of(said), tuning, most_gurgle)
  seconds = F64(sound.left.size) / F64(second) - 3.0
  still = record("stop in {seconds.to_fixed(3)} seconds", tuning)
  ending = second * 11 / 8
  expect sound.left.last_items(ending) == still.left.last_items(ending)
  expect sound.right.last_items(ending) == still.right.last_items(ending)
}

// --- The gurgle ---

test "the seed chooses the gurgle, and nothing else" {
  sound = record("spin", gurgle: Gurgle { seed: 7 })
  expect record("spin", gurgle: Gurgle { seed: 7 }) == sound
  expect record("spin", gurgle: Gurgle { seed: 8 }) != sound
  expect record("spin", gurgle: Gurgle { percent: 0, seed: 8 }) == record("spin")
}

test "more gurgle is more, and the ears have their own bubbles" {
  plain = record("spin")
  var energies = List<Int>()
  for percent in [0, 20, 50, 100] {
    sound = record("spin", gurgle: Gurgle { percent })
    left = List.filled_by(plain.left.size, i => sound.left[i] - plain.left[i])
    right = List.filled_by(plain.left.size, i => sound.right[i] - plain.right[i])
    energies.push(left.sum(value => value * value))

    // Bubbles that were shared would differ by far less than their own size.
    apart = List.filled_by(left.size, i => (left[i] - right[i]).pow(2)).sum()
    expect apart >= left.sum(value => value * value) / 2
  }

  expect energies[0] < energies[1] < energies[2] < energies[3]
}

// --- Mirroring ---

test "mirroring a routine swaps the ears exactly, gurgle and all" {
  (written, mirrored) = each(
    (spec_example, "two cartwheels right, a pirouette right and a sudden stop"),
    (
      "a backflip in 0.7s, 3 fast spins right, rest",
      "a frontflip in 0.7s, 3 fast spins left, rest",
    ),
  )

  sound = record(written, gurgle: most_gurgle)
  expect sound.left != sound.right
  expect record(mirrored, gurgle: most_gurgle) == Recording { left: sound.right, right: sound.left }
}

test "mirroring any routine swaps the ears, whatever the options" (
  said: Spoken,
  tuning: Tuning,
  gurgle: Gurgle,
) {
  moves = parse(routine_of(said))
  end = start + moves.sum(move => move.ticks) * second / 200 + second / 4
  expect record_until(end, routine.mirrored(moves), tuning, gurgle)
    == record_until(end, moves, tuning, gurgle).swapped()
}
