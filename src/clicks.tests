// These tests search the finished WAV for clicks.
import ./gurgle { Gurgle }
import ./listen { Recording, most_gurgle, record, record_until, second, start }
import ./parse { parse }
import ./test_routines { Spoken, routine_of, spec_example, wildest_shaking }
import ./tuning { Chord, Tuning }

// A click is a sudden change of slope. A 550 Hz wave at full volume changes its by 170 a sample.
test "nothing clicks, from the first sample to the last" {
  sound = record(each(spec_example, "16 pirouettes in 4s, stop in 0.005s", wildest_shaking))

  for samples in [[0, 0] + sound.left + [0, 0], [0, 0] + sound.right + [0, 0]] {
    var sharpest = 0
    for i in 2..samples.size {
      sharpest = max(sharpest, (samples[i] - 2 * samples[i - 1] + samples[i - 2]).abs())
    }

    expect sharpest < 170
  }
}

// Bubbles are high enough to have sharp slopes. Four differences in a row take out nearly all of a
// smooth sound, even so, while a jump of 20, which is 64 dB below full volume, would leave 60.
test "bubbles don't click either" {
  sound = record("8 cartwheels in 2s, 8 flips in 2s, 8 spins in 2s", gurgle: most_gurgle)
  var roughness = each(sound.left, sound.right)
  for _ in 0..4 {
    roughness = List.filled_by(roughness.size - 1, i => roughness[i + 1] - roughness[i])
  }

  expect (roughness.map(value => value.abs()).max() else panic("there is sound")) < 40
}

// No chord's top note is over 2.5 times its root. Bubbles go up to 4.2 times their note, and a bend
// takes both higher still.
fn click(sound: Recording, tuning: Tuning) -> F64 { sound.peak_above(F64(22 * tuning.root)) }

// This is 76 dB below full volume.
const faintest_click = 5.0

// A high tuning leaves little room above it, so a jump has to be larger to show there.
test "the search for clicks finds a small jump" {
  (root, jump) = each((55, 10), (220, 20), (880, 70))
  tuning = Tuning { root }
  var sound = record_until(second, parse("rest"), tuning, most_gurgle)
  expect click(sound, tuning) < 2.0
  for edit sample in sound.right[second - 1000..] { sample += jump }
  expect click(sound, tuning) > faintest_click
}

test "the hardest stops don't click, in any chord, low or high" {
  tuning = Tuning { root: each(55, 880), chord: each(Chord.all) }
  moves = parse(
    "2 cartwheels in 0.5s, stop in 0.005s, 2 flips in 0.5s, sudden stop,"
      + " 2 spins in 0.5s, stop in 0.005s, 2 spins right in 0.5s, stop in 0.02s"
  )

  sound = record_until(start + 5 * second / 2, moves, tuning, most_gurgle)
  expect click(sound, tuning) < faintest_click
}

test "the wildest shaking doesn't click, right to the end of the file" {
  tuning = Tuning { root: each(55, 880) }
  sound = record("{wildest_shaking} stop in 0.005s", tuning, most_gurgle)
  after = List.filled(100, 0)
  expect click(Recording { left: sound.left + after, right: sound.right + after }, tuning)
    < faintest_click
}

test "no routine clicks, whatever the options" (said: Spoken, tuning: Tuning, gurgle: Gurgle) {
  moves = parse(routine_of(said))
  end = start + moves.sum(move => move.ticks) * second / 200 + second / 4
  expect click(record_until(end, moves, tuning, gurgle), tuning) < faintest_click
}

// Without bubbles, the search can start much nearer to the notes.
test "the highest notes don't click, by a closer search" {
  tuning = Tuning { root: 880, chord: each(Chord.all) }
  moves = parse("fast cartwheel, fast backflip, fast spin, fast spin right, sudden stop")
  var sound = record_until(start + 3 * second, moves, tuning, Gurgle { percent: 0 })
  expect sound.peak_above(12_000.0) < faintest_click

  for edit sample in sound.right[second..] { sample += 25 }
  expect sound.peak_above(12_000.0) > faintest_click
}

test "the wildest shaking, in the most extreme tunings, starts and ends in silence" {
  tuning = each(Tuning { root: 55, chord: :seventh }, Tuning { root: 880, chord: :major })
  sound =
    record("16 cartwheels in 4s, 4 cartwheels right in 1s, {wildest_shaking}", tuning, most_gurgle)
  for samples in [sound.left, sound.right] {
    expect (samples.first_items(48) + samples.last_items(48)).all(sample => sample == 0)
    expect samples.all(sample => sample.abs() < 30_000)
  }
}
