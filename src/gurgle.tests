import math { pi, tau }

// The ticks at which bubbles start, in ten seconds of being stirred as hard as can be.
fn starts(gurgle: Gurgle, axis: Axis, pull: Int) -> List<Int> {
  var bubbles = Bubbles(gurgle, axis), ticks = List<Int>()
  for tick in 0..2000 {
    bubbles.stir(pull, full, wave.cycle / 200)
    if bubbles.bubble?.age == 0 { ticks.push(tick) }
  }

  ticks
}

test "each loop has its own bubbles, and other ones when it's pulled the other way" (seed: Int) {
  var seen = Set<List<Int>>()
  for axis in Axis.all {
    for pull in [1, -1] { seen.add(starts(Gurgle { seed }, axis, pull)) }
  }

  expect seen.size == 6
}

test "there are no bubbles without both a pull and some gurgle" (seed: Int) {
  expect starts(Gurgle { percent: 100, seed }, :cartwheel, 0) == []
  expect starts(Gurgle { percent: 0, seed }, :cartwheel, 1) == []
}

type Hertz = Int where 10 <= it <= 12_000
type Frames = Int where shortest_frames <= it <= longest_frames

fn smooth_rise(done: F64) -> F64 { (1.0 - (pi * done.clamp(0.0, 1.0)).cos()) / 2.0 }

// A high bubble could hide a click from the search in clicks.tests, but not from this.
test "a bubble of any pitch swells, rises by half and dies away smoothly" (
  hertz: Hertz,
  frames: Frames,
) {
  first = Bubble { phase_step: hertz * wave.cycle / 48_000, gain: full, frames }
  var bubbles = Bubbles { ..Bubbles(Gurgle {}, :cartwheel), bubble: first }
  for age in 0..frames + tick_frames {
    if age > 0 and age % tick_frames == 0 { bubbles.stir(0, 0, 0) }
    seconds = F64(age) / 48_000.0
    life = F64(age) / F64(frames)
    cycles = F64(hertz) * seconds * (1.0 + life / 4.0)
    expected = (tau * cycles).sin() * smooth_rise(seconds / 0.006) * (1.0 - smooth_rise(life))
    expect (F64(bubbles.level(age % tick_frames)) / F64(full) - expected).abs() < 2e-5
  }
}
