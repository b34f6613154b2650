import math { tau }

fn steady(speed: Speed, seconds: Size) -> List<Speed> {
  List.filled(seconds * ticks_per_second, speed)
}

// How hard the fluid is pulled along in each tick. It's this that bends a note.
fn pulls(flows: [Int]) -> List<Int> { List.filled_by(flows.size - 1, i => flows[i + 1] - flows[i]) }

expect follow([]) == [0]
expect follow(steady(0, 5)) == [0]

test "the fluid lags as a simple model of drag says" {
  flows = follow(steady(turn_per_second, 12))
  for seconds in 3..=12 {
    expected = 1.0 - (-F64(seconds) / 4.0).exp()
    expect (F64(flows[seconds * ticks_per_second]) / F64(turn_per_second)).is_near(expected, 0.01)
  }
}

test "a steady spin is caught up with, and stopping then pulls just as hard the other way" {
  speed = each(1, turn_per_second, -max_speed)
  spin = 30 * ticks_per_second
  pulled = pulls(follow(steady(speed, 30)))
  expect pulled[25 * ticks_per_second..spin].all(pull => pull == 0)
  expect pulled[spin..] == pulled[..pulled.size - spin].map(pull => -pull)
}

test "a jolt makes the fluid rock three times a second" {
  var fluid = at_rest, rises = List<Int>()
  for tick in 0..ticks_per_second + 10 {
    next = fluid.after(turn_per_second)
    if fluid.slosh <= 0 < next.slosh { rises.push(tick) }
    fluid = next
  }

  expect rises == [0, 66, 133, 199]
}

// The flow, in turns a second, so long after the head jumps from rest to one turn a second. The
// fluid catches up in four seconds. Its slosh rocks three times a second, dies away in half a
// second, and at first pulls half as hard as the lag does.
fn step_response(seconds: F64) -> F64 {
  slosh = (tau * 3.0 * seconds).sin() * (-seconds / 0.5).exp() / (tau * 3.0)
  1.0 - (-seconds / 4.0).exp() + slosh / 2.0 / 4.0
}

type Held = Int where 1 <= it <= 60
type Jerks = List<(Speed, Held)> where it.size <= 6

test "any jerky motion lags and sloshes as the sum of its jolts would" (jerks: Jerks) {
  flows = follow(jerks.flat_map(((speed, held)) => List.filled(held, speed)))
  var jolts = List<(Int, F64)>(), tick = 0, last = 0
  for (speed, held) in jerks + [(0, 1)] {
    jolts.push((tick, F64(speed - last) / F64(turn_per_second)))
    tick += held
    last = speed
  }

  for now, flow in flows.first_items(2 * ticks_per_second) {
    expected = jolts
      .filter(jolt => jolt.0 < now)
      .map(((at, size)) => size * step_response(F64(now - at) / F64(ticks_per_second)))
      .sum()

    // Friction, which the model leaves out, takes up to 1,250 a tick. The rest is under 1% of
    // the slosh's size.
    allowed =
      F64(1250 * (now + 1)) / F64(turn_per_second) + jolts.map(jolt => jolt.1.abs()).sum() * 0.0002

    expect (F64(flow) / F64(turn_per_second) - expected).abs() <= allowed
  }
}

// A pull of -3,125,000 would bend a note down to zero hertz. This shaking is in time with the
// slosh, and is harder than a routine can ask for, since it doesn't ease at all.
test "the worst shaking can't bend a note past zero hertz" {
  half_cycle = each(32, 33, 34)
  speeds: List<Speed> =
    List.filled_by(1000, tick => if tick / half_cycle % 2 == 0 { max_speed } else { -max_speed })
  expect pulls(follow(speeds)).all(pull => pull.abs() < 3_125_000)
}

// The furthest that the slosh takes the fluid from its swirl, in a stop that takes so many ticks.
fn greatest_slosh(speed: Speed, stop_ticks: Int) -> Int {
  var fluid = Loop { head: speed, swirl: speed }, greatest = 0
  for tick in 1..=stop_ticks + ticks_per_second {
    fluid = fluid.after(speed * max(stop_ticks - tick, 0) / stop_ticks)
    greatest = max(greatest, (fluid.flow() - fluid.swirl).abs())
  }

  greatest
}

test "the more sudden a stop, the more it sloshes" {
  speed = each(turn_per_second / 2, -turn_per_second, max_speed)
  sloshes = List.filled_by(200, i => greatest_slosh(speed, 2 * (i + 1)))
  for i in 1..sloshes.size { expect sloshes[i - 1] > sloshes[i] > 0 }
}

test "the worst shaking settles within half a minute" (speeds: List<Speed>, hold: u8) {
  held = speeds.flat_map(speed => List.filled(Int(hold) + 1, speed))
  flows = follow(held)
  expect flows.last() == 0
  expect flows.size <= held.size + 30 * ticks_per_second
}
