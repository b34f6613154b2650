fn steady(speed: Speed, seconds: Size) -> List<Speed> {
  List.filled(seconds * ticks_per_second, speed)
}

// How hard the fluid is pulled along in each tick. It's this that bends a note.
fn pulls(flows: [Int]) -> List<Int> { List.filled_by(flows.size - 1, i => flows[i + 1] - flows[i]) }

expect follow([]) == [0]
expect follow(steady(0, 5)) == [0]

test "the fluid lags as a simple model of drag says" {
  flows = follow(steady(turn_per_second, 12))
  for seconds in 3..=12 {
    expected = 1.0 - (-F64(seconds) / 4.0).exp()
    expect (F64(flows[seconds * ticks_per_second]) / F64(turn_per_second)).is_near(expected, 0.01)
  }
}

test "a steady spin is caught up with, and stopping then pulls just as hard the other way" {
  speed = each(1, turn_per_second, -max_speed)
  spin = 30 * ticks_per_second
  pulled = pulls(follow(steady(speed, 30)))
  expect pulled[25 * ticks_per_second..spin].all(pull => pull == 0)
  expect pulled[spin..] == pulled[..pulled.size - spin].map(pull => -pull)
}

test "a jolt makes the fluid rock three times a second" {
  var fluid = Loop {}, rises = List<Int>()
  for tick in 0..ticks_per_second + 10 {
    next = fluid.after(turn_per_second)
    if fluid.slosh <= 0 < next.slosh { rises.push(tick) }
    fluid = next
  }

  expect rises == [0, 66, 133, 199]
}

test "the worst shaking settles within half a minute" (speeds: List<Speed>, hold: u8) {
  held = speeds.flat_map(speed => List.filled(Int(hold) + 1, speed))
  flows = follow(held)
  expect flows.last() == 0
  expect flows.size <= held.size + 30 * ticks_per_second
}
