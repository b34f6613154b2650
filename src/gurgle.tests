// The ticks at which bubbles start, in ten seconds of being stirred as hard as can be.
fn starts(gurgle: Gurgle, axis: Axis, pull: Int) -> List<Int> {
  var bubbles = Bubbles(gurgle, axis), ticks = List<Int>()
  for tick in 0..2000 {
    bubbles.stir(pull, full, wave.cycle / 200)
    if bubbles.bubble?.age == 0 { ticks.push(tick) }
  }

  ticks
}

test "each loop has its own bubbles, and other ones when it's pulled the other way" (seed: Int) {
  var seen = Set<List<Int>>()
  for axis in Axis.all {
    for pull in [1, -1] { seen.add(starts(Gurgle { seed }, axis, pull)) }
  }

  expect seen.size == 6
}

test "there are no bubbles without both a pull and some gurgle" (seed: Int) {
  expect starts(Gurgle { percent: 100, seed }, :cartwheel, 0) == []
  expect starts(Gurgle { percent: 0, seed }, :cartwheel, 1) == []
}
