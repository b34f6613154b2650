import ./parse { parse, typed_moves }
import ./routine { Pace }
import ./test_routines { ShortMove, Spoken, expand_moves, routine_of }

test "a rehearsal that's taken up again gets the real score" (first: Spoken, then: Spoken) {
  before = routine_of(first)
  after = routine_of(then)
  rehearsed = Rehearsal(typed_moves(before))
  expect rehearsed.score() == report.score(ears.tumble(parse(before)))
  expect rehearsed.after(typed_moves(after)).score()
    == report.score(ears.tumble(parse("{before}, {after}")))
}

test "it gets the real score when the fluid is at rest for part of the routine" {
  text = each(
    "rest",
    "3 spins, rest for 30s",
    "flip, rest for 30s, 3 spins",
    "spin for 40 seconds",
    "0.11680684 spins in 1s, 0.00501 spins right in 5.01s",
  )

  expect Rehearsal(typed_moves(text)).score() == report.score(ears.tumble(parse(text)))
}

fn settled_at(moves: [Move], axis: Axis) -> Int {
  ears.tumble(moves + [usual_stop]).left.track(axis).settled_at()
}

test "the shortcut never misses the very tick at which a loop settles" (short: List<ShortMove>) {
  moves = expand_moves(short)
  rehearsed = Rehearsal(moves)
  for axis in Axis.all {
    settled = settled_at(moves, axis)
    expect rehearsed.settles_by(axis, settled) and not rehearsed.settles_by(axis, settled - 1)
  }
}

test "a counter-turn is lengthened to the first count that meets the deadline" {
  pace = each(Pace.all)
  deadline = each(800, 1200, 2000)
  moves = typed_moves("1.5 spins")
  least = CounterTurn { axis: :pirouette, is_positive: false, pace, count: 3 }
  expected = List
    .filled_by(150, more => CounterTurn { ..least, count: 3 + more })
    .first_where(turn => settled_at(moves + [turn.move()], :pirouette) <= deadline)

  expect Rehearsal(moves).lengthened(least, deadline) == expected
  expect (expected is none) == (deadline == 800)
}
