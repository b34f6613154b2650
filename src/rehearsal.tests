import ./ears
import ./parse { parse, typed_moves }
import ./samples { Spoken, routine_of }

test "a rehearsal that's taken up again gets the real score" (first: Spoken, then: Spoken) {
  before = routine_of(first)
  after = routine_of(then)
  rehearsed = Rehearsal(typed_moves(before))
  expect rehearsed.score() == report.score(ears.tumble(parse(before)))
  expect rehearsed.after(typed_moves(after)).score()
    == report.score(ears.tumble(parse("{before}, {after}")))
}

test "it gets the real score when the fluid is at rest for part of the routine" {
  text = each(
    "rest",
    "3 spins, rest for 30s",
    "flip, rest for 30s, 3 spins",
    "spin for 40 seconds",
    "0.11680684 spins in 1s, 0.00501 spins right in 5.01s",
  )

  expect Rehearsal(typed_moves(text)).score() == report.score(ears.tumble(parse(text)))
}
