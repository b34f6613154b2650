import ./parse { parse, typed_moves }
import ./routine { usual_stop }

test "a counter-turn has two decimals, any pace, a plural and always a direction" {
  ending = [
    CounterTurn { axis: :pirouette, is_positive: false, pace: :fast, count: 185 },
    CounterTurn { axis: :somersault, is_positive: true, pace: :normal, count: 100 },
    CounterTurn { axis: :cartwheel, is_positive: true, pace: :slow, count: 7 },
  ]

  expect in_words(ending)
    == "1.85 fast pirouettes right, 1.00 somersaults forward, 0.07 slow cartwheels left"
}

// Thirty turns take 15 s at their fastest, which is longer than any that helps.
test "every counter-turn's words are read as its move" {
  axis = each(Axis.all)
  pace = each(Pace.all)
  is_positive = each(true, false)
  for count in 1..=3000 {
    turn = CounterTurn { axis, is_positive, pace, count }
    expect typed_moves(in_words([turn])) == [turn.move()]
  }
}

test "an ending's words don't change how the routine before them is read" {
  typed = each(
    "spin 3",
    "spin 2 and",
    "spin twice and a half",
    "spin for a second.",
    "spin, rest for 0.005s,",
    "a flip, then a sudden stop!",
  )

  turn = CounterTurn { axis: :cartwheel, is_positive: false, pace: :fast, count: 50 }
  expect parse("{typed}, {in_words([turn])}") == typed_moves(typed) + [turn.move(), usual_stop]
}
