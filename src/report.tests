import ./parse { parse }
import ./test_routines { Spoken, routine_of }

fn report_on(routine: Str) -> Text { report(ears.tumble(parse(routine))) }

expect report_on("rest") == "Your head never moves, so the chord is steady."

test "a time is printed as its float is, in the first minute and in the last that a routine has" {
  from = each(0, 6 * 3600 * 200)
  for ticks in from..from + 60 * 200 {
    expect "{seconds(ticks)}" == (F64(ticks) / 200.0).to_fixed(2)
  }
}

test "each note says what its fluid is doing when the head stops" {
  expect report_on("backflip, rest for 20 seconds, spin right, gentle stop") == """
    You stop after 24.00 s, and are dizzy for 13.76 s more.
      cartwheel   undisturbed
      somersault  already settled
      pirouette   swirling right at 0.30 turns a second, settles in 13.76 s
    Score: all quiet 37.76 s after the start.
    """
}

test "a somersault's fluid swirls forward or backward" {
  expect report_on("frontflip").contains("somersault  swirling forward")
  expect report_on("backflip").contains("somersault  swirling backward")
}

test "a rest at the end doesn't improve the score" {
  expect report_on("backflip, rest for a minute") == report_on("backflip")
}

test "a brief rest at the end doesn't spoil the score" {
  routine = "3 spins, 1.75 spins right"
  expect report_on("{routine}, rest for 0.15s") == report_on(routine)
}

test "the right counter-turn beats both too little and too much" {
  expect report_on("3 spins").contains("dizzy for 15.85 s")
  expect report_on("3 spins, 1 spin right").contains("dizzy for 11.88 s")
  expect report_on("3 spins, 1.75 spins right").contains("dizzy for 3.50 s")
  expect report_on("3 spins, 1.71 spins right").contains("only sloshing")
  expect report_on("3 spins, 3 spins right").contains("swirling right at 0.27")
}

test "dawdling doesn't beat a counter-turn" {
  expect report_on("3 spins, 0.001 cartwheels in 20s").contains("all quiet 23.26 s")
  expect report_on("3 spins, 1.71 spins right").contains("all quiet 7.02 s")
}

test "README's scores are right, and its challenge can be met" {
  expect report_on("3 pirouettes").contains("all quiet 19.10 s")
  expect report_on("3 pirouettes, a pirouette right").contains("all quiet 16.13 s")
  expect report_on("3 pirouettes, 1.9 fast pirouettes right").contains("all quiet 6.58 s")
}

test "README's way to beat the coach works" {
  expect report_on("3 pirouettes, 1.8 fast pirouettes right, stop in 0.33s")
    .contains("quiet 5.61 s")
}

test "a rest before or between turns counts" {
  expect report_on("rest for 2s, 3 spins").contains("all quiet 21.10 s")
  expect report_on("flip, rest for 30s, 3 spins").contains("all quiet 50.09 s")  // 34.24 + 15.85
}

// The head's last moving tick is the one from 6.25 s to 6.255 s.
test "if the fluid stops with the head, the score is the time of the stop" {
  expect report_on("0.11680684 spins in 1s, 0.00501 spins right in 5.01s") == """
    You stop after 6.25 s, and are dizzy for 0.00 s more.
      cartwheel   undisturbed
      somersault  undisturbed
      pirouette   already settled
    Score: all quiet 6.25 s after the start.
    """
}

fn hundredths_in(line: Str) -> List<Int> {
  line.words().filter_map(word => word.replace(".", "").to_int())
}

test "the printed score is the proved one, and the sum of the first line's times" (said: Spoken) {
  moves = parse(routine_of(said))
  tumbled = ears.tumble(moves)
  text = report(tumbled)
  if moves.all(move => (move.turn?.speed else 0) == 0) {
    expect text == "Your head never moves, so the chord is steady."
  } else {
    lines = text.lines()
    expect lines.size == 5
    expect hundredths_in(lines[4]) == [hundredths_in(lines[0]).sum()]
    expect hundredths_in(lines[4]) == [score(tumbled).units]
  }
}

test "neither a mirror nor a rest after the stop changes the printed score" (said: Spoken) {
  written = routine_of(said)
  plain = report_on(written)
  mirrored = report(ears.tumble(routine.mirrored(parse(written))))
  expect mirrored.lines().last() == plain.lines().last()
  for rest in ["rest for 0.005s", "rest for 30s", "stop, gentle stop, wait"] {
    expect report_on("{written}, {rest}") == plain
  }
}
