import ./parse { parse }

fn report_on(routine: Str) -> Text { report(ears.tumble(parse(routine))) }

expect report_on("rest") == "Your head never moves, so the chord is steady."

test "a time is printed as its float is, in the first minute and in the last that a routine has" {
  from = each(0, 6 * 3600 * 200)
  for ticks in from..from + 60 * 200 {
    expect "{seconds(ticks)}" == (F64(ticks) / 200.0).to_fixed(2)
  }
}

test "each note says what its fluid is doing when the head stops" {
  expect report_on("backflip, rest for 20 seconds, spin right, gentle stop") == """
    You stop after 24.00 s, and are dizzy for 13.76 s more.
      cartwheel   undisturbed
      somersault  already settled
      pirouette   swirling right at 0.30 turns a second, settles in 13.76 s
    """
}

test "a somersault's fluid swirls forward or backward" {
  expect report_on("frontflip").contains("somersault  swirling forward")
  expect report_on("backflip").contains("somersault  swirling backward")
}

test "a rest at the end doesn't improve the score" {
  expect report_on("backflip, rest for a minute") == report_on("backflip")
}

test "a brief rest at the end doesn't spoil the score" {
  routine = "3 spins, 1.75 spins right"
  expect report_on("{routine}, rest for 0.15s") == report_on(routine)
}

test "the right counter-turn beats both too little and too much" {
  expect report_on("3 spins").contains("dizzy for 15.85 s")
  expect report_on("3 spins, 1 spin right").contains("dizzy for 11.88 s")
  expect report_on("3 spins, 1.75 spins right").contains("dizzy for 3.50 s")
  expect report_on("3 spins, 1.71 spins right").contains("only sloshing")
  expect report_on("3 spins, 3 spins right").contains("swirling right at 0.27")
}

test "dawdling doesn't beat a counter-turn" {
  expect report_on("3 spins, 0.001 cartwheels in 20s").contains("all quiet 23.26 s")
  expect report_on("3 spins, 1.71 spins right").contains("all quiet 7.02 s")
}
