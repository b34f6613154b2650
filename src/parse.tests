import random
import ./report
import ./test_routines { Spoken, Tenths, routine_of }
import ./timing

fn turn(axis: Axis, turns_a_second: F64, ticks: Size) -> Move {
  speed = (turns_a_second * 1e8).to_int() else panic("that's a number")
  Move { turn: Turn { axis, speed }, ticks, ease_ticks: 50 }
}

fn still(ticks: Size, ease: Int) -> Move { Move { turn: none, ticks, ease_ticks: ease } }

fn first_move(text: Str) -> Move { parse(text)[0] }

type Reading = understood(List<Move>) | refused(Problem)

fn reading(text: Str) -> Reading {
  :understood(parse(text) catch mistake { return :refused(mistake.problem) })
}

type SmallSpelling = a | an | the | to | of | do | times | keep | stand | steady | steadily

// --- Moves ---

test "the spec's routine" {
  expect parse("two cartwheels, a pirouette and a sudden stop")
    == [turn(:cartwheel, 1.0, 400), turn(:pirouette, 1.0, 200), still(10, 10)]
}

expect first_move("three slow cartwheels to the right") == turn(:cartwheel, -0.5, 1200)
expect first_move("somersault backward twice, quickly stop") == turn(:somersault, -1.0, 400)
expect first_move("a fast double backflip") == turn(:somersault, -2.0, 200)
expect first_move("two and a half forward somersaults") == turn(:somersault, 1.0, 500)
expect first_move("three quarters of a pirouette left") == turn(:pirouette, 1.0, 150)
expect first_move("a pirouette in half a second") == turn(:pirouette, 2.0, 100)
expect first_move("8 pirouettes in 2s") == turn(:pirouette, 4.0, 400)
expect first_move("keep spinning steadily for a minute") == turn(:pirouette, 1.0, 12_000)

test "a move's words can come in any order" (seed: Int) {
  (parts, expected) = each(
    ("three,slow,cartwheels,to the right", turn(:cartwheel, -0.5, 1200)),
    ("two and a half,flips,backward,in 2 seconds", turn(:somersault, -1.25, 400)),
    ("twirl,left,fast,for half a minute", turn(:pirouette, 2.0, 6000)),
  )

  var shuffled = parts.split(',').list(), rng = random.new(seed)
  rng.shuffle(edit shuffled)
  expect first_move(shuffled.join(" ")) == expected
}

test "a small word says nothing by itself" {
  place = each("# 2 fast spins", "2 # fast spins", "2 fast spins #", "1.5 and # half fast spins")
  expect parse(place.replace("#", each(SmallSpelling.all).name)) == parse("2 fast spins")
}

test "a time is rounded to the nearest 0.005 s" {
  expect first_move("rest for 1.002s") == still(200, 50)
  expect first_move("rest for 1.003s") == still(201, 50)
}

// --- Stops and rests ---

expect first_move("a gentle stop") == still(400, 400)
expect first_move("stop in 3 seconds") == still(600, 600)
expect first_move("stop in 0.055s") == still(11, 11)
expect first_move("stop in 0.005s") == first_move("sudden stop")
expect first_move("stop suddenly for 3 seconds") == still(600, 10)
expect first_move("rest") == still(200, 50)
expect first_move("stand still for six hours") == still(4_320_000, 50)

test "a routine that doesn't come to a stop is given one" {
  expect parse("Cartwheel.") == [turn(:cartwheel, 1.0, 200), still(50, 50)]
}

test "the typed moves have a stop only if one was typed" {
  expect typed_moves("spin") == [turn(:pirouette, 1.0, 200)]
  expect typed_moves("spin, stop") == parse("spin")
}

test "a brief rest is lengthened only if the head needs the time to stop" {
  spin = turn(:pirouette, 1.0, 200)
  expect parse("spin then rest 0.1s") == [spin, still(50, 50)]
  expect parse("spin, gentle stop for 1s, spin") == [spin, still(400, 400), spin, still(50, 50)]
  expect parse("spin, sudden stop for 0.1s") == [spin, still(20, 10)]
  expect parse("spin, stop, rest 0.1s") == [spin, still(50, 50), still(20, 50)]
}

const jumble: List<Text> =
  "spin backflip stop rest left back fast slow two twice half 0 0.01 30 s for in a and ,".words()
    .map(word => Text(word))

test "any jumble of words is refused, or leaves the head still" (picks: List<u8>) {
  text = picks.map(pick => jumble[Int(pick) % jumble.size]).join(" ")
  moves = parse(text) catch _ { return }
  for axis in Axis.all { expect routine.head_speeds(moves, axis).last() == 0 }
}

// --- Mistakes and limits ---

test "a mistake names the word or the move that it's in" {
  expect parse("spin, moonwalk left") fails Mistake { problem: :unknown_word, text: "moonwalk" }
  expect parse("spin, two left, stop") fails Mistake { problem: :no_move, text: "two left" }
}

expect parse(" , and ") fails Mistake { problem: :empty, .. }
expect parse("cartwheel pirouette") fails Mistake { problem: :repeated, .. }
expect parse("twenty five spins") fails Mistake { problem: :repeated, .. }
expect parse("a forward backflip") fails Mistake { problem: :repeated, .. }
expect parse("spin for 3") fails Mistake { problem: :no_time, .. }
expect parse("somersault left") fails Mistake { problem: :not_sideways, .. }
expect parse("cartwheel back") fails Mistake { problem: :only_sideways, .. }
expect parse("rest 3") fails Mistake { problem: :not_a_turn, .. }
expect parse("2 spins for 3 seconds") fails Mistake { problem: :count_and_for, .. }
expect parse("a fast spin in 3 seconds") fails Mistake { problem: :pace_and_in, .. }
expect parse("9 spins in 2 seconds") fails Mistake { problem: :too_fast, .. }
expect parse("0 spins in 0 seconds") fails Mistake { problem: :too_short, .. }
expect parse("{"9".repeat(300)} spins") fails Mistake { problem: :too_long, .. }
expect parse("rest for 6 hours, spin") fails Mistake { problem: :too_long, .. }
expect parse("rest for 6 hours, rest for 0.005s") fails Mistake { problem: :too_long, .. }

// fluid.tests shows that it settles within half a minute, and slow/longest.sh saves such a file.
test "the longest routine leaves room in a WAV for its stop and its settling" {
  ticks = parse("spin for 6 hours").sum(move => move.ticks)
  expect ticks + 30 * ticks_per_second + 2 * timing.margin_ticks <= timing.last_tick
}

// --- Numbers with fractions ---

test "a quarter of a cartwheel doesn't become a pirouette" {
  expect parse("cartwheel two and a quarter turns") fails Mistake { .. }
}

test "a decimal comma doesn't begin another move" {
  expect parse("spin right 1,5 turns") fails Mistake { .. }
}

test "a half move can follow one that's done twice" {
  expect parse("spin twice and a half cartwheel") == parse("2 spins, 0.5 cartwheels")
}

fn each_fraction() -> (Str, F64) {
  each(
    ("a half", 0.5),
    ("one half", 0.5),
    ("half a", 0.5),
    ("a quarter", 0.25),
    ("three quarter", 0.75),
    ("3 quarters of a", 0.75),
  )
}

test "a number and a fraction mean what their decimal does, wherever they are" {
  (fraction, value) = each_fraction()
  place = each("# flips", "spin right # times, flip", "cartwheel # turns", "spin for # seconds")
  text = place.replace("#", "{each("two", "2")} and {fraction}")
  if text.ends_with("and half a seconds") {
    expect parse(text) fails Mistake { problem: :rate, .. }  // Just as "2.5 a second" does.
  } else {
    expect reading(text) == reading(place.replace("#", "{2.0 + value}"))
  }
}

test "a fraction after twice adds to it, unless it has a move of its own" {
  (fraction, value) = each_fraction()
  expect parse("spin twice and {fraction}, flip") == parse("{2.0 + value} spins, flip")

  move = each("cartwheel", "slow turn right", "second rest")
  expect parse("spin twice and {fraction} {move}") == parse("2 spins, {value} {move}")
}

// --- Rates ---

test "three times a second isn't three seconds" {
  expect parse("spin three times a second") fails Mistake { problem: :rate, .. }
  expect first_move("spin three times in a second") == turn(:pirouette, 3.0, 200)
}

expect parse("twice a second spin") fails Mistake { problem: :rate, .. }

test "a count never becomes part of the time that follows it" {
  count = each("twice", "3", "three times", "1.5 times", "two and a half times", "double times")
  time = each("a second", "a minute", "an hour")
  text = each("spin {count} {time}", "{count} {time} spin", "keep spinning right {count} {time}")
  expect parse(text) fails Mistake { problem: :rate, .. }
}

fn spelled(small: [SmallSpelling]) -> Text { small.map(word => word.name).join(" ") }

// Numbers, fractions and multiples, and the small words that go between them.
const amounts: List<Text> = [
  "half", "quarter", "quarters", "double", "triple", "three", "0.5", "two and a half", "a", "of",
]

type AmountIndex = Int where 0 <= it < 10

test "any time that follows a count is refused as a rate" (
  small: List<SmallSpelling>,
  amount: List<AmountIndex>,
) {
  time = "{spelled(small)} {amount.map(index => amounts[index]).join(" ")}"
  for count in ["10 times", "double times", "once", "twice", "10 a", "two and a half an"] {
    for unit in ["s", "second", "minutes", "hour"] {
      rate = "{count} {time} {unit}"
      for text in ["spin {rate}", "{rate} spin", "flip, spin right for {rate}", "rest {rate}"] {
        expect parse(text) fails Mistake { problem: :rate, .. }
      }
    }
  }
}

test "\"for\" or \"in\" parts a count from a time, and a time by itself is no rate" {
  (time, ticks) = each(
    ("a half minute", 6000),
    ("half a minute", 6000),
    ("one half a minute", 6000),
    ("three quarters of a minute", 9000),
    ("0.25 of a minute", 3000),
    ("two and a half minutes", 30_000),
    ("a double minute", 24_000),
  )

  for text in ["spin {time}", "spin for {time}", "{time} spin"] {
    expect first_move(text) == turn(:pirouette, 1.0, ticks)
  }

  for count in ["2 times", "twice"] {
    expect parse("spin {count} in {time}") == parse("2 spins in {ticks / 200}s")
    expect parse("spin in {time} {count}") == parse("2 spins in {ticks / 200}s")
    expect parse("spin {count} for {time}") fails Mistake { problem: :count_and_for, .. }
    expect parse("spin {count}, {time} spin") == parse("2 spins, spin for {time}")
  }
}

// --- "Second", as a time or as "another" ---

test "a second cartwheel is one more cartwheel" {
  (text, meaning) = each(
    ("a cartwheel, then a second fast cartwheel", "cartwheel, fast cartwheel"),
    ("a second slow cartwheel", "slow cartwheel"),
    ("a double flip and a second double flip", "2 flips, 2 flips"),
  )

  expect parse(text) == parse(meaning)
}

test "part of a second is still a time" {
  time = each("half a second", "a half second", "0.5 of a second", "two quarters of a second")
  expect first_move("spin {time}") == turn(:pirouette, 1.0, 100)
}

expect first_move("wait a second") == still(200, 50)
expect first_move("for a second spin fast") == turn(:pirouette, 2.0, 200)
expect first_move("a 2 second spin") == turn(:pirouette, 1.0, 400)
expect first_move("a half second spin") == turn(:pirouette, 1.0, 100)
expect first_move("a second of fast cartwheels") == turn(:cartwheel, 2.0, 200)
expect parse("spin 2 and a second half flip") == parse("spin 2, a half flip")
expect parse("a second flip left") fails Mistake { text: "a second flip left", .. }

// A word of each kind, or none at all.
const one_of_each: List<Text> = [
  "", "spin", "rest", "right", "fast", "2", "half", "second", "minute", "for", "in", "a", "of",
]

test "a move can begin with \"a second\" just as with \"a\", unless \"of\" comes next" {
  earlier = each("", "a flip and", "rest a second,")
  first = each(one_of_each)
  for middle in one_of_each {
    for last in one_of_each {
      move = "{first} {middle} {last}".trim()
      if move.starts_with("of") { continue }
      (ordinal, plain) = (reading("{earlier} a second {move}"), reading("{earlier} a {move}"))
      if move.contains("spin") or move.contains("rest") {
        expect ordinal == plain
      } else {
        // With no name after it, "second" is a time, so the reasons can differ.
        expect ordinal is :refused(_) and plain is :refused(_)
      }
    }
  }
}

// "Seconds" is always a time, so it shows how a "second" that's a time has to be read.
test "\"second\" is left out if all around it allows \"another\", and is otherwise a time" {
  (before, before_allows) = each(
    ("", true),
    ("fast", true),
    ("2 right", true),
    ("for 3 seconds", true),
    ("flip twice then", true),
    ("wait", false),
    ("2", false),
    ("twice", false),
    ("two and a half", false),
    ("three quarters", false),
    ("half", false),
    ("double", false),
    ("triple", false),
    ("for", false),
    ("in", false),
  )

  (after, after_allows) = each(
    ("spin", true),
    ("stop", true),
    ("slow spin", true),
    ("half of a spin", true),
    ("two and a half spins", true),
    ("spin in a second", true),
    ("of slow spins", false),
    ("then spin", false),
    ("", false),
  )

  meaning = if before_allows and after_allows { "" } else { "seconds" }
  for small in ["", "a", "the", "of a", "times a"] {
    expect reading("{before} {small} second {after}")
      == reading("{before} {small} {meaning} {after}")
  }
}

test "the other units are times, before a move's name or after it" {
  (unit, ticks) = each(("seconds", 200), ("minute", 12_000), ("hour", 720_000))
  text = each("a {unit} fast spin", "a fast spin a {unit}")
  expect first_move(text) == turn(:pirouette, 2.0, ticks)
}

// --- "Keep" ---

// A turn that's long enough for the head to reach its speed, which needn't be a round number.
fn full_turn(axis: Axis, tenths: Tenths) -> Text {
  "{F64(tenths.abs()) / 10.0} {axis.name}s {way_of(axis, tenths)} in 1.1s"
}

fn way_of(axis: Axis, speed: Int) -> Str { report.direction(axis, speed > 0) }

test "the head never changes its direction or speed in a kept turn that names neither" (
  earlier: Spoken,
  axis: Axis,
  tenths: Tenths,
  seed: Int,
) {
  if tenths == 0 { return }
  before = "{routine_of(earlier)}, {full_turn(axis, tenths)}"
  from = typed_moves(before).sum(move => move.ticks)
  var rng = random.new(seed)
  for length in ["for 2s", "twice", "0.1"] {
    var parts = ["keep", axis.name, length, "steadily"]
    rng.shuffle(edit parts)
    kept = parts.join(" ")
    speeds = routine.head_speeds(typed_moves("{before}, {kept} and {kept}"), axis)
    expect speeds.size > from and speeds[from..].all(speed => speed == speeds[from - 1])
  }
}

test "a kept turn that names its direction or its speed carries on just the other" (
  axis: Axis,
  tenths: Tenths,
) {
  if tenths == 0 { return }
  before = full_turn(axis, tenths)
  speed = first_move(before).turn_speed()
  for way in [1, -1] {
    expect parse("{before}, keep {axis.name} {way_of(axis, way)} for 2s")[1].turn_speed()
      == way * speed.abs()
  }

  for own in ["slowly twice", "fast for 2s", "in 4s", "3 in 2s"] {
    expect parse("{before}, keep {axis.name} {own}")
      == parse("{before}, {axis.name} {own} {way_of(axis, speed)}")
    expect parse("{before}, keep {axis.name} {own} {way_of(axis, -speed)}")
      == parse("{before}, {axis.name} {own} {way_of(axis, -speed)}")
  }
}

test "with no turn about its axis just before it, a kept turn has the usual defaults" (axis: Axis) {
  others = Axis.all.filter(other => other != axis).map(other => full_turn(other, -30))
  for between in others + ["stop", "rest for 0.1s", "keep still", full_turn(axis, 0)] {
    before = "{full_turn(axis, -30)}, {between}"
    expect parse("{before}, keep {axis.name} twice") == parse("{before}, {axis.name} twice")
  }

  expect parse("keep {axis.name} twice") == parse("{axis.name} twice")
}

test "a kept turn's count takes as long as the speed that it carries on needs" {
  expect parse("3 spins right in 2s, keep spinning 6 times")[1] == turn(:pirouette, -1.5, 800)
}

test "\"keep\" carries on a turn whatever it's called, and wherever the word is" {
  (text, meaning) = each(
    ("fast backflip, keep flip twice", "fast backflip, 2 fast backflips"),
    ("fast backflip, keep frontflip twice", "fast backflip, 2 fast frontflips"),
    ("fast twirl right, 2 and keep half turns", "fast spin right, 2.5 fast spins right"),
  )

  expect parse(text) == parse(meaning)
}

test "a kept turn lasts 30 s after anything, unless it has a count or a time" (
  earlier: Spoken?,
  axis: Axis,
) {
  before = earlier.map(said => routine_of(said)) else ""
  for own in ["", "steadily", "slowly", "fast", way_of(axis, -1)] {
    kept = "{before}, keep {axis.name} {own}"
    expect parse(kept) == parse("{kept} for 30 seconds")
  }

  for (own, ticks) in [("once fast", 100), ("half slowly", 200), ("for 2s", 400), ("in 3s", 600)] {
    expect typed_moves("{before}, keep {axis.name} {own}").last()?.ticks == ticks
  }
}

test "a kept turn's 30 s count toward the six hours" {
  expect typed_moves("rest for 21570s, keep spinning").sum(move => move.ticks) == max_ticks
  expect parse("rest for 21570.005s, keep spinning") fails Mistake { problem: :too_long, .. }
}

test "\"keep\" adds nothing to a stop or a rest" {
  before = each("", "3 fast spins right,")
  move = each("still", "still for 3s", "stop", "sudden stop")
  expect parse("{before} keep {move}") == parse("{before} {move}")
}

expect parse("fast spin right, keep spinning, spin").last_items(2)[0] == turn(:pirouette, 1.0, 200)
