// Reads a routine such as "two cartwheels, a pirouette and a sudden stop".
import ./fluid { Speed, max_speed, ticks_per_second, turn_per_second }
import ./routine { Move, Pace, Turn, max_ticks, with_stop }
import ./tuning { Axis }
import ./words { Action, Direction, Word }

// How long "keep spinning" goes on by itself, which is long enough for the chord to heal.
const keeping_ticks = 30 * ticks_per_second

pub table Problem | advice: Str {
  empty           | "describe a routine, such as \"two cartwheels and a sudden stop\""
  unknown_word    | "the words to use are cartwheel, somersault, pirouette, stop, rest, left, right, forward, backward, slow, fast, numbers, and \"for\" or \"in\" so many seconds"
  no_move         | "name a move: cartwheel, somersault, pirouette, stop or rest"
  repeated        | "a move has one name, count, direction, pace and time; put commas between moves"
  no_time         | "give a time, such as \"for 3 seconds\""
  not_sideways    | "somersaults go forward or backward"
  only_sideways   | "cartwheels and pirouettes go left or right"
  not_a_turn      | "a stop or a rest has no count or direction"
  count_and_for   | "give a count or \"for\" a time, or fit the count \"in\" a time"
  rate            | "to set a speed, fit a count \"in\" a time, such as \"6 spins in 2 seconds\""
  pace_and_in     | "\"in\" a time sets the pace already"
  too_fast        | "nobody here turns more than four times a second"
  too_short       | "a move lasts at least 0.005 seconds"
  too_long        | "a WAV has no room for a routine of over six hours"
}

// `text` is the word or the move that has the problem.
pub data Mistake { problem: Problem, text: Text }

// "For" keeps a move going at its pace, and "in" sets the pace so that the move just fits.
data Time { seconds: F64, sets_pace: Bool }

// What's said about one move.
data Phrase {
  action: Action? = none,
  count: F64? = none,
  direction: Direction? = none,
  pace: Pace? = none,
  time: Time? = none,
  keeps: Bool = false,  // Whether "keep" is among its words.
}

fn set_once<T>(edit slot: T?, take value: T) {
  if slot is not none { fail Problem.repeated }
  slot = some(value)
}

// Reads an amount such as "3", "half" or "three quarters" from the start of `rest`, if it has one.
fn read_amount(edit rest: Deque<Word>) -> F64? {
  var amount: F64? = none
  if rest.first() is some(:number(value)) {
    amount = value
    _ = rest.pop_front()
  }

  if rest.first() is some(:factor(value)) {
    amount = value * (amount else 1.0)
    _ = rest.pop_front()
  }

  amount
}

// Whether these words end as the count of a rate does, such as "ten times" or "ten a".
fn ends_in_a_count(said: [Word]) -> Bool {
  said.last() is some(:small(:times)) or said.last_items(2) is [:number(_), :small(:article)]
}

// Whether a time follows such a count, as in "twice a half second". Without its small words, that
// would read as "two half seconds".
fn has_a_rate(said: [Word]) -> Bool {
  var follows_a_count = false
  for at, word in said {
    if follows_a_count and word is :unit(_) { return true }
    if word is not :small(_) | :number(_) | :factor(_) { follows_a_count = false }
    if ends_in_a_count(said[..at + 1]) { follows_a_count = true }
  }

  false
}

// Whether a "second" between these words, and before the move's name, is a time.
fn second_is_a_time(before: [Word], after: [Word]) -> Bool {
  previous = before.last_where(word => word is not :small(_))
  previous is some(:number(_) | :factor(_) | :for_time | :in_time)
    or after.first() is some(:small(:of))
}

// Makes a unit of each "second" that's a time, and drops each that means "another", as in "a second
// cartwheel".
fn resolve_seconds(said: [Word]) -> List<Word> {
  name_at = said.find_where(word => word is :action(_))
  var resolved = List<Word>()
  for at, word in said {
    is_before_name = name_at is some(name) and at < name
    if word is not :second {
      resolved.push(word)
    } else if not is_before_name or second_is_a_time(said[..at], said[at + 1..]) {
      resolved.push(:unit(1.0))
    }
  }

  resolved
}

fn read_phrase(said: [Word]) -> Phrase {
  if has_a_rate(said) { fail Problem.rate }

  var phrase = Phrase { keeps: said.has(:small(:keep)) }, rest = Deque<Word>()
  for word in said {
    if word is not :small(_) { rest.push_back(word) }
  }

  while not rest.is_empty() {
    lead = if rest[0] is :for_time | :in_time { rest.pop_front() } else { none }
    amount = read_amount(edit rest)
    if rest.first() is some(:unit(unit)) {
      _ = rest.pop_front()
      seconds = unit * (amount else 1.0)
      set_once(edit phrase.time, Time { seconds, sets_pace: lead == :in_time })
    } else if lead is not none {
      fail Problem.no_time
    } else if amount is some(count) {
      set_once(edit phrase.count, count)
    } else {
      match rest.pop_front() {
        some(:action(action)) => set_once(edit phrase.action, action)
        some(:direction(direction)) => set_once(edit phrase.direction, direction)
        some(:pace(pace)) => set_once(edit phrase.pace, pace)
        else => panic("every other kind of word was read above")
      }
    }
  }

  phrase
}

fn ticks_in(seconds: F64) -> Size {
  ticks = seconds * F64(ticks_per_second)
  if ticks < 1.0 { fail Problem.too_short }
  ticks.round().to_int(1, max_ticks) else fail Problem.too_long
}

fn sign(axis: Axis, way: Direction) -> Int {
  is_sideways = way is :left | :right
  if axis == :somersault and is_sideways { fail Problem.not_sideways }
  if axis != :somersault and not is_sideways { fail Problem.only_sideways }
  if way is :left | :forward { 1 } else { -1 }
}

fn speed_to_fit(turns: F64, seconds: F64) -> Speed {
  claim if succeeds { result >= 0 }

  (turns / seconds * F64(turn_per_second)).round().to_int(0, max_speed) else fail Problem.too_fast
}

// `before` is the turn of the move just before, unless that's a stop or a rest, or there's none.
fn turning(phrase: Phrase, axis: Axis, direction: Direction?, before: Turn?) -> Move {
  // Carrying on a turn changes neither its direction nor its speed, unless the phrase says so.
  claim if succeeds and phrase.keeps and before is some(turn) and turn.axis == axis {
    spec speed = result.speed(axis)
    (if direction is none { speed.sign() * turn.speed.sign() >= 0 })
      and (if turn.speed != 0 and phrase.pace is none and phrase.time?.sets_pace != true {
        speed.abs() == turn.speed.abs()
      })
  }

  // This gives the direction and the pace, where the phrase doesn't.
  unsaid = match before {
    some(turn) if phrase.keeps and turn.axis == axis and turn.speed != 0 => turn.speed
    else => Pace.normal.speed
  }

  turns = phrase.count else 1.0
  pace = if phrase.pace is some(given) { given.speed } else { unsaid.abs() }
  (ticks, speed) = match phrase.time {
    none if phrase.keeps and phrase.count is none => (keeping_ticks, pace)
    none => (ticks_in(turns / (F64(pace) / F64(turn_per_second))), pace)
    some(time) if time.sets_pace => (ticks_in(time.seconds), speed_to_fit(turns, time.seconds))
    some(_) if phrase.count is not none => fail Problem.count_and_for
    some(time) => (ticks_in(time.seconds), pace)
  }

  way = if direction is some(given) { sign(axis, given) } else { unsaid.sign() }
  Move.turning(axis, speed * way, ticks)
}

fn keeping_still(phrase: Phrase, least_ticks: Size) -> Move {
  if phrase.count is not none or phrase.direction is not none { fail Problem.not_a_turn }
  stopping = Move.stopping((phrase.pace else :normal).stop_ticks)
  time = phrase.time else return Move { ..stopping, ticks: max(stopping.ticks, least_ticks) }
  ticks = ticks_in(time.seconds)
  if not time.sets_pace { return Move { ..stopping, ticks } }

  // Anything quicker than a sudden stop would jerk a note's pitch hard enough to click.
  Move.stopping(max(ticks, Pace.fast.stop_ticks))
}

fn read_move(said: [Word], before: Turn?) -> Move {
  phrase = read_phrase(resolve_seconds(said))
  action = phrase.action else fail Problem.no_move
  if phrase.pace is not none and phrase.time?.sets_pace == true { fail Problem.pace_and_in }
  match action {
    :turn(axis) => turning(phrase, axis, phrase.direction, before)
    :flip(_) if phrase.direction is not none => fail Problem.repeated
    :flip(direction) => turning(phrase, :somersault, direction, before)
    :stop => keeping_still(phrase, 0)
    :rest => keeping_still(phrase, ticks_per_second)
  }
}

pub fn parse(text: Str) -> List<Move> {
  // The head takes at least 0.05 s over any change of speed, since a quicker one would click.
  claim if succeeds {
    every move in result { 20 * move.ease_ticks >= ticks_per_second }
  }

  // Every stop or rest leaves the head still, wherever it is in the routine.
  claim if succeeds { routine.stops_are_whole(result) }

  // The routine ends with one, so its end is no sudden change of speed either.
  claim if succeeds { result.last() is some(end) and end.turn is none }

  with_stop(typed_moves(text))
}

// Returns just the moves that were typed, so the head may still be turning after the last.
pub fn typed_moves(text: Str) -> List<Move> {
  claim if succeeds { not result.is_empty() and routine.stops_are_whole(result) }

  clauses = words.clauses(text) catch e { fail Mistake { problem: :unknown_word, text: e.text } }
  var moves = List<Move>(), ticks = 0
  for clause in clauses {
    before = moves.last()?.turn
    var move = read_move(clause.words, before) catch problem {
      fail Mistake { problem, text: clause.text }
    }

    // However brief a rest is, a head that's turning needs time to stop.
    if move.turn is none and before is not none { move.ticks = max(move.ticks, move.ease_ticks) }

    ticks += move.ticks
    if ticks > max_ticks { fail Mistake { problem: :too_long, text: clause.text } }
    moves.push(move)
  }

  if moves.is_empty() { fail Mistake { problem: :empty, text } }
  moves
}
