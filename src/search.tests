import ./ears
import ./ending { in_words }
import ./parse { typed_moves }
import ./routine { max_ticks }
import ./test_routines { Said, Spoken, routine_of }

fn best_ending(typed: [Move]) -> Ending { best_plan(typed).ending }

fn words_for(text: Str) -> Text { in_words(best_ending(typed_moves(text))) }

// What the command would print, in hundredths of a second.
fn real_score(typed: [Move], ending: [CounterTurn]) -> Int {
  report.score(ears.tumble(typed + moves_of(ending) + [usual_stop])).units
}

expect words_for("3 spins") == "1.85 fast pirouettes right"

expect words_for("two cartwheels, a pirouette and a sudden stop")
  == "1.15 fast cartwheels right, 0.62 fast pirouettes right"

expect words_for("3 spins, rest for 30s") == ""
expect words_for("rest, 0 spins in 2s") == ""

fn turned_axes(typed: [Move]) -> List<Axis> {
  Axis.all.filter(axis => routine.head_speeds(typed, axis).any(speed => speed != 0))
}

// The slow model: it scores every single counter-turn that doesn't itself outlast `score`. They're
// in the order that breaks a tie, by count and then from slow to fast.
fn single_turns(typed: [Move], score: Int) -> List<(CounterTurn, Int)> {
  start = Rehearsal(typed)
  most_ticks = 2 * score + 2 - typed.sum(move => move.ticks)
  var scored = List<(CounterTurn, Int)>()
  for count in 1..=most_ticks {
    for pace in [Pace.slow, :normal, :fast] {
      for axis in turned_axes(typed) {
        for is_positive in [true, false] {
          turn = CounterTurn { axis, is_positive, pace, count }
          if turn.ticks() <= most_ticks {
            scored.push((turn, start.after([turn.move()]).score().units))
          }
        }
      }
    }
  }

  scored
}

test "no single counter-turn scores lower, and a tie goes to the smaller count and slower pace" {
  set_time_limit(120s)
  typed = typed_moves(
    each(
      "half a spin",
      "0.42 fast spins",  // 0.32 and 0.33 slow pirouettes tie.
      "0.1 slow flips, sudden stop",
      "0.02 fast cartwheels right",
      "3 spins, 1.71 spins right",
      "3 spins, rest for 12s",
      "3 spins, rest for 15.5s",
      "flip, rest for 20s, 4 spins in 1s, 3.2 spins right in 0.8s, sudden stop",
    )
  )

  ending = best_ending(typed)
  score = real_score(typed, ending)
  singles = single_turns(typed, score)
  expect singles.all(single => single.1 >= score)
  if ending is [turn] {
    first = singles.first_where(single => single.1 == score) else panic("its own turn is there")
    expect (turn.count, turn.pace) == (first.0.count, first.0.pace)
  }
}

test "a tie goes to the smaller count before it goes to the slower pace" {
  ranks = [(5, Pace.slow), (5, Pace.normal), (5, Pace.fast), (6, Pace.slow)].map(
    ((count, pace)) => {
      turn = CounterTurn { axis: :pirouette, is_positive: true, pace, count }
      Choice { ending: [turn], score: 3.00 }.rank()
    }
  )

  for i in 1..ranks.size { expect ranks[i - 1] < ranks[i] }
}

test "an ending lowers the score, with at most one turn for each axis that was turned" (
  said: Spoken,
) {
  typed = typed_moves(routine_of(said))
  ending = best_ending(typed)
  expect ending.is_empty() or real_score(typed, ending) < real_score(typed, [])
  for axis in Axis.all {
    expect ending.count(turn => turn.axis == axis)
      <= if turned_axes(typed).has(axis) { 1 } else { 0 }
  }
}

test "the two routines in NOTES.md are coached to their target scores" {
  (text, target) = each(
    ("two cartwheels, a pirouette and a sudden stop", 640),
    ("2 cartwheels, 2 backflips, 3 fast spins right", 970),
  )

  typed = typed_moves(text)
  expect real_score(typed, best_ending(typed)) <= target
}

fn dizzy_ticks(typed: [Move], ending: [CounterTurn]) -> Int {
  ear = ears.tumble(typed + moves_of(ending) + [usual_stop]).left
  ear.settled_at() - ear.head_stops_at()
}

// 799 ticks could be printed as 4.00 s.
test "an ending leaves me dizzy for under 4 s" (said: Spoken) {
  typed = typed_moves(routine_of(said))
  ending = best_ending(typed)
  expect ending.is_empty() or dizzy_ticks(typed, ending) < 799
}

test "so does an ending to the hardest spinning or shaking" {
  typed = typed_moves(
    each(
      "120 spins in 30s",
      "40 cartwheels in 10s, 12 backflips in 3s, 8 spins in 2s, sudden stop",
      "1.12 spins in 0.28s, sudden stop, ".repeat(20),
      "0.46 spins in 0.115s, sudden stop, 0.46 spins right in 0.115s, sudden stop, ".repeat(20),
    )
  )

  expect dizzy_ticks(typed, best_ending(typed)) < 799
}

test "changing one count by 0.01 doesn't lower the score" (said: Spoken) {
  typed = typed_moves(routine_of(said))
  ending = best_ending(typed)
  score = real_score(typed, ending)
  for at, turn in ending {
    for count in [turn.count - 1, turn.count + 1] {
      var changed = copy ending
      if count == 0 { _ = changed.remove(at) } else { changed[at].count = count }
      expect real_score(typed, changed) >= score
    }
  }
}

// Puts so long a rest before these moves that the six hours have just this many ticks left.
fn with_room(typed: [Move], room: Size) -> List<Move> {
  [Move { ..usual_stop, ticks: max_ticks - room - typed.sum(move => move.ticks) }] + typed
}

test "an ending uses what's left of the six hours, and no more" {
  (room, words) =
    each((0, ""), (1, "0.01 fast pirouettes right"), (100, "1.00 fast pirouettes right"))
  expect in_words(best_ending(with_room(typed_moves("3 spins, stop"), room))) == words
}

// The first needs an order that looks worse until it's nudged, and the second a spare axis.
test "I'm dizzy for under 4 s where the six hours barely leave room for it" {
  (text, room) = each(
    ("0.84 fast flips, 0.53652 cartwheels right in 0.53s", 99),
    ("0.50404 backflips in 0.18s, 0.21808 backflips in 0.1s, 0.11 cartwheels", 58),
  )

  typed = typed_moves(text)
  ending = best_ending(with_room(typed, room))
  expect ending.sum(turn => turn.ticks()) <= room
  expect dizzy_ticks(typed, ending) < 799
}

test "writing every turn the other way gives the same counter-turns the other way" (said: Spoken) {
  other_way: Spoken = said.map(move => match move {
    :turn(axis, tenths, ticks) => Said.turn(axis, -tenths, ticks)
    else => move
  })

  ending = best_ending(typed_moves(routine_of(said)))
  opposite = best_ending(typed_moves(routine_of(other_way)))
  expect moves_of(opposite) == routine.mirrored(moves_of(ending))
}

// The cartwheel's loop is at rest long before the end, so either direction does as well.
test "so it does when both directions tie" {
  ending = best_ending(typed_moves("cartwheel, rest for 20s, 7 slow spins"))
  expect ending.any(turn => turn.axis == :cartwheel)
  expect best_ending(typed_moves("cartwheel right, rest for 20s, 7 slow spins right"))
    == reversed(ending)
}
