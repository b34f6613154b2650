// Looks for the ending that quiets a routine soonest.
import ./ending {
  Count, CounterTurn, Ending, moves_of, reversed, reversing_mirrors_the_moves, ticks_per_hundredth,
}
import ./fluid { ticks_per_second }
import ./rehearsal { Rehearsal, Times, are_times_of }
import ./report { Seconds }
import ./routine { Move, Pace, usual_stop }
import ./tuning { Axis }

data Choice { ending: Ending, score: Seconds }

// The lowest is the best. Ties go to fewer turns, so an ending has to beat adding nothing, then to
// the smaller count, and then to the slower pace.
fn Choice.rank(self) -> (Int, Int, Int, Int) {
  (
    @score.units,
    @ending.size,
    @ending.sum(turn => turn.count),
    -@ending.sum(turn => ticks_per_hundredth(turn.pace)),
  )
}

type Search { start: Rehearsal, best: Choice }

fn Search.new(start: Rehearsal) -> Search {
  Search { start, best: Choice { ending: [], score: start.score() } }
}

fn Search.consider(edit self, ending: Ending) {
  if ending.sum(turn => turn.ticks()) > @start.room() { return }
  finished = @start.after(moves_of(ending))
  if not Axis.all.all(axis => finished.settles_by(axis, @deadline())) { return }
  choice = Choice { ending, score: finished.score() }
  if choice.rank() < @best.rank() { @best = choice }
}

// An ending that's any later than this to settle can't tie with the best, even by rounding.
fn Search.deadline(self) -> Int { (@best.score.units + 1) * ticks_per_second / 100 }

// The shortest counter-turn of each pace and direction.
fn least_turns(axis: Axis) -> List<CounterTurn> {
  Pace.all.flat_map(pace => [false, true].map(is_positive => {
    CounterTurn { axis, is_positive, pace, count: 1 }
  }))
}

// Tries to settle every loop by the deadline. It takes the axes in this order, and spends as little
// time on each as it can.
fn ending_by(start: Rehearsal, order: [Axis], deadline: Int) -> Ending? {
  var ending = Ending(), so_far = start
  for axis in order {
    if so_far.settles_by(axis, deadline) { continue }
    enough = least_turns(axis).filter_map(least => so_far.lengthened(least, deadline))
    turn = try enough.min_by(each_turn => each_turn.ticks())
    ending.push(turn)
    so_far = so_far.after([turn.move()])
  }

  if order.all(axis => so_far.settles_by(axis, deadline)) { ending } else { none }
}

// Closes in on the earliest deadline that `ending_by` can meet.
fn Search.try_deadlines(edit self, order: [Axis]) {
  var missed = @start.ticks(), met = @deadline()
  while met - missed > 1 {
    deadline = (missed + met) / 2
    if ending_by(@start, order, deadline) is some(ending) {
      @consider(ending)
      met = deadline
    } else {
      missed = deadline
    }
  }
}

// Scores every single counter-turn whose own loop settles soon enough for it to stand a chance.
fn Search.try_single_turns(edit self) {
  for least in @start.axes().flat_map(least_turns) {
    var next = copy least
    while @start.lengthened(next, @deadline()) is some(turn) {
      @consider([turn])
      next.count = turn.count + 1
    }
  }
}

// Every ending whose counts are each within 0.01 of these. A turn whose count falls to 0 is
// dropped.
fn neighbors(ending: [CounterTurn]) -> List<Ending> {
  turn = ending.last() else return [Ending()]
  neighbors(ending[..ending.size - 1]).flat_map(before => [-1, 0, 1].map(change => {
    count = Count.of(turn.count + change) else return before
    before + [CounterTurn { ..turn, count }]
  }))
}

// Each turn changes how the one before it eases out, which `ending_by` doesn't plan for.
fn Search.nudge_counts(edit self) {
  loop {
    before = copy @best.ending

    // A brief turn about a spare axis can help too, by drawing out the stop.
    spare = @start.axes().filter(axis => before.all(turn => turn.axis != axis))
    for is_positive in [false, true] {
      var padded = copy before
      for axis in spare {
        padded.push(CounterTurn { axis, is_positive, pace: :fast, count: 1 })
      }

      for ending in neighbors(padded) { @consider(ending) }
    }

    if @best.ending == before { return }
  }
}

fn orders(axes: [Axis]) -> List<List<Axis>> {
  if axes.is_empty() { return [List<Axis>()] }
  axes.flat_map(last => orders(axes.filter(axis => axis != last)).map(before => before + [last]))
}

// An ending, and the routine's times without it and with it.
pub data Plan { ending: Ending, own: Times, coached: Times }

fn best_after(start: Rehearsal) -> Ending {
  var search = Search(start)
  for order in orders(start.axes()) {
    // Each order is nudged by itself, since the best one beforehand often isn't the best after.
    var in_order = Search(start)
    in_order.try_deadlines(order)
    in_order.nudge_counts()
    search.consider(in_order.best.ending)
  }

  // This goes last, since a good score rules out most single turns without their being scored.
  search.try_single_turns()
  search.best.ending
}

fn search_after(typed: [Move]) -> Plan {
  claim are_times_of(typed + [usual_stop], result.own)
  claim are_times_of(typed + moves_of(result.ending) + [usual_stop], result.coached)

  start = Rehearsal(typed)
  ending = best_after(start)
  Plan { ending, own: start.times(), coached: start.after(moves_of(ending)).times() }
}

// Has no counter-turns if none that it finds would lower the score.
pub fn best_plan(typed: [Move]) -> Plan {
  claim are_times_of(typed + [usual_stop], result.own)
  claim are_times_of(typed + moves_of(result.ending) + [usual_stop], result.coached)

  // The search favors one direction in a tie. So of a routine and its mirror image, it only ever
  // sees the one that begins to the left or forward.
  if not begins_negative(typed) { return search_after(typed) }
  reflection = routine.mirrored(typed)
  plan = search_after(reflection)
  ending = reversed(plan.ending)

  // Both times were found in the mirror, and neither is changed by coming out of it.
  proof reversing_mirrors_the_moves(plan.ending)
  proof rehearsal.mirroring_keeps_true_times(
    reflection + [usual_stop],
    typed + [usual_stop],
    plan.own,
  )

  // The same step, for the routine with its ending.
  proof rehearsal.mirroring_keeps_true_times(
    reflection + moves_of(plan.ending) + [usual_stop],
    typed + moves_of(ending) + [usual_stop],
    plan.coached,
  )
  Plan { ..plan, ending }
}

fn begins_negative(moves: [Move]) -> Bool {
  moves.first_where(move => move.turn_speed() != 0) is some(first) and first.turn_speed() < 0
}

// Writing every turn the other way gives the same counter-turns the other way, and the same times.
pub proof fn mirroring_reverses_the_ending(typed: [Move]) {
  require any move in typed { move.turn_speed() != 0 }

  claim if best_plan(typed) returns plan {
    if best_plan(routine.mirrored(typed)) returns opposite {
      opposite == Plan { ..plan, ending: reversed(plan.ending) }
    }
  }

  prove routine.mirrored(routine.mirrored(typed)) == typed
  prove begins_negative(routine.mirrored(typed)) != begins_negative(typed)
}
