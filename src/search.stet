// Looks for the ending that quiets a routine soonest.
import ./ending { Count, CounterTurn, Ending, ticks_per_hundredth }
import ./rehearsal { Rehearsal }
import ./report { Seconds, in_ticks }
import ./routine { Move }
import ./tuning { Axis }
import ./words { Pace }

data Choice { ending: Ending, score: Seconds }

// The lowest is the best. Ties go to fewer turns, so an ending has to beat adding nothing, then to
// the smaller count, and then to the slower pace.
fn Choice.rank(self) -> (Int, Int, Int, Int) {
  (
    @score.units,
    @ending.size,
    @ending.sum(turn => turn.count),
    -@ending.sum(turn => ticks_per_hundredth(turn.pace)),
  )
}

type Search { start: Rehearsal, best: Choice }

fn Search.new(start: Rehearsal) -> Search {
  Search { start, best: Choice { ending: [], score: start.score() } }
}

fn Search.consider(edit self, ending: Ending) {
  if ending.sum(turn => turn.ticks()) > @start.room() { return }
  choice = Choice { ending, score: @start.after(ending.map(turn => turn.move())).score() }
  if choice.rank() < @best.rank() { @best = choice }
}

// An ending that's any later than this to settle can't tie with the best, even by rounding.
fn Search.deadline(self) -> Int { in_ticks(@best.score + 0.01) }

// The shortest counter-turn of each pace and direction.
fn least_turns(axis: Axis) -> List<CounterTurn> {
  Pace.all.flat_map(pace => [false, true].map(is_positive => {
    CounterTurn { axis, is_positive, pace, count: 1 }
  }))
}

// Tries to settle every loop by the deadline, with at most one counter-turn about each of `axes`.
// It tries the late loops in each order, and spends as little time on each as it can.
fn ending_by(start: Rehearsal, axes: [Axis], deadline: Int) -> Ending? {
  late = Axis.all.filter(axis => not start.settles_by(axis, deadline))
  if late.is_empty() { return Ending() }
  if not late.all(axis => axes.has(axis)) { return none }
  for axis in late {
    enough = least_turns(axis).filter_map(least => start.lengthened(least, deadline))
    turn = enough.min_by(each_turn => each_turn.ticks()) else continue
    others = axes.filter(other => other != axis)
    if ending_by(start.after([turn.move()]), others, deadline) is some(rest) {
      return [turn] + rest
    }
  }

  none
}

// Closes in on the earliest deadline that `ending_by` can meet.
fn Search.try_deadlines(edit self) {
  var missed = @start.ticks(), met = @deadline()
  while met - missed > 1 {
    deadline = (missed + met) / 2
    if ending_by(@start, @start.axes(), deadline) is some(ending) {
      @consider(ending)
      met = deadline
    } else {
      missed = deadline
    }
  }
}

// Scores every single counter-turn whose own loop settles soon enough for it to stand a chance.
fn Search.try_single_turns(edit self) {
  for least in @start.axes().flat_map(least_turns) {
    var next = copy least
    while @start.lengthened(next, @deadline()) is some(turn) {
      @consider([turn])
      next.count = turn.count + 1
    }
  }
}

// Every ending whose counts are each within 0.01 of these. A turn whose count falls to 0 is
// dropped.
fn neighbors(ending: [CounterTurn]) -> List<Ending> {
  turn = ending.last() else return [Ending()]
  neighbors(ending[..ending.size - 1]).flat_map(before => [-1, 0, 1].map(change => {
    count = Count.of(turn.count + change) else return before
    before + [CounterTurn { ..turn, count }]
  }))
}

// Each turn changes how the one before it eases out, which `ending_by` doesn't plan for.
fn Search.nudge_counts(edit self) {
  loop {
    before = copy @best.ending
    for ending in neighbors(before) { @consider(ending) }
    if @best.ending == before { return }
  }
}

// Returns no counter-turns if none that it finds would lower the score.
pub fn best_ending(typed: [Move]) -> Ending {
  var search = Search(Rehearsal(typed))

  // This goes first, since a good score rules out most single turns without their being scored.
  search.try_deadlines()
  search.try_single_turns()
  search.nudge_counts()
  search.best.ending
}
