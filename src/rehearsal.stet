// Follows a routine without keeping its history, so that many endings can be tried from where it
// leaves off, at a cost that doesn't depend on its length.
import ./ending { CounterTurn }
import ./fluid { Loop, Speed, at_rest }
import ./parse { max_ticks, usual_stop }
import ./report { Seconds }
import ./routine { Move }
import ./tuning { Axis }

// One loop of the left ear. Its times are those that a Track would have, if nothing moved again.
type Trial {
  axis: Axis,
  fluid: Loop = at_rest,
  ticks: Size = 0,
  head_stops_at: Size = 0,
  settled_at: Size = 0,
}

fn Trial.step(edit self, head: Speed) {
  @fluid = @fluid.after(head)
  @ticks += 1
  if head != 0 { @head_stops_at = @ticks }
  if @fluid.flow() != 0 { @settled_at = @ticks + 1 }
}

fn Trial.after(self, move: Move) -> Trial {
  var trial = self
  for tick in 0..move.ticks { trial.step(move.speed_in(tick, @axis, @fluid.head)) }
  trial
}

// A head that has stopped already just keeps still through the usual stop.
fn Trial.stopped(self) -> Trial { @after(usual_stop) }

fn Trial.drained(self) -> Trial {
  var trial = self
  while trial.fluid != at_rest { trial.step(0) }
  trial
}

fn Trial.settles_by(self, deadline: Int) -> Bool {
  if not @fluid.may_settle_in(deadline - @ticks, usual_stop.ticks) { return false }
  stopped = @stopped()
  stopped.fluid.may_settle_in(deadline - stopped.ticks, 0)
    and stopped.drained().settled_at <= deadline
}

// A routine so far.
pub type Rehearsal { trials: [Trial; 3] }

pub fn Rehearsal.new(moves: [Move]) -> Rehearsal {
  trials = [Trial { axis: :cartwheel }, Trial { axis: :somersault }, Trial { axis: :pirouette }]
  Rehearsal { trials }.after(moves)
}

pub fn Rehearsal.after(self, moves: [Move]) -> Rehearsal {
  var trials = @trials
  for move in moves {
    for edit trial in trials { trial = trial.after(move) }
  }

  Rehearsal { trials }
}

// The score, if the routine ended here.
pub fn Rehearsal.score(self) -> Seconds {
  var stop = 0, settled = 0
  for trial in @trials {
    finished = trial.stopped().drained()
    stop = max(stop, finished.head_stops_at)
    settled = max(settled, finished.settled_at)
  }

  report.score_at(stop, settled)
}

pub fn Rehearsal.ticks(self) -> Size { @trials[0].ticks }

// The axes that the head has turned about.
pub fn Rehearsal.axes(self) -> List<Axis> {
  @trials.filter(trial => trial.head_stops_at > 0).map(trial => trial.axis)
}

// How many more ticks of moves the six hours have room for.
pub fn Rehearsal.room(self) -> Int { max_ticks - @ticks() }

// Whether this axis's fluid would be at rest for good by that tick, if the routine ended here.
pub fn Rehearsal.settles_by(self, axis: Axis, deadline: Int) -> Bool {
  @trials[Int(axis)].settles_by(deadline)
}

// Raises this counter-turn's count as little as it takes for its own loop to settle by the
// deadline. Returns none if the turn would outlast the deadline or the six hours.
pub fn Rehearsal.lengthened(self, least: CounterTurn, deadline: Int) -> CounterTurn? {
  var trial = @trials[Int(least.axis)], turn = least
  move = least.move()
  from = trial.fluid.head
  while turn.ticks() <= min(deadline - @ticks(), @room()) {
    // A longer turn begins just as a shorter one does.
    for tick in trial.ticks - @ticks()..turn.ticks() {
      trial.step(move.speed_in(tick, turn.axis, from))
    }

    if trial.settles_by(deadline) { return turn }
    turn.count += 1
  }

  none
}
