// Follows a routine without keeping its history, so that many endings can be tried from where it
// leaves off, at a cost that doesn't depend on its length.
import ./fluid { Loop, Speed, at_rest }
import ./parse { usual_stop }
import ./report { Seconds }
import ./routine { Move }
import ./tuning { Axis }

// One loop of the left ear. Its times are those that a Track would have, if nothing moved again.
type Trial {
  axis: Axis,
  fluid: Loop = at_rest,
  ticks: Size = 0,
  head_stops_at: Size = 0,
  settled_at: Size = 0,
}

fn Trial.step(edit self, head: Speed) {
  @fluid = @fluid.after(head)
  @ticks += 1
  if head != 0 { @head_stops_at = @ticks }
  if @fluid.flow() != 0 { @settled_at = @ticks + 1 }
}

fn Trial.after(self, move: Move) -> Trial {
  var trial = self
  for tick in 0..move.ticks { trial.step(move.speed_in(tick, @axis, @fluid.head)) }
  trial
}

// A head that has stopped already just keeps still through the usual stop.
fn Trial.finished(self) -> Trial {
  var trial = @after(usual_stop)
  while trial.fluid != at_rest { trial.step(0) }
  trial
}

// A routine so far.
pub type Rehearsal { trials: [Trial; 3] }

pub fn Rehearsal.new(moves: [Move]) -> Rehearsal {
  trials = [Trial { axis: :cartwheel }, Trial { axis: :somersault }, Trial { axis: :pirouette }]
  Rehearsal { trials }.after(moves)
}

pub fn Rehearsal.after(self, moves: [Move]) -> Rehearsal {
  var trials = @trials
  for move in moves {
    for edit trial in trials { trial = trial.after(move) }
  }

  Rehearsal { trials }
}

// The score, if the routine ended here.
pub fn Rehearsal.score(self) -> Seconds {
  var stop = 0, settled = 0
  for trial in @trials {
    finished = trial.finished()
    stop = max(stop, finished.head_stops_at)
    settled = max(settled, finished.settled_at)
  }

  report.score_at(stop, settled)
}
