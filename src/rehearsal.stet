// Follows a routine without keeping its history, so that many endings can be tried from where it
// leaves off, at a cost that doesn't depend on its length.
import ./ears
import ./ending { CounterTurn }
import ./fluid { Loop, Speed, at_rest, flow_at, fluid_at }
import ./report { Seconds }
import ./routine { Move, max_ticks, speeds_of, usual_stop }
import ./tuning { Axis }

// One loop of the left ear. Its times are those that a Track would have, if nothing moved again.
type Trial {
  axis: Axis,
  fluid: Loop = at_rest,
  ticks: Size = 0,
  head_stops_at: Size = 0,
  settled_at: Size = 0,
  speeds: ProofOnly<List<Speed>> = proof_only([]),
}
  claim @ticks == @speeds.size and @fluid == fluid_at(@speeds, @ticks)
  claim @fluid.head == (@speeds.last() else 0)
  claim @head_stops_at <= @ticks and (@head_stops_at == 0 or @speeds[@head_stops_at - 1] != 0)
  claim every tick in @head_stops_at..@ticks { @speeds[tick] == 0 }
  claim @settled_at <= @ticks + 1 and (@settled_at == 0 or flow_at(@speeds, @settled_at - 1) != 0)
  claim every tick in @settled_at..=@ticks { flow_at(@speeds, tick) == 0 }

fn Trial.step(edit self, head: Speed) {
  claim @axis == old @axis and @speeds == old @speeds + [head]

  @speeds = proof_only(@speeds + [head])
  @fluid = @fluid.after(head)
  @ticks += 1
  if head != 0 { @head_stops_at = @ticks }
  if @fluid.flow() != 0 { @settled_at = @ticks + 1 }
}

spec fn Trial.speeds_after(self, move: Move, ticks: Int) -> [Speed] {
  @speeds
    + range_list(0, ticks).map(tick => routine.eased(@speeds.last() else 0, move, @axis, tick))
}

fn Trial.after(self, move: Move) -> Trial {
  claim result.axis == @axis and result.speeds == @speeds_after(move, move.ticks)

  var trial = self
  for tick in 0..move.ticks {
    invariant trial.axis == @axis and trial.speeds == @speeds_after(move, tick)

    trial.step(move.speed_in(tick, @axis, @fluid.head))
  }

  trial
}

// Keeps the head still until the fluid is at rest.
fn Trial.drained(self) -> Trial {
  claim is_stop(@speeds, result.head_stops_at) and is_settling(@speeds, result.settled_at)

  var trial = self
  while trial.fluid != at_rest { trial.step(0) }

  prove every tick: Int { flow_at(trial.speeds, tick) == flow_at(@speeds, tick) } by {
    fluid.keeping_still_longer_changes_nothing(@speeds, trial.speeds, tick)
  }

  prove every tick: Size {
    if tick >= trial.ticks { flow_at(trial.speeds, tick) == 0 }
  } by {
    if tick >= trial.ticks { fluid.stays_at_rest(trial.speeds, trial.ticks, tick) }
  }

  trial
}

spec fn is_stop(speeds: [Speed], stop: Int) -> Bool {
  0 <= stop <= speeds.size
    and (stop == 0 or speeds[stop - 1] != 0)
    and every tick in stop..speeds.size { speeds[tick] == 0 }
}

spec fn is_settling(speeds: [Speed], settled: Int) -> Bool {
  (settled == 0 or flow_at(speeds, settled - 1) != 0) and every tick: Size {
    if tick >= settled { flow_at(speeds, tick) == 0 }
  }
}

fn Trial.settles_by(self, deadline: Int) -> Bool {
  if not @fluid.may_settle_in(deadline - @ticks, usual_stop.ticks) { return false }
  stopped = @after(usual_stop)
  stopped.fluid.may_settle_in(deadline - stopped.ticks, 0)
    and stopped.drained().settled_at <= deadline
}

// For each axis, the ticks from which the head and the fluid stay at rest.
pub data Times { stops: [Size; 3], settlings: [Size; 3] }

pub fn Times.score(self) -> Seconds {
  report.score_at(
    max(@stops[0], max(@stops[1], @stops[2])),
    max(@settlings[0], max(@settlings[1], @settlings[2])),
  )
}

pub spec fn are_times_of(moves: [Move], times: Times) -> Bool {
  every axis: Axis {
    is_stop(speeds_of(moves, axis), times.stops[Int(axis)])
      and is_settling(speeds_of(moves, axis), times.settlings[Int(axis)])
  }
}

// A routine so far.
pub type Rehearsal { trials: [Trial; 3], pub readonly moves: ProofOnly<List<Move>> }
  claim every axis: Axis {
    @trials[Int(axis)].axis == axis and @trials[Int(axis)].speeds == speeds_of(@moves, axis)
  }

pub fn Rehearsal.new(moves: [Move]) -> Rehearsal {
  claim result.moves == moves

  trials = [Trial { axis: :cartwheel }, Trial { axis: :somersault }, Trial { axis: :pirouette }]
  Rehearsal { trials, moves: proof_only([]) }.after(moves)
}

fn Rehearsal.after_one(self, move: Move) -> Rehearsal {
  claim result.moves == @moves + [move]

  trials = [@trials[0].after(move), @trials[1].after(move), @trials[2].after(move)]
  Rehearsal { trials, moves: proof_only(@moves + [move]) }
}

pub fn Rehearsal.after(self, moves: [Move]) -> Rehearsal {
  claim result.moves == @moves + moves

  var so_far = self
  for move in moves { so_far = so_far.after_one(move) }

  so_far
}

// The times, if the routine ended here. A head that has stopped already just keeps still through
// the usual stop.
pub fn Rehearsal.times(self) -> Times {
  claim are_times_of(@moves + [usual_stop], result)

  stopped = @after_one(usual_stop).trials
  drained = [stopped[0].drained(), stopped[1].drained(), stopped[2].drained()]
  Times {
    stops: [drained[0].head_stops_at, drained[1].head_stops_at, drained[2].head_stops_at],
    settlings: [drained[0].settled_at, drained[1].settled_at, drained[2].settled_at],
  }
}

pub fn Rehearsal.score(self) -> Seconds { @times().score() }

pub fn Rehearsal.ticks(self) -> Size { @trials[0].ticks }

// The axes that the head has turned about.
pub fn Rehearsal.axes(self) -> List<Axis> {
  @trials.filter(trial => trial.head_stops_at > 0).map(trial => trial.axis)
}

// How many more ticks of moves the six hours have room for.
pub fn Rehearsal.room(self) -> Int { max_ticks - @ticks() }

// Whether this axis's fluid would be at rest for good by that tick, if the routine ended here.
pub fn Rehearsal.settles_by(self, axis: Axis, deadline: Int) -> Bool {
  @trials[Int(axis)].settles_by(deadline)
}

// Raises this counter-turn's count as little as it takes for its own loop to settle by the
// deadline. Returns none if the turn would outlast the deadline or the six hours.
pub fn Rehearsal.lengthened(self, least: CounterTurn, deadline: Int) -> CounterTurn? {
  var trial = @trials[Int(least.axis)], turn = least
  move = least.move()
  from = trial.fluid.head
  while turn.ticks() <= min(deadline - @ticks(), @room()) {
    // A longer turn begins just as a shorter one does.
    for tick in trial.ticks - @ticks()..turn.ticks() {
      trial.step(move.speed_in(tick, turn.axis, from))
    }

    if trial.settles_by(deadline) { return turn }
    turn.count += 1
  }

  none
}

// A rehearsal's score is the one that's printed with the sound.
pub proof fn true_times_give_the_score(moves: [Move], times: Times) {
  require are_times_of(moves, times)

  claim times.score() == report.score(ears.tumble(moves))

  prove every axis: Axis {
    ears.tumble(moves).left.track(axis).head_stops_at == times.stops[Int(axis)]
      and ears.tumble(moves).left.track(axis).settled_at() == times.settlings[Int(axis)]
  }
}

pub proof fn mirroring_keeps_true_times(moves: [Move], reflection: [Move], times: Times) {
  require reflection.size == moves.size
  require every i in 0..moves.size { reflection[i] == moves[i].mirrored() }
  require are_times_of(moves, times)

  claim are_times_of(reflection, times)

  prove every axis: Axis { is_stop(speeds_of(reflection, axis), times.stops[Int(axis)]) } by {
    routine.mirrored_speeds_are_opposite(moves, reflection, axis)
  }

  prove every axis: Axis {
    every tick: Int {
      flow_at(speeds_of(reflection, axis), tick) == -flow_at(speeds_of(moves, axis), tick)
    }
  } by {
    routine.mirrored_speeds_are_opposite(moves, reflection, axis)
    fluid.opposite_turns_give_opposite_flows(
      speeds_of(reflection, axis),
      speeds_of(moves, axis),
      tick,
    )
  }
}

pub proof fn a_second_stop_keeps_true_times(moves: [Move], times: Times) {
  require routine.stops_are_whole(moves), moves.last() is some(end) and end.turn is none
  require are_times_of(moves + [usual_stop], times)

  claim are_times_of(moves, times)

  spec stopped = moves + [usual_stop]
  prove stopped[..moves.size] == moves and moves[..moves.size] == moves
  prove every axis: Axis { is_stop(speeds_of(moves, axis), times.stops[Int(axis)]) } by {
    routine.a_stop_leaves_the_head_still(moves, moves.size - 1, axis)
  }

  prove every axis: Axis {
    every tick: Int {
      flow_at(speeds_of(stopped, axis), tick) == flow_at(speeds_of(moves, axis), tick)
    }
  } by {
    fluid.keeping_still_longer_changes_nothing(
      speeds_of(moves, axis),
      speeds_of(stopped, axis),
      tick,
    )
  }
}
