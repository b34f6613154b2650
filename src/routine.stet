// A routine, and how it moves the head.
import ./fluid { Speed, ticks_per_second, turn_per_second }
import ./tuning { Axis }
import ./wave

// A WAV holds 6 hours and 12 minutes, which leaves the chord plenty of time to settle.
pub const max_ticks = 6 * 3600 * ticks_per_second

// How fast a turn goes, and how long a stop takes. A sudden stop is a fast one, and a gentle stop
// is a slow one.
pub table Pace | speed: Speed        | stop_ticks: EaseTicks {
  slow         | turn_per_second / 2 | 400
  normal       | turn_per_second     | 50
  fast         | 2 * turn_per_second | 10
}

// Left and forward are positive.
pub data Turn { axis: Axis, speed: Speed }

pub type EaseTicks = Int where it >= 1

pub data Move {
  turn: Turn?,  // None for a stop or a rest.
  ticks: Size,
  ease_ticks: EaseTicks,  // How long the head takes to get from its last speed to this move's.
}

// The head eases into every turn over a quarter of a second, whatever its speed.
pub fn Move.turning(axis: Axis, speed: Speed, ticks: Size) -> Move {
  Move { turn: Turn { axis, speed }, ticks, ease_ticks: ticks_per_second / 4 }
}

pub fn Move.stopping(ticks: EaseTicks) -> Move { Move { turn: none, ticks, ease_ticks: ticks } }

// What follows a routine that ends on a turn.
pub const usual_stop = Move.stopping(Pace.normal.stop_ticks)

pub fn with_stop(typed: [Move]) -> List<Move> {
  if typed.last()?.turn is none { typed } else { typed + [usual_stop] }
}

pub fn Move.turn_speed(self) -> Speed { @turn?.speed else 0 }

pub fn Move.speed(self, axis: Axis) -> Speed {
  if @turn is some(turn) and turn.axis == axis { turn.speed } else { 0 }
}

// How fast the head turns in one of this move's ticks, if it came into the move at speed `from`.
pub fn Move.speed_in(self, tick: Size, axis: Axis, from: Speed) -> Speed {
  wave.between(from, @speed(axis), min(tick + 1, @ease_ticks), @ease_ticks)
}

pub fn Move.mirrored(self) -> Move {
  Move { ..self, turn: @turn.map(turn => Turn { ..turn, speed: -turn.speed }) }
}

// Returns the same routine, with every turn going the other way.
pub fn mirrored(moves: [Move]) -> List<Move> { moves.map(move => move.mirrored()) }

// The speeds of `head_speeds`, in a form that proofs can follow a move at a time.
pub spec fn speeds_of(moves: [Move], axis: Axis) -> [Speed] {
  move = moves.last() else return []
  before = speeds_of(moves[..moves.size - 1], axis)
  before + range_list(0, move.ticks).map(tick => eased(before.last() else 0, move, axis, tick))
}

// The head keeps still once the routine is over.
pub spec fn speed_at(moves: [Move], axis: Axis, tick: Int) -> Speed {
  if 0 <= tick < speeds_of(moves, axis).size { speeds_of(moves, axis)[tick] } else { 0 }
}

pub spec fn eased(from: Speed, move: Move, axis: Axis, tick: Int) -> Speed {
  if not 0 <= tick < move.ease_ticks { return move.speed(axis) }
  from + (move.speed(axis) - from) * (tick + 1) / move.ease_ticks
}

pub proof fn mirrored_speeds_are_opposite(moves: [Move], reflection: [Move], axis: Axis) {
  require reflection.size == moves.size
  require every i in 0..moves.size { reflection[i] == moves[i].mirrored() }

  claim speeds_of(reflection, axis).size == speeds_of(moves, axis).size
  claim every tick, speed in speeds_of(moves, axis) { speeds_of(reflection, axis)[tick] == -speed }

  if moves.size > 0 {
    mirrored_speeds_are_opposite(moves[..moves.size - 1], reflection[..moves.size - 1], axis)
  }
}

// Whether each stop or rest that follows a turn lasts until the head has eased out of it.
pub spec fn stops_are_whole(moves: [Move]) -> Bool {
  every i in 1..moves.size {
    if moves[i].turn is none and moves[i - 1].turn is not none {
      moves[i].ticks >= moves[i].ease_ticks
    }
  }
}

pub proof fn a_stop_leaves_the_head_still(moves: [Move], at: Size, axis: Axis) {
  require stops_are_whole(moves), at < moves.size, moves[at].turn is none
  decreases at

  claim (speeds_of(moves[..at + 1], axis).last() else 0) == 0

  if at > 0 and moves[at - 1].turn is none { a_stop_leaves_the_head_still(moves, at - 1, axis) }
}

// Returns how fast the head turns about one axis, at each tick.
pub fn head_speeds(moves: [Move], axis: Axis) -> List<Speed> {
  claim result == speeds_of(moves, axis)
  claim if every move in moves { move.speed(axis) == 0 } {
    every speed in result { speed == 0 }
  }

  var speeds = List<Speed>()
  for done, move in moves {
    invariant speeds == speeds_of(moves[..done], axis)

    spec before = speeds
    from = speeds.last() else 0
    for tick in 0..move.ticks {
      invariant speeds
        == before + range_list(0, tick).map(each_tick => eased(from, move, axis, each_tick))

      speeds.push(move.speed_in(tick, axis, from))
    }
  }

  speeds
}
