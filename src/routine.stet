// A routine, and how it moves the head.
import ./fluid { Speed }
import ./tuning { Axis }
import ./wave

// Left and forward are positive.
pub data Turn { axis: Axis, speed: Speed }

pub type EaseTicks = Int where it >= 1

pub data Move {
  turn: Turn?,  // None for a stop or a rest.
  ticks: Size,
  ease_ticks: EaseTicks,  // How long the head takes to get from its last speed to this move's.
}

pub fn Move.speed(self, axis: Axis) -> Speed {
  if @turn is some(turn) and turn.axis == axis { turn.speed } else { 0 }
}

pub fn Move.mirrored(self) -> Move {
  Move { ..self, turn: @turn.map(turn => Turn { ..turn, speed: -turn.speed }) }
}

// Returns the same routine, with every turn going the other way.
pub fn mirrored(moves: [Move]) -> List<Move> { moves.map(move => move.mirrored()) }

// Returns how fast the head turns about one axis, at each tick.
pub fn head_speeds(moves: [Move], axis: Axis) -> List<Speed> {
  var speeds = List<Speed>()
  for move in moves {
    from = speeds.last() else 0
    for tick in 0..move.ticks {
      eased = min(tick + 1, move.ease_ticks)
      speeds.push(wave.between(from, move.speed(axis), eased, move.ease_ticks))
    }
  }

  speeds
}
