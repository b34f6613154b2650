// Routines for the other modules' tests.
import ./fluid { Speed }
import ./routine { Move, Turn }
import ./tuning { Axis }

type Ticks = Int where 1 <= it <= 300
type Ease = Int where 10 <= it <= 100

// A move that's short enough to generate. Its speed is in tenths of a turn a second.
pub data ShortMove { axis: Axis?, tenths: Tenths, ticks: Ticks, ease_ticks: Ease }
pub type Tenths = Int where -40 <= it <= 40

pub fn moves_of(short_moves: [ShortMove]) -> List<Move> {
  short_moves.map(short => {
    speed: Speed = short.tenths * fluid.turn_per_second / 10
    Move {
      turn: short.axis.map(axis => Turn { axis, speed }),
      ticks: short.ticks,
      ease_ticks: short.ease_ticks,
    }
  })
}
