// Routines for the other modules' tests.
import ./fluid { Speed }
import ./routine { Move, Turn }
import ./tuning { Axis }

pub const spec_example = "two cartwheels, a pirouette and a sudden stop"

// At top speed, and in time with the slosh. It ends with a comma, so that a move can follow it.
pub const wildest_shaking = "0.66 spins left in 0.165s, 0.66 spins right in 0.165s, ".repeat(8)

type Ticks = Int where 1 <= it <= 300
type Ease = Int where 10 <= it <= 100

// A move that's short enough to generate. Its speed is in tenths of a turn a second.
pub data ShortMove { axis: Axis?, tenths: Tenths, ticks: Ticks, ease_ticks: Ease }
pub type Tenths = Int where -40 <= it <= 40

pub fn expand_moves(short_moves: [ShortMove]) -> List<Move> {
  short_moves.map(short => {
    speed: Speed = short.tenths * fluid.turn_per_second / 10
    Move {
      turn: short.axis.map(axis => Turn { axis, speed }),
      ticks: short.ticks,
      ease_ticks: short.ease_ticks,
    }
  })
}

// A move as it would be typed, with a time in two-hundredths of a second.
pub type Said = turn(Axis, Tenths, Brief) | stop_in(Brief) | sudden_stop | stop
pub type Brief = Int where 1 <= it <= 100
pub type Spoken = List<Said> where 1 <= it.size <= 4

pub fn routine_of(spoken: Spoken) -> Text {
  spoken
    .map(said => match said {
      :turn(axis, tenths, ticks) => {
        turns = (F64(tenths.abs() * ticks) / 2000.0).to_fixed(4)
        way = if tenths >= 0 { "" } else if axis == :somersault { "backward" } else { "right" }
        "{turns} {axis.name} {way} in {(F64(ticks) / 200.0).to_fixed(3)}s"
      }
      :stop_in(ticks) => "stop in {(F64(ticks) / 200.0).to_fixed(3)}s"
      :sudden_stop => Text("sudden stop")
      :stop => Text("stop")
    })
    .join(", ")
}
