// The counter-turns that the coach may finish a routine with, as moves and as words.
import ./fluid { ticks_per_second, turn_per_second }
import ./report { direction }
import ./routine { Move, Pace, max_ticks }
import ./tuning { Axis }

// In hundredths of a turn. Each takes at least a tick, so six hours hold no more than this.
pub type Count = Int where 1 <= it <= max_ticks

// Left and forward are positive.
pub data CounterTurn { axis: Axis, is_positive: Bool, pace: Pace, count: Count }

pub type Ending = List<CounterTurn>

pub fn ticks_per_hundredth(pace: Pace) -> Int {
  // It's exact at every pace, so a counter-turn's time needs no rounding.
  claim 100 * result * pace.speed == turn_per_second * ticks_per_second

  turn_per_second / 100 * ticks_per_second / pace.speed
}

pub fn CounterTurn.ticks(self) -> Size { @count * ticks_per_hundredth(@pace) }

// The move that its words are read as.
pub fn CounterTurn.move(self) -> Move {
  Move.turning(@axis, if @is_positive { @pace.speed } else { -@pace.speed }, @ticks())
}

pub fn moves_of(ending: [CounterTurn]) -> List<Move> { ending.map(turn => turn.move()) }

// Returns the same counter-turns, each going the other way.
pub fn reversed(ending: [CounterTurn]) -> Ending {
  ending.map(turn => CounterTurn { ..turn, is_positive: not turn.is_positive })
}

fn CounterTurn.words(self) -> Text {
  pace = if @pace == :normal { "" } else { "{@pace.name} " }
  "{@count / 100}.{(@count % 100).zero_pad(2)} {pace}{@axis.name}s {direction(@axis, @is_positive)}"
}

// Returns an ending as it would be typed.
pub fn in_words(ending: [CounterTurn]) -> Text { ending.map(turn => turn.words()).join(", ") }

// So the ears swap, by `mirroring_swaps_the_ears`.
pub proof fn reversing_mirrors_the_moves(ending: [CounterTurn]) {
  claim moves_of(reversed(ending)) == routine.mirrored(moves_of(ending))
}
