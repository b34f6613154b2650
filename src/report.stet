// Tells how long the dizziness lasts, which way a counter-turn should go, and the score.
import ./ears { Ears, Track }
import ./fluid { ticks_per_second, turn_per_second }
import ./routine { Move }
import ./tuning { Axis }

// A time as it's printed.
pub type Seconds = Decimal(2)

// An odd number of ticks is halfway between two hundredths, and goes whichever way its float does.
fn seconds(ticks: Size) -> Seconds {
  claim (result.units * ticks_per_second - 100 * ticks).abs() <= ticks_per_second / 2

  lower = Seconds.units(ticks / 2)
  rounds_down = (F64(ticks) / F64(ticks_per_second)).to_fixed(2) == lower.text()
  if rounds_down { lower } else { Seconds.units(ticks.ceil_div(2)) }
}

// How long the fluid goes on for, once the head has stopped for good.
fn dizzy_ticks(stop: Int, settled: Int) -> Size { max(settled - stop, 0) }

// When all is quiet, counted from the start. Each time is rounded before they're added, so that the
// score agrees with the report's first line.
pub fn score_at(stop: Int, settled: Int) -> Seconds {
  seconds(stop) + seconds(dizzy_ticks(stop, settled))
}

pub fn score(ears: Ears) -> Seconds { score_at(ears.left.head_stops_at(), ears.left.settled_at()) }

pub table direction(axis: Axis, is_positive: Bool) -> Str {
  :somersault | true  => "forward"
  :somersault | false => "backward"
  _           | true  => "left"
  _           | false => "right"
}

fn describe_note(axis: Axis, track: Track, stop: Int) -> Text {
  if track.settled_at() == 0 { return "undisturbed" }
  if track.settled_at() <= stop { return "already settled" }

  flow = track.flow(stop)
  speed = (F64(flow.abs()) / F64(turn_per_second)).to_fixed(2)
  motion = if speed == "0.00" {
    "only sloshing"
  } else {
    "swirling {direction(axis, flow > 0)} at {speed} turns a second"
  }

  "{motion}, settles in {seconds(track.settled_at() - stop)} s"
}

// A `remark` on the score follows it, so a head that never moves gets neither.
pub fn report(ears: Ears, remark: Str? = none) -> Text {
  // The right ear would tell the same story, with the directions reversed.
  stop = ears.left.head_stops_at()
  if stop == 0 { return "Your head never moves, so the chord is steady." }

  dizzy = dizzy_ticks(stop, ears.left.settled_at())
  var text = "You stop after {seconds(stop)} s, and are dizzy for {seconds(dizzy)} s more."
  for axis in Axis.all {
    text.add("\n  {axis.name.pad_end(10)}  {describe_note(axis, ears.left.track(axis), stop)}")
  }

  text.add("\nScore: all quiet {score(ears)} s after the start.")
  if remark is some(line) { text.add("\n{line}") }
  text
}

spec fn in_ticks(time: Seconds) -> Int { time.units * ticks_per_second / 100 }

// Nothing moves after the score, but for the fluid in the 0.01 s that rounding may have taken off.
pub proof fn all_is_quiet_by_the_score(moves: [Move], axis: Axis, tick: Size) {
  spec tumbled = ears.tumble(moves)
  spec scored = in_ticks(score(tumbled))
  claim if tick > scored { routine.speed_at(moves, axis, tick) == 0 }
  claim if tick >= scored + in_ticks(0.01) {
    tumbled.left.track(axis).flow(tick) == 0 and tumbled.right.track(axis).flow(tick) == 0
  }
}

// Nor is the score more than 0.01 s later than a tick from which nothing moves.
pub proof fn the_score_is_no_later_than_the_quiet(moves: [Move], quiet: Size) {
  require every axis: Axis {
    every tick: Size {
      if tick >= quiet {
        routine.speed_at(moves, axis, tick) == 0
          and ears.tumble(moves).left.track(axis).flow(tick) == 0
      }
    }
  }

  claim in_ticks(score(ears.tumble(moves))) <= quiet + in_ticks(0.01)
}

pub proof fn mirroring_keeps_the_score(moves: [Move]) {
  claim score(ears.tumble(routine.mirrored(moves))) == score(ears.tumble(moves))

  ears.mirroring_keeps_the_times(moves, :cartwheel)
  ears.mirroring_keeps_the_times(moves, :somersault)
  ears.mirroring_keeps_the_times(moves, :pirouette)
}

// `parse` gives only routines that end in a whole stop, and `rested` is another such routine.
pub proof fn a_final_rest_keeps_the_score(moves: [Move], rest: Move, rested: [Move]) {
  require routine.stops_are_whole(moves), moves.last() is some(end) and end.turn is none
  require rest.turn is none, rested == moves + [rest]

  claim score(ears.tumble(rested)) == score(ears.tumble(moves))

  ears.resting_keeps_the_times(moves, rest, rested, :cartwheel)
  ears.resting_keeps_the_times(moves, rest, rested, :somersault)
  ears.resting_keeps_the_times(moves, rest, rested, :pirouette)
}
