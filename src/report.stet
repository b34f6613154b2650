// The score: how long the dizziness lasts, and which way a counter-turn should go.
import ./ears { Ear, Ears, Track }
import ./fluid { ticks_per_second, turn_per_second }
import ./tuning { Axis }

// A time as it's printed.
type Seconds = Decimal(2)

// An odd number of ticks is halfway between two hundredths, and goes whichever way its float does.
fn seconds(ticks: Size) -> Seconds {
  claim (result.units * ticks_per_second - 100 * ticks).abs() <= ticks_per_second / 2

  lower = Seconds.units(ticks / 2)
  rounds_down = (F64(ticks) / F64(ticks_per_second)).to_fixed(2) == lower.text()
  if rounds_down { lower } else { Seconds.units(ticks.ceil_div(2)) }
}

// How long the fluid goes on for, once the head has stopped for good.
fn dizzy_ticks(ear: Ear) -> Size { max(ear.settled_at() - ear.head_stops_at(), 0) }

table direction(axis: Axis, is_positive: Bool) -> Str {
  :somersault | true  => "forward"
  :somersault | false => "backward"
  _           | true  => "left"
  _           | false => "right"
}

fn describe_note(axis: Axis, track: Track, stop: Int) -> Text {
  if track.settled_at() == 0 { return "undisturbed" }
  if track.settled_at() <= stop { return "already settled" }

  flow = track.flow(stop)
  speed = (F64(flow.abs()) / F64(turn_per_second)).to_fixed(2)
  motion = if speed == "0.00" {
    "only sloshing"
  } else {
    "swirling {direction(axis, flow > 0)} at {speed} turns a second"
  }

  "{motion}, settles in {seconds(track.settled_at() - stop)} s"
}

// The right ear would tell the same story, with the directions reversed.
pub fn report(ears: Ears) -> Text {
  stop = ears.left.head_stops_at()
  if stop == 0 { return "Your head never moves, so the chord is steady." }

  dizzy = dizzy_ticks(ears.left)
  var text = "You stop after {seconds(stop)} s, and are dizzy for {seconds(dizzy)} s more."
  for axis in Axis.all {
    text.add("\n  {axis.name.pad_end(10)}  {describe_note(axis, ears.left.track(axis), stop)}")
  }

  text
}
