// The score: how long the dizziness lasts, and which way a counter-turn should go.
import ./ears { Ears, Track }
import ./fluid { ticks_per_second, turn_per_second }
import ./tuning { Axis }

fn seconds(ticks: Int) -> Text { "{(F64(ticks) / F64(ticks_per_second)).to_fixed(2)} s" }

table direction(axis: Axis, is_positive: Bool) -> Str {
  :somersault | true  => "forward"
  :somersault | false => "backward"
  _           | true  => "left"
  _           | false => "right"
}

fn describe_note(axis: Axis, track: Track, stop: Int) -> Text {
  if track.settled_at() == 0 { return "undisturbed" }
  if track.settled_at() <= stop { return "already settled" }

  flow = track.flow(stop)
  speed = (F64(flow.abs()) / F64(turn_per_second)).to_fixed(2)
  motion = if speed == "0.00" {
    "only sloshing"
  } else {
    "swirling {direction(axis, flow > 0)} at {speed} turns a second"
  }

  "{motion}, settles in {seconds(track.settled_at() - stop)}"
}

// The right ear would tell the same story, with the directions reversed.
pub fn report(ears: Ears) -> Text {
  var stop = 0, settled = 0
  for track in ears.left.tracks {
    stop = max(stop, track.head_stops_at)
    settled = max(settled, track.settled_at())
  }

  if stop == 0 { return "Your head never moves, so the chord is steady." }

  dizzy = max(settled - stop, 0)
  var text = "You stop after {seconds(stop)}, and are dizzy for {seconds(dizzy)} more."
  for axis in Axis.all {
    text.add("\n  {axis.name.pad_end(10)}  {describe_note(axis, ears.left.track(axis), stop)}")
  }

  text
}
