// What a routine does to the six loops of fluid.
import ./fluid
import ./routine { Move }
import ./tuning { Axis }

// What happens to one loop.
pub data Track {
  flows: List<Int>,    // Its fluid's flow at each tick, until that's at rest for good.
  head_stops_at: Int,  // The tick from which the head doesn't turn about its axis.
}

// The fluid is at rest before its track begins, and after it ends.
pub fn Track.flow(self, tick: Int) -> Int {
  if 0 <= tick < @flows.size { @flows[tick] } else { 0 }
}

// The tick from which the fluid stays at rest.
pub fn Track.settled_at(self) -> Int { @flows.size - 1 }

// A track for each axis.
pub data Ear { tracks: List<Track> }

pub fn Ear.track(self, axis: Axis) -> read Track { @tracks[Int(axis)] }

fn track_of(moves: [Move], axis: Axis) -> Track {
  speeds = routine.head_speeds(moves, axis)
  head_stops_at = if speeds.find_last_where(speed => speed != 0) is some(tick) {
    tick + 1
  } else {
    0
  }

  Track { flows: fluid.follow(speeds), head_stops_at }
}

fn left_ear(moves: [Move]) -> Ear { Ear { tracks: Axis.all.map(axis => track_of(moves, axis)) } }

pub data Ears {
  left: Ear,
  right: Ear,
  ticks: Int,  // How long it takes for the routine to end and all the fluid to settle.
}

pub fn tumble(moves: [Move]) -> Ears {
  left = left_ear(moves)

  // The right ear is the left one's mirror image, so it feels what that would in the mirror.
  right = left_ear(routine.mirrored(moves))

  var ticks = moves.sum(move => move.ticks)
  for axis in Axis.all {
    ticks = max(ticks, max(left.track(axis).settled_at(), right.track(axis).settled_at()))
  }

  Ears { left, right, ticks }
}
