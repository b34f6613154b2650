// What a routine does to the six loops of fluid.
import ./fluid
import ./routine { Move }
import ./tuning { Axis }

// One loop's flow at each tick, until it's at rest for good.
pub data Track { flows: List<Int> }

// The fluid is at rest before its track begins, and after it ends.
pub fn Track.flow(self, tick: Int) -> Int {
  if 0 <= tick < @flows.size { @flows[tick] } else { 0 }
}

// The tick from which the fluid stays at rest.
pub fn Track.settled_at(self) -> Int { @flows.size - 1 }

// A track for each axis.
pub data Ear { tracks: List<Track> }

pub fn Ear.track(self, axis: Axis) -> read Track { @tracks[Int(axis)] }

fn left_ear(moves: [Move]) -> Ear {
  Ear {
    tracks: Axis.all.map(axis => Track { flows: fluid.follow(routine.head_speeds(moves, axis)) }),
  }
}

pub data Ears {
  left: Ear,
  right: Ear,
  ticks: Int,  // How long it takes for the routine to end and all the fluid to settle.
}

pub fn tumble(moves: [Move]) -> Ears {
  left = left_ear(moves)

  // The right ear is the left one's mirror image, so it feels what that would in the mirror.
  right = left_ear(routine.mirrored(moves))

  var ticks = moves.sum(move => move.ticks)
  for axis in Axis.all {
    ticks = max(ticks, max(left.track(axis).settled_at(), right.track(axis).settled_at()))
  }

  Ears { left, right, ticks }
}
