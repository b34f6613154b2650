// What a routine does to the six loops of fluid.
import ./fluid { Flow, max_flow }
import ./routine { Move }
import ./tuning { Axis }

// What happens to one loop.
pub data Track {
  flows: List<Flow>,   // Its fluid's flow at each tick, until that's at rest for good.
  head_stops_at: Int,  // The tick from which the head doesn't turn about its axis.
}

// The fluid is at rest before its track begins, and after it ends.
pub fn Track.flow(self, tick: Int) -> Flow {
  if 0 <= tick < @flows.size { @flows[tick] } else { 0 }
}

pub type Pull = Int where -2 * max_flow <= it <= 2 * max_flow

// How much the fluid speeds up during a tick. It's this that bends its note.
pub fn Track.pull(self, tick: Int) -> Pull { @flow(tick + 1) - @flow(tick) }

// The tick from which the fluid stays at rest.
pub fn Track.settled_at(self) -> Int { @flows.size - 1 }

// A track for each axis.
pub data Ear { tracks: [Track; 3] }

pub fn Ear.track(self, axis: Axis) -> read Track { @tracks[Int(axis)] }

fn track_of(moves: [Move], axis: Axis) -> Track {
  speeds = routine.head_speeds(moves, axis)
  head_stops_at = if speeds.find_last_where(speed => speed != 0) is some(tick) {
    tick + 1
  } else {
    0
  }

  Track { flows: fluid.follow(speeds), head_stops_at }
}

// The tick from which the head doesn't turn at all.
pub fn Ear.head_stops_at(self) -> Int {
  max(@tracks[0].head_stops_at, max(@tracks[1].head_stops_at, @tracks[2].head_stops_at))
}

// The tick from which all of its fluid stays at rest.
pub fn Ear.settled_at(self) -> Int {
  max(@tracks[0].settled_at(), max(@tracks[1].settled_at(), @tracks[2].settled_at()))
}

fn left_ear(moves: [Move]) -> Ear {
  Ear {
    tracks: [
      track_of(moves, :cartwheel),
      track_of(moves, :somersault),
      track_of(moves, :pirouette),
    ],
  }
}

pub data Ears {
  left: Ear,
  right: Ear,
  ticks: Int,  // How long it takes for the routine to end and all the fluid to settle.
}

pub fn tumble(moves: [Move]) -> Ears {
  claim result.left == left_ear(moves) and result.right == left_ear(routine.mirrored(moves))

  // It lasts for all of the routine, rests included, and then only until the fluid has settled.
  claim result.ticks
    == max(moves.sum(move => move.ticks), max(result.left.settled_at(), result.right.settled_at()))

  // Each loop answers to turns about its own axis, and to nothing else.
  claim every axis: Axis {
    every tick: Size {
      result.left.track(axis).flow(tick) == fluid.flow_at(routine.speeds_of(moves, axis), tick)
    }
  }

  claim every axis: Axis {
    if every move in moves { move.speed(axis) == 0 } { result.left.track(axis).flows == [0] }
  }

  // The ears are always opposite, and everything is at rest by the end.
  claim every axis: Axis {
    every tick: Size {
      result.right.track(axis).flow(tick) == -result.left.track(axis).flow(tick)
        and if tick >= result.ticks { result.left.track(axis).flow(tick) == 0 }
    }
  }

  left = left_ear(moves)

  // The right ear is the left one's mirror image, so it feels what that would in the mirror.
  right = left_ear(routine.mirrored(moves))

  ticks = max(moves.sum(move => move.ticks), max(left.settled_at(), right.settled_at()))

  prove every axis: Axis {
    every tick: Size { right.track(axis).flow(tick) == -left.track(axis).flow(tick) }
  } by {
    routine.mirrored_speeds_are_opposite(moves, routine.mirrored(moves), axis)
    fluid.opposite_turns_give_opposite_flows(
      routine.speeds_of(routine.mirrored(moves), axis),
      routine.speeds_of(moves, axis),
      tick,
    )
  }

  Ears { left, right, ticks }
}

pub proof fn mirroring_swaps_the_ears(moves: [Move]) {
  claim tumble(routine.mirrored(moves)).left == tumble(moves).right
  claim tumble(routine.mirrored(moves)).right == tumble(moves).left
  claim tumble(routine.mirrored(moves)).ticks == tumble(moves).ticks

  // The right ear feels the mirrored routine, and a second mirror undoes the first.
  prove routine.mirrored(routine.mirrored(moves)) == moves
}
