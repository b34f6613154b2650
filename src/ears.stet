// What a routine does to the six loops of fluid.
import ./fluid { Flow, max_flow }
import ./routine { Move }
import ./tuning { Axis }

// What happens to one loop.
pub data Track {
  flows: List<Flow>,    // Its fluid's flow at each tick, until that's at rest for good.
  head_stops_at: Size,  // The tick from which the head doesn't turn about its axis.
}

// The fluid is at rest before its track begins, and after it ends.
pub fn Track.flow(self, tick: Int) -> Flow {
  if 0 <= tick < @flows.size { @flows[tick] } else { 0 }
}

pub type Pull = Int where -2 * max_flow <= it <= 2 * max_flow

// How much the fluid speeds up during a tick. It's this that bends its note.
pub fn Track.pull(self, tick: Int) -> Pull { @flow(tick + 1) - @flow(tick) }

// The tick from which the fluid stays at rest.
pub fn Track.settled_at(self) -> Int { @flows.size - 1 }

// A track for each axis.
pub data Ear { tracks: [Track; 3] }

pub fn Ear.track(self, axis: Axis) -> read Track { @tracks[Int(axis)] }

// Whether this is the first tick from which the head doesn't turn about the axis.
spec fn is_stop(moves: [Move], axis: Axis, stop: Int) -> Bool {
  (stop == 0 or routine.speed_at(moves, axis, stop - 1) != 0) and every tick: Size {
    if tick >= stop { routine.speed_at(moves, axis, tick) == 0 }
  }
}

fn track_of(moves: [Move], axis: Axis) -> Track {
  claim is_stop(moves, axis, result.head_stops_at)

  speeds = routine.head_speeds(moves, axis)
  head_stops_at = if speeds.find_last_where(speed => speed != 0) is some(tick) {
    tick + 1
  } else {
    0
  }

  Track { flows: fluid.follow(speeds), head_stops_at }
}

// The tick from which the head doesn't turn at all.
pub fn Ear.head_stops_at(self) -> Int {
  max(@tracks[0].head_stops_at, max(@tracks[1].head_stops_at, @tracks[2].head_stops_at))
}

// The tick from which all of its fluid stays at rest.
pub fn Ear.settled_at(self) -> Int {
  max(@tracks[0].settled_at(), max(@tracks[1].settled_at(), @tracks[2].settled_at()))
}

fn left_ear(moves: [Move]) -> Ear {
  Ear {
    tracks: [
      track_of(moves, :cartwheel),
      track_of(moves, :somersault),
      track_of(moves, :pirouette),
    ],
  }
}

pub data Ears {
  left: Ear,
  right: Ear,
  ticks: Int,  // How long it takes for the routine to end and all the fluid to settle.
}

pub fn tumble(moves: [Move]) -> Ears {
  claim result.left == left_ear(moves) and result.right == left_ear(routine.mirrored(moves))

  // It lasts for all of the routine, rests included, and then only until the fluid has settled.
  claim result.ticks
    == max(moves.sum(move => move.ticks), max(result.left.settled_at(), result.right.settled_at()))

  // Each loop answers to turns about its own axis, and to nothing else.
  claim every axis: Axis {
    every tick: Size {
      result.left.track(axis).flow(tick) == fluid.flow_at(routine.speeds_of(moves, axis), tick)
    }
  }

  claim every axis: Axis {
    if every move in moves { move.speed(axis) == 0 } { result.left.track(axis).flows == [0] }
  }

  // Each track says just when the head stops, and just when its fluid does.
  claim every axis: Axis {
    spec track = result.left.track(axis)
    is_stop(moves, axis, track.head_stops_at)
      and track.flow(track.settled_at()) == 0
      and (track.settled_at() == 0 or track.flow(track.settled_at() - 1) != 0)
  }

  // The ears are always opposite, and everything is at rest by the end.
  claim every axis: Axis {
    every tick: Size {
      result.right.track(axis).flow(tick) == -result.left.track(axis).flow(tick)
        and if tick >= result.ticks { result.left.track(axis).flow(tick) == 0 }
    }
  }

  left = left_ear(moves)

  // The right ear is the left one's mirror image, so it feels what that would in the mirror.
  right = left_ear(routine.mirrored(moves))

  ticks = max(moves.sum(move => move.ticks), max(left.settled_at(), right.settled_at()))

  prove every axis: Axis {
    every tick: Size { right.track(axis).flow(tick) == -left.track(axis).flow(tick) }
  } by {
    routine.mirrored_speeds_are_opposite(moves, routine.mirrored(moves), axis)
    fluid.opposite_turns_give_opposite_flows(
      routine.speeds_of(routine.mirrored(moves), axis),
      routine.speeds_of(moves, axis),
      tick,
    )
  }

  Ears { left, right, ticks }
}

pub proof fn mirroring_swaps_the_ears(moves: [Move]) {
  claim tumble(routine.mirrored(moves)).left == tumble(moves).right
  claim tumble(routine.mirrored(moves)).right == tumble(moves).left
  claim tumble(routine.mirrored(moves)).ticks == tumble(moves).ticks

  // The right ear feels the mirrored routine, and a second mirror undoes the first.
  prove routine.mirrored(routine.mirrored(moves)) == moves
}

spec fn have_the_same_times(a: Track, b: Track) -> Bool {
  a.head_stops_at == b.head_stops_at and a.settled_at() == b.settled_at()
}

pub proof fn mirroring_keeps_the_times(moves: [Move], axis: Axis) {
  claim have_the_same_times(
    tumble(routine.mirrored(moves)).left.track(axis),
    tumble(moves).left.track(axis),
  )

  mirroring_swaps_the_ears(moves)
  routine.mirrored_speeds_are_opposite(moves, routine.mirrored(moves), axis)
}

pub proof fn resting_keeps_the_times(moves: [Move], rest: Move, rested: [Move], axis: Axis) {
  require routine.stops_are_whole(moves), moves.last() is some(end) and end.turn is none
  require rest.turn is none, rested == moves + [rest]

  spec plain = tumble(moves).left.track(axis)
  spec longer = tumble(rested).left.track(axis)
  claim have_the_same_times(longer, plain)

  routine.a_stop_leaves_the_head_still(moves, moves.size - 1, axis)
  prove rested[..rested.size - 1] == moves
  prove every tick: Size {
    routine.speed_at(rested, axis, tick) == routine.speed_at(moves, axis, tick)
  }

  prove every tick: Size { longer.flow(tick) == plain.flow(tick) } by {
    fluid.keeping_still_longer_changes_nothing(
      routine.speeds_of(moves, axis),
      routine.speeds_of(rested, axis),
      tick,
    )
  }
}
