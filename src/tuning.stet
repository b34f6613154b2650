// Which note each loop sings.
import ./wave

// The three ways that a head can turn. Each ear has a loop of fluid for each, and they're listed
// from the lowest note to the highest.
pub type Axis = cartwheel | somersault | pirouette

// The chords are in whole-number ratios. Tempered notes would beat against each other's overtones,
// and then a motionless head wouldn't sound steady.
pub table Chord | ratios: [Int; 3] {
  major         | [2, 3, 5]
  minor         | [10, 15, 24]
  fifths        | [4, 6, 9]
  seventh       | [4, 5, 7]
}

// The lowest note, in hertz.
pub type Root = Int where 55 <= it <= 880, "must be from 55 to 880"

pub data Tuning { root: Root = 220, chord: Chord = :major }

pub const nanoseconds_per_second = 1_000_000_000

// A time in a file. No WAV lasts a day.
const day = 24 * 3600 * nanoseconds_per_second
pub type Nanoseconds = Int where -day <= it <= day

pub type Phase = Int where -(1 << 60) <= it <= 1 << 60

// In this long, every note of every chord makes a whole number of cycles.
pub const period_seconds = 20
pub type Cycles = Int where 55 * period_seconds <= it <= 2200 * period_seconds

// How many cycles a note makes in that time, at its resting pitch.
pub fn Tuning.cycles(self, axis: Axis) -> Cycles {
  claim never panics
  claim result * @chord.ratios[0] == period_seconds * @root * @chord.ratios[Int(axis)]

  ratios = @chord.ratios
  @root * (period_seconds * ratios[Int(axis)] / ratios[0])
}

// Returns how far a note's wave has come, after so many nanoseconds at its resting pitch.
pub fn Tuning.phase(self, axis: Axis, nanoseconds: Nanoseconds) -> Phase {
  claim never panics

  // It's exact, but for being rounded down.
  spec period = period_seconds * nanoseconds_per_second
  claim result * period <= nanoseconds * @cycles(axis) * wave.cycle < (result + 1) * period

  nanoseconds.mul_div(@cycles(axis) * wave.cycle, period_seconds * nanoseconds_per_second, :floor)
    else panic("no WAV is long enough to overflow a phase")
}

pub proof fn a_period_is_whole_cycles(
  tuning: Tuning,
  axis: Axis,
  time: Nanoseconds,
  later: Nanoseconds,
) {
  require later == time + period_seconds * nanoseconds_per_second

  claim tuning.phase(axis, later) == tuning.phase(axis, time) + tuning.cycles(axis) * wave.cycle
}
