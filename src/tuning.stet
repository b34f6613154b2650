// Which note each loop sings.
import ./wave

// The three ways that a head can turn. Each ear has a loop of fluid for each, and they're listed
// from the lowest note to the highest.
pub type Axis = cartwheel | somersault | pirouette

// The chords are in whole-number ratios. Tempered notes would beat against each other's overtones,
// and then a motionless head wouldn't sound steady.
pub table Chord | ratios: [Int; 3] {
  major         | [2, 3, 5]
  minor         | [10, 15, 24]
  fifths        | [4, 6, 9]
  seventh       | [4, 5, 7]
}

// The lowest note, in hertz.
pub type Root = Int where 55 <= it <= 880, "must be from 55 to 880"

pub data Tuning { root: Root = 220, chord: Chord = :major }

pub const nanoseconds_per_second = 1_000_000_000

// Returns how far a note's wave has come, after so many nanoseconds at its resting pitch.
pub fn Tuning.phase(self, axis: Axis, nanoseconds: Int) -> Int {
  ratios = @chord.ratios
  nanoseconds.mul_div(
    @root * ratios[Int(axis)] * wave.cycle,
    ratios[0] * nanoseconds_per_second,
    :floor,
  ) else panic("no WAV is long enough to overflow a phase")
}
