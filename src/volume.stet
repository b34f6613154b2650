// How loud the file is.

// The mix stays within this of zero, before the volume is applied to it.
pub const max_mixed = 30_000
pub type Mixed = Int where -max_mixed <= it <= max_mixed

pub data Volume { percent: Int where 1 <= it <= 400 = 100 }

// Returns a sample of the mix at this volume, which may be too large for a WAV.
pub fn Volume.scale(self, sample: Mixed) -> Int {
  // It's that percent of the sample, to the nearest step, so 100% changes nothing.
  claim (100 * result - @percent * sample).abs() <= 50

  (@percent * sample + 50 * sample.sign()) / 100
}
