// How loud the file is.
import ./wav

// The mix stays within this of zero, before the volume is applied to it.
pub const max_mixed = 30_000
pub type Mixed = Int where -max_mixed <= it <= max_mixed

// How far from zero a sound's mix ever gets.
pub type Peak = Int where 0 <= it <= max_mixed

const max_percent = 400
type VolumePercent = Int where 1 <= it <= max_percent

pub data Volume { percent: VolumePercent = 100 }

pub Volume is Shown {
  fn text(self) -> Text { "{@percent}" }
}

// As a plain Int, a number that's too long for one would be refused without being told the range.
pub Volume is FromText {
  misfit = "must be a whole number from 1 to 400"

  fn read(text: Str) -> Volume? { Volume { percent: try VolumePercent.of(try text.to_int()) } }
}

// Returns a sample of the mix at this volume, which may be too large for a WAV.
pub fn Volume.scale(self, sample: Mixed) -> Int {
  // It's that percent of the sample, to the nearest step, so 100% changes nothing.
  claim (100 * result - @percent * sample).abs() <= 50

  (@percent * sample + 50 * sample.sign()) / 100
}

// The highest volume at which a sound with this peak doesn't clip.
pub fn loudest_for(peak: Peak) -> Volume {
  claim never panics
  claim every other: Volume {
    (other.scale(peak) <= 32_767) == (other.percent <= result.percent)
  }

  var volume = Volume { percent: max_percent }
  while volume.scale(peak) > wav.max_sample { volume.percent -= 1 }
  volume
}
