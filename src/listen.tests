// Records a WAV for the other modules' tests, and measures what can be heard in it.
import math { tau }
import ./ears
import ./gurgle { Gurgle }
import ./parse { parse }
import ./routine { Move }
import ./song { Sound }
import ./tuning { Tuning }
import ./volume { Volume }
import ./writing

pub const second = 48_000
pub const start = second * 3 / 2  // The frame at which the routine begins.

pub data Recording { left: List<Int> = [], right: List<Int> = [] }

pub const most_gurgle = Gurgle { percent: 100 }

pub fn wav_of(
  routine: Str,
  tuning: Tuning,
  gurgle: Gurgle,
  volume: Volume = Volume {},
) -> List<u8> {
  sound = Sound { ears: ears.tumble(parse(routine)), tuning, gurgle, volume }
  var bytes = List<u8>()
  writing.write(sound, piece => bytes.extend(piece))
  expect bytes.le32(40) == u32(bytes.size - 44)
  bytes
}

pub fn record(
  routine: Str,
  tuning: Tuning = Tuning {},
  gurgle: Gurgle = Gurgle { percent: 0 },
  volume: Volume = Volume {},
) -> Recording {
  decode(wav_of(routine, tuning, gurgle, volume))
}

data Enough {}

// Records just the first frames of a file, which saves waiting for the fluid to settle.
pub fn record_until(end: Int, moves: [Move], tuning: Tuning, gurgle: Gurgle) -> Recording {
  var bytes = List<u8>()
  writing.write(Sound { ears: ears.tumble(moves), tuning, gurgle }, piece => {
    if bytes.size >= 44 + 4 * end { fail Enough {} }
    bytes.extend(piece)
  }) catch Enough(_) {}

  decode(bytes)
}

pub fn decode(bytes: [u8]) -> Recording {
  var sound = Recording {}
  for frame in bytes[44..].chunks(4) {
    sound.left.push(i16.wrap(frame.load_le16(0)))
    sound.right.push(i16.wrap(frame.load_le16(2)))
  }

  sound
}

// Whether this is that percent of the other sound, to the nearest step, from start to end.
pub fn Recording.is_percent_of(self, percent: Int, other: Recording) -> Bool {
  for (mine, theirs) in [(@left, other.left), (@right, other.right)] {
    if mine.size != theirs.size { return false }
    for i, sample in mine {
      if (100 * sample - percent * theirs[i]).abs() > 50 { return false }
    }
  }

  true
}

pub fn Recording.swapped(self) -> Recording { Recording { left: @right, right: @left } }

// The phase, in cycles, of the left ear's own note near this pitch, in a short time around `at`.
fn Recording.phase_near(self, at: Int, hertz: F64) -> F64 {
  // With any fewer cycles, the root's first overtone would leak into the top note of `fifths`.
  reach = (20.0 * F64(second) / hertz).to_int() else panic("that's a number")
  var real = 0.0, imaginary = 0.0
  for i in -reach..=reach {
    // Each ear hears a fifth of the other, and this takes that out again.
    own = F64(4 * @left[at + i] - @right[at + i])
    windowed = own * (1.0 + (tau * F64(i) / F64(2 * reach)).cos()).powi(2)
    angle = tau * hertz * F64(i) / F64(second)
    real += windowed * angle.cos()
    imaginary -= windowed * angle.sin()
  }

  imaginary.atan2(real) / tau
}

// By how many percent the left ear's note is sharp of this pitch, at this very moment.
pub fn Recording.bend_percent(self, at: Int, hertz: F64) -> F64 {
  gap = (F64(second) / hertz).to_int() else panic("that's a number")
  expected = hertz * F64(2 * gap) / F64(second)
  gained = @phase_near(at + gap, hertz) - @phase_near(at - gap, hertz) - expected
  100.0 * (gained - gained.round()) / expected
}

// A click has every pitch in it at once, so it shows above the highest that the music has. This is
// the loudest that it gets up there, in either ear, where rounding to 16 bits alone gives about
// 1.5. The filter is a 12th-order Butterworth, and the sound is taken to follow silence.
pub fn Recording.peak_above(self, hertz: F64) -> F64 {
  var peak = 0.0
  for samples in [@left, @right] {
    var signal = samples.map(sample => F64(sample))
    for stage in 0..6 {
      high_pass(edit signal, hertz, (tau * F64(2 * stage + 1) / 48.0).cos())
    }

    for value in signal { peak = max(peak, value.abs()) }
  }

  peak
}

fn high_pass(edit signal: [F64], hertz: F64, damping: F64) {
  angle = tau * hertz / F64(second)
  cosine = angle.cos()
  alpha = angle.sin() * damping
  var in_1 = 0.0, in_2 = 0.0, out_1 = 0.0, out_2 = 0.0
  for edit value in signal {
    fed = (1.0 + cosine) / 2.0 * (value - 2.0 * in_1 + in_2)
    out = (fed + 2.0 * cosine * out_1 - (1.0 - alpha) * out_2) / (1.0 + alpha)
    in_2 = in_1
    in_1 = value
    out_2 = out_1
    out_1 = out
    value = out
  }
}
