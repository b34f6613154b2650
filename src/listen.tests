// Records a WAV for the other modules' tests, and measures what can be heard in it.
import math { tau }
import ./ears
import ./gurgle { Gurgle }
import ./parse { parse }
import ./routine { Move }
import ./song
import ./tuning { Tuning }

pub const second = 48_000
pub const start = second * 3 / 2  // The frame at which the routine begins.

pub data Sound { left: List<Int> = [], right: List<Int> = [] }

pub fn record(
  routine: Str,
  tuning: Tuning = Tuning {},
  gurgle: Gurgle = Gurgle { percent: 0 },
) -> Sound {
  var bytes = List<u8>()
  song.write(ears.tumble(parse(routine)), tuning, gurgle, piece => bytes.extend(piece))
  expect bytes.le32(40) == u32(bytes.size - 44)
  decode(bytes)
}

data Enough {}

// Records just the first frames of a file, which saves waiting for the fluid to settle.
pub fn record_until(end: Int, moves: [Move], tuning: Tuning, gurgle: Gurgle) -> Sound {
  var bytes = List<u8>()
  song.write(ears.tumble(moves), tuning, gurgle, piece => {
    if bytes.size >= 44 + 4 * end { fail Enough {} }
    bytes.extend(piece)
  }) catch Enough(_) {}

  decode(bytes)
}

fn decode(bytes: [u8]) -> Sound {
  var sound = Sound {}
  for frame in bytes[44..].chunks(4) {
    sound.left.push(i16.wrap(frame.load_le16(0)))
    sound.right.push(i16.wrap(frame.load_le16(2)))
  }

  sound
}

pub fn Sound.swapped(self) -> Sound { Sound { left: @right, right: @left } }

// The phase, in cycles, of the left ear's own note near this pitch, in a short time around `at`.
fn Sound.phase_near(self, at: Int, hertz: F64) -> F64 {
  reach = (12.0 * F64(second) / hertz).to_int() else panic("that's a number")
  var real = 0.0, imaginary = 0.0
  for i in -reach..=reach {
    // Each ear hears a fifth of the other, and this takes that out again.
    own = F64(4 * @left[at + i] - @right[at + i])
    windowed = own * (1.0 + (tau * F64(i) / F64(2 * reach)).cos()).powi(2)
    angle = tau * hertz * F64(i) / F64(second)
    real += windowed * angle.cos()
    imaginary -= windowed * angle.sin()
  }

  imaginary.atan2(real) / tau
}

// By how many percent the left ear's note is sharp of this pitch, at this very moment.
pub fn Sound.bend_percent(self, at: Int, hertz: F64) -> F64 {
  gap = (F64(second) / hertz).to_int() else panic("that's a number")
  expected = hertz * F64(2 * gap) / F64(second)
  gained = @phase_near(at + gap, hertz) - @phase_near(at - gap, hertz) - expected
  100.0 * (gained - gained.round()) / expected
}
