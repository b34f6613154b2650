// Mixes the six voices into a WAV, a tick at a time.
import ./ears { Ear, Ears }
import ./fluid { ticks_per_second }
import ./gurgle { Gurgle }
import ./tuning { Axis, Tuning }
import ./voice { Voice, tick_frames }
import ./wav { Sample }
import ./wave { Gain, Level, full }

// The resting chord is heard for this long before the routine, and again once it has settled. It
// fades in and out over the outer half of that time.
const margin_ticks = ticks_per_second * 3 / 2
const fade_frames = margin_ticks * tick_frames / 2

// How long the file lasts.
pub fn total_ticks(ears: Ears) -> Int { margin_ticks + ears.ticks + margin_ticks }

// One ear's voices, in the order of the axes.
type Trio { voices: List<Voice> }

fn Trio.new(tuning: Tuning, gurgle: Gurgle) -> Trio {
  Trio { voices: Axis.all.map(axis => Voice(axis, tuning, gurgle)) }
}

fn Trio.sing(edit self, ear: Ear, tick: Int) -> [Level; tick_frames] {
  low = @voices[0].sing(ear.tracks[0], tick)
  middle = @voices[1].sing(ear.tracks[1], tick)
  high = @voices[2].sing(ear.tracks[2], tick)

  var levels: [Level; tick_frames] = [0; tick_frames]
  for frame, edit level in levels { level = chord(low[frame], middle[frame], high[frame]) }
  levels
}

// Higher notes sound louder, so they're given less.
fn chord(low: Level, middle: Level, high: Level) -> Level {
  claim never panics

  (6 * low + 5 * middle + 4 * high) / 15
}

// Each ear hears a little of the other, as if through the skull. Without that, a split note would
// hardly throb on headphones, where the two halves never meet.
fn heard(near: Level, far: Level, fade: Gain) -> Sample {
  // Whatever the voices sing, the mix fits in a Sample with nothing cut off.
  claim never panics

  wave.scale((4 * near + far) / 5, fade) * wav.max_sample / full
}

// Passes the bytes of a WAV file to `add`, in order.
pub fn write<E>(ears: Ears, tuning: Tuning, gurgle: Gurgle, add: fn([u8]) fails E) {
  ticks = total_ticks(ears)
  frames = ticks * tick_frames
  add(wav.header(frames))

  var left_trio = Trio(tuning, gurgle), right_trio = Trio(tuning, gurgle), bytes = List<u8>()
  for tick in 0..ticks {
    left = left_trio.sing(ears.left, tick - margin_ticks)
    right = right_trio.sing(ears.right, tick - margin_ticks)
    bytes.clear()
    for frame in 0..tick_frames {
      elapsed = tick * tick_frames + frame
      fade = wave.rise(min(elapsed, frames - 1 - elapsed), fade_frames)
      wav.add_frame(
        edit bytes,
        heard(left[frame], right[frame], fade),
        heard(right[frame], left[frame], fade),
      )
    }

    add(bytes)
  }
}
