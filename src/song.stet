// Mixes the six voices into a WAV, a tick at a time.
import ./ears { Ear, Ears }
import ./gurgle { Gurgle }
import ./timing { Frame, Tick, margin_ticks, tick_frames }
import ./tuning { Tuning }
import ./voice { Voice }
import ./wav { Sample }
import ./wave { Gain, Level, full }

// The chord fades in and out over the outer half of each margin.
const fade_frames = margin_ticks * tick_frames / 2

// How long the file lasts.
pub fn total_ticks(ears: Ears) -> Int { margin_ticks + ears.ticks + margin_ticks }

// One ear's voices, as they are during one tick.
type Trio { low: Voice, middle: Voice, high: Voice }

fn Trio.new(tuning: Tuning, gurgle: Gurgle) -> Trio {
  Trio {
    low: Voice(:cartwheel, tuning, gurgle),
    middle: Voice(:somersault, tuning, gurgle),
    high: Voice(:pirouette, tuning, gurgle),
  }
}

fn Trio.after(self, ear: Ear, tick: Tick) -> Trio {
  Trio {
    low: @low.after(ear.track(:cartwheel), tick),
    middle: @middle.after(ear.track(:somersault), tick),
    high: @high.after(ear.track(:pirouette), tick),
  }
}

spec fn Trio.level(self, frame: Frame) -> Level {
  chord(@low.level(frame), @middle.level(frame), @high.level(frame))
}

// A whole tick's levels. It's quicker to sing a voice at a time than a frame at a time.
fn Trio.levels(self) -> [Level; tick_frames] {
  claim every frame, level in result { level == @level(frame) }

  low = @low.levels()
  middle = @middle.levels()
  high = @high.levels()

  var levels: [Level; tick_frames] = [0; tick_frames]
  for frame, edit level in levels { level = chord(low[frame], middle[frame], high[frame]) }
  levels
}

// Higher notes sound louder, so they're given less.
fn chord(low: Level, middle: Level, high: Level) -> Level {
  claim never panics

  (6 * low + 5 * middle + 4 * high) / 15
}

// Each ear hears a little of the other, as if through the skull. Without that, a split note would
// hardly throb on headphones, where the two halves never meet.
fn heard(near: Level, far: Level, fade: Gain) -> Sample {
  // Whatever the voices sing, the mix fits in a Sample with nothing cut off.
  claim never panics

  wave.scale((4 * near + far) / 5, fade) * wav.max_sample / full
}

// Passes the bytes of a WAV file to `add`, in order.
pub fn write<E>(ears: Ears, tuning: Tuning, gurgle: Gurgle, add: fn([u8]) fails E) {
  ticks = total_ticks(ears)
  frames = ticks * tick_frames
  add(wav.header(frames))

  var left = Trio(tuning, gurgle), right = Trio(tuning, gurgle), bytes = List<u8>()
  for tick in 0..ticks {
    left = left.after(ears.left, tick - margin_ticks)
    right = right.after(ears.right, tick - margin_ticks)
    left_levels = left.levels()
    right_levels = right.levels()
    bytes.clear()
    for frame in 0..tick_frames {
      elapsed = tick * tick_frames + frame
      fade = wave.rise(min(elapsed, frames - 1 - elapsed), fade_frames)
      wav.add_frame(
        edit bytes,
        heard(left_levels[frame], right_levels[frame], fade),
        heard(right_levels[frame], left_levels[frame], fade),
      )
    }

    add(bytes)
  }
}
