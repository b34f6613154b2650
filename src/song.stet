// Mixes the notes into a WAV, a tick at a time.
import ./tuning { Axis, Tuning, nanoseconds_per_second }
import ./wav
import ./wave { Level, full }

const ticks_per_second = 200
const tick_frames = wav.sample_rate / ticks_per_second
const fade_frames = wav.sample_rate / 2

fn note(tuning: Tuning, axis: Axis, tick: Int, frame: Int) -> Level {
  tick_nanoseconds = nanoseconds_per_second / ticks_per_second
  from = tuning.phase(axis, tick * tick_nanoseconds)
  to = tuning.phase(axis, (tick + 1) * tick_nanoseconds)
  wave.sine(wave.between(from, to, frame, tick_frames))
}

// Passes the bytes of a WAV file to `add`, in order.
pub fn write<E>(tuning: Tuning, add: fn([u8]) fails E) {
  ticks = 3 * ticks_per_second
  frames = ticks * tick_frames
  add(wav.header(frames))

  var bytes = List<u8>()
  for tick in 0..ticks {
    bytes.clear()
    for frame in 0..tick_frames {
      elapsed = tick * tick_frames + frame
      fade = wave.rise(min(elapsed, frames - 1 - elapsed), fade_frames)
      chord = Axis.all.sum(axis => note(tuning, axis, tick, frame)) / 3
      sample = wave.scale(chord, fade) * wav.max_sample / full
      wav.add_frame(edit bytes, sample, sample)
    }

    add(bytes)
  }
}
