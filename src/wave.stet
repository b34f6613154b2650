// Waves and envelopes, in fixed point. Each value's range is in its type, which is how the mix is
// known never to clip.
import math { tau }

pub const full = 1 << 20

pub type Level = Int where -full <= it <= full
pub type Gain = Int where 0 <= it <= full

// A level that has room to be doubled.
pub type SoftLevel = Int where -full / 2 <= it <= full / 2

// One whole cycle of a wave's phase.
pub const cycle = 1 << 32

const sine_steps = 4096
const sines: List<Level> = List.filled_by(sine_steps + 1, step => exact_sine(step))

fn exact_sine(step: Int) -> Level {
  height = (tau * F64(step) / F64(sine_steps)).sin() * F64(full)
  height.round().to_int(-full, full) else panic("a sine is between -1 and 1")
}

pub fn sine(phase: Int) -> Level {
  step_size = cycle / sine_steps
  position = phase.floor_mod(cycle)
  step = position / step_size
  between(sines[step], sines[step + 1], position % step_size, step_size)
}

// Returns the value that's `done` parts in `whole` of the way from `from` to `to`.
pub fn between(from: Int, to: Int, done: Int, whole: Int) -> Int {
  require 0 <= done <= whole and whole > 0
  claim min(from, to) <= result <= max(from, to)

  from + (to - from) * done / whole
}

pub fn scale(level: Level, gain: Gain) -> Level {
  claim never panics

  level * gain / full
}

// Rises from silence to full over `length` steps, with no corner at either end, and stays there.
pub fn rise(elapsed: Size, length: Size) -> Gain {
  claim if length > 0 and elapsed == 0 { result == 0 }

  if elapsed >= length { return full }
  (full - sine(cycle / 4 + elapsed * (cycle / 2) / length)) / 2
}
