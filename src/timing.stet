// How the fluid's ticks line up with the sound's frames.
import ./fluid { ticks_per_second }
import ./wav

pub const tick_frames = wav.sample_rate / ticks_per_second

// A frame's place within its tick.
pub type Frame = Int where 0 <= it < tick_frames

// The resting chord is heard for this long before the routine, and again once it has settled.
pub const margin_ticks = ticks_per_second * 3 / 2

// No WAV has room for more.
pub const last_tick = wav.most_frames / tick_frames

// A time in a WAV, counted from when the routine begins.
pub type Tick = Int where -margin_ticks <= it <= last_tick
