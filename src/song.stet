// Mixes the six voices into a sound's samples, a tick at a time.
part promises

import ./ears { Ear, Ears, Track }
import ./fluid { ticks_per_second }
import ./gurgle { Gurgle }
import ./routine { Move }
import ./timing { Frame, Tick, last_tick, margin_ticks, tick_frames }
import ./tuning { Axis, Tuning }
import ./voice { Voice, calm_level, calming_ticks, voice_at }
import ./volume { Mixed, Volume, max_mixed }
import ./wave { Gain, Level, SoftLevel, full }

// All that a WAV is made from.
pub data Sound { ears: Ears, tuning: Tuning, gurgle: Gurgle, volume: Volume = Volume {} }

// The chord fades in and out over the outer half of each margin.
const fade_frames = margin_ticks * tick_frames / 2

pub type FileTicks = Int where 0 <= it <= last_tick

// How long the file lasts.
pub spec fn total_ticks(ears: Ears) -> Int { margin_ticks + ears.ticks + margin_ticks }

// A Choir stops at a guard if this is false, which the parser's limit of six hours prevents.
pub spec fn fits_in_a_wav(ears: Ears) -> Bool { 0 <= total_ticks(ears) <= last_tick }

// One ear's voices, as they are during one tick.
type Trio { low: Voice, middle: Voice, high: Voice }

fn Trio.new(tuning: Tuning, gurgle: Gurgle) -> Trio {
  Trio {
    low: Voice(:cartwheel, tuning, gurgle),
    middle: Voice(:somersault, tuning, gurgle),
    high: Voice(:pirouette, tuning, gurgle),
  }
}

fn Trio.after(self, ear: Ear, tick: Tick) -> Trio {
  Trio {
    low: @low.after(ear.track(:cartwheel), tick),
    middle: @middle.after(ear.track(:somersault), tick),
    high: @high.after(ear.track(:pirouette), tick),
  }
}

spec fn Trio.level(self, frame: Frame) -> Level {
  chord(@low.level(frame), @middle.level(frame), @high.level(frame))
}

spec fn trio_at(ear: Ear, tuning: Tuning, gurgle: Gurgle, tick: Tick) -> Trio {
  Trio {
    low: voice_at(:cartwheel, tuning, gurgle, ear.track(:cartwheel), tick),
    middle: voice_at(:somersault, tuning, gurgle, ear.track(:somersault), tick),
    high: voice_at(:pirouette, tuning, gurgle, ear.track(:pirouette), tick),
  }
}

// Whether these are the ear's voices just before this tick.
spec fn Trio.is_ready_for(self, tick: Tick, ear: Ear, tuning: Tuning, gurgle: Gurgle) -> Bool {
  if tick == -margin_ticks {
    identical(self, Trio(tuning, gurgle))
  } else {
    identical(self, trio_at(ear, tuning, gurgle, tick - 1))
  }
}

// A whole tick's levels. It's quicker to sing a voice at a time than a frame at a time.
fn Trio.levels(self) -> [Level; tick_frames] {
  claim every frame, level in result { level == @level(frame) }

  low = @low.levels()
  middle = @middle.levels()
  high = @high.levels()

  var levels: [Level; tick_frames] = [0; tick_frames]
  for frame, edit level in levels { level = chord(low[frame], middle[frame], high[frame]) }
  levels
}

// Higher notes sound louder, so they're given less.
fn chord(low: Level, middle: Level, high: Level) -> Level {
  claim never panics

  (6 * low + 5 * middle + 4 * high) / 15
}

// Each ear hears a little of the other, as if through the skull. Without that, a split note would
// hardly throb on headphones, where the two halves never meet.
fn heard(near: Level, far: Level, fade: Gain) -> Mixed {
  // Whatever the voices sing, the mix stays within max_mixed.
  claim never panics

  wave.scale((4 * near + far) / 5, fade) * max_mixed / full
}

fn heard_in_both(left: Level, right: Level, fade: Gain) -> (Mixed, Mixed) {
  (heard(left, right, fade), heard(right, left, fade))
}

// How loud one frame is, in a file that lasts so many ticks.
fn fade_at(ticks: FileTicks, tick: Tick, frame: Frame) -> Gain {
  claim never panics

  // Only the first and last 0.75 s are faded.
  claim if 150 <= margin_ticks + tick < ticks - 150 { result == full }

  elapsed = (margin_ticks + tick) * tick_frames + frame
  remaining = max(ticks * tick_frames - 1 - elapsed, 0)
  wave.rise(min(elapsed, remaining), fade_frames)
}

// The left and right samples at any frame, before the volume is applied.
pub spec fn Sound.mixed_at(self, tick: Tick, frame: Frame) -> (Mixed, Mixed) {
  require fits_in_a_wav(@ears)

  left = trio_at(@ears.left, @tuning, @gurgle, tick).level(frame)
  right = trio_at(@ears.right, @tuning, @gurgle, tick).level(frame)
  heard_in_both(left, right, fade_at(total_ticks(@ears), tick, frame))
}

// One tick of a file that lasts so many ticks, with the levels that each ear's voices sing in it.
pub type SungTick {
  ticks: FileTicks,
  tick: Tick,
  left: [Level; tick_frames],
  right: [Level; tick_frames],
}

// The left and right samples at one of its frames, before the volume is applied.
pub fn SungTick.mixed(self, frame: Frame) -> (Mixed, Mixed) {
  heard_in_both(@left[frame], @right[frame], fade_at(@ticks, @tick, frame))
}

// The six voices, which sing a sound from its start to its end, a tick at a time.
pub type Choir {
  pub readonly sound: read Sound,
  pub readonly ticks: FileTicks,
  pub readonly tick: Tick,  // The next one to sing.
  left: Trio,
  right: Trio,
}
  claim @ticks == total_ticks(@sound.ears) and margin_ticks + @tick <= @ticks
  claim @left.is_ready_for(@tick, @sound.ears.left, @sound.tuning, @sound.gurgle)
  claim @right.is_ready_for(@tick, @sound.ears.right, @sound.tuning, @sound.gurgle)

pub fn Choir.new(sound: Sound) -> Choir {
  ticks: FileTicks = margin_ticks + sound.ears.ticks + margin_ticks
  calm = Trio(sound.tuning, sound.gurgle)
  Choir { sound, ticks, tick: -margin_ticks, left: calm, right: calm }
}

pub fn Choir.is_done(self) -> Bool { margin_ticks + @tick == @ticks }

pub fn Choir.next_tick(edit self) -> SungTick {
  require not @is_done()

  claim identical(@sound, old @sound) and @tick == old @tick + 1
  claim every frame in 0..tick_frames { result.mixed(frame) == @sound.mixed_at(old @tick, frame) }

  tick = @tick
  @left = @left.after(@sound.ears.left, tick)
  @right = @right.after(@sound.ears.right, tick)
  @tick += 1
  prove identical(@left, trio_at(@sound.ears.left, @sound.tuning, @sound.gurgle, tick))
  prove identical(@right, trio_at(@sound.ears.right, @sound.tuning, @sound.gurgle, tick))
  SungTick { ticks: @ticks, tick, left: @left.levels(), right: @right.levels() }
}

pub fn at_volume(mixed: (Mixed, Mixed), volume: Volume) -> (Int, Int) {
  // Scaling by 100% would change nothing, and slow the usual run.
  if volume.percent == 100 { return (mixed.0, mixed.1) }
  (volume.scale(mixed.0), volume.scale(mixed.1))
}

// The left and right samples at any frame of the file.
pub spec fn Sound.samples_at(self, tick: Tick, frame: Frame) -> (Int, Int) {
  require fits_in_a_wav(@ears)

  at_volume(@mixed_at(tick, frame), @volume)
}
