// Mixes the six voices into a WAV, a tick at a time.
part promises

import ./ears { Ear, Ears, Track }
import ./fluid { ticks_per_second }
import ./gurgle { Gurgle }
import ./routine { Move }
import ./timing { Frame, Tick, last_tick, margin_ticks, tick_frames }
import ./tuning { Axis, Tuning }
import ./voice { Voice, calm_level, calming_ticks, voice_at }
import ./volume { Mixed, Peak, Volume, loudest_for, max_mixed }
import ./wav
import ./wave { Gain, Level, SoftLevel, full }

// All that a WAV is made from.
pub data Sound { ears: Ears, tuning: Tuning, gurgle: Gurgle, volume: Volume = Volume {} }

// The chord fades in and out over the outer half of each margin.
const fade_frames = margin_ticks * tick_frames / 2

type FileTicks = Int where 0 <= it <= last_tick

// How long the file lasts.
pub spec fn total_ticks(ears: Ears) -> Int { margin_ticks + ears.ticks + margin_ticks }

// A Choir stops at a guard if this is false, which the parser's limit of six hours prevents.
pub spec fn fits_in_a_wav(ears: Ears) -> Bool { 0 <= total_ticks(ears) <= last_tick }

// One ear's voices, as they are during one tick.
type Trio { low: Voice, middle: Voice, high: Voice }

fn Trio.new(tuning: Tuning, gurgle: Gurgle) -> Trio {
  Trio {
    low: Voice(:cartwheel, tuning, gurgle),
    middle: Voice(:somersault, tuning, gurgle),
    high: Voice(:pirouette, tuning, gurgle),
  }
}

fn Trio.after(self, ear: Ear, tick: Tick) -> Trio {
  Trio {
    low: @low.after(ear.track(:cartwheel), tick),
    middle: @middle.after(ear.track(:somersault), tick),
    high: @high.after(ear.track(:pirouette), tick),
  }
}

spec fn Trio.level(self, frame: Frame) -> Level {
  chord(@low.level(frame), @middle.level(frame), @high.level(frame))
}

spec fn trio_at(ear: Ear, tuning: Tuning, gurgle: Gurgle, tick: Tick) -> Trio {
  Trio {
    low: voice_at(:cartwheel, tuning, gurgle, ear.track(:cartwheel), tick),
    middle: voice_at(:somersault, tuning, gurgle, ear.track(:somersault), tick),
    high: voice_at(:pirouette, tuning, gurgle, ear.track(:pirouette), tick),
  }
}

// Whether these are the ear's voices just before this tick.
spec fn Trio.is_ready_for(self, tick: Tick, ear: Ear, tuning: Tuning, gurgle: Gurgle) -> Bool {
  if tick == -margin_ticks {
    identical(self, Trio(tuning, gurgle))
  } else {
    identical(self, trio_at(ear, tuning, gurgle, tick - 1))
  }
}

// A whole tick's levels. It's quicker to sing a voice at a time than a frame at a time.
fn Trio.levels(self) -> [Level; tick_frames] {
  claim every frame, level in result { level == @level(frame) }

  low = @low.levels()
  middle = @middle.levels()
  high = @high.levels()

  var levels: [Level; tick_frames] = [0; tick_frames]
  for frame, edit level in levels { level = chord(low[frame], middle[frame], high[frame]) }
  levels
}

// Higher notes sound louder, so they're given less.
fn chord(low: Level, middle: Level, high: Level) -> Level {
  claim never panics

  (6 * low + 5 * middle + 4 * high) / 15
}

// Each ear hears a little of the other, as if through the skull. Without that, a split note would
// hardly throb on headphones, where the two halves never meet.
fn heard(near: Level, far: Level, fade: Gain) -> Mixed {
  // Whatever the voices sing, the mix stays within max_mixed.
  claim never panics

  wave.scale((4 * near + far) / 5, fade) * max_mixed / full
}

fn heard_in_both(left: Level, right: Level, fade: Gain) -> (Mixed, Mixed) {
  (heard(left, right, fade), heard(right, left, fade))
}

// How loud one frame is, in a file that lasts so many ticks.
fn fade_at(ticks: FileTicks, tick: Tick, frame: Frame) -> Gain {
  claim never panics

  // Only the first and last 0.75 s are faded.
  claim if 150 <= margin_ticks + tick < ticks - 150 { result == full }

  elapsed = (margin_ticks + tick) * tick_frames + frame
  remaining = max(ticks * tick_frames - 1 - elapsed, 0)
  wave.rise(min(elapsed, remaining), fade_frames)
}

// The left and right samples at any frame, before the volume is applied.
spec fn Sound.mixed_at(self, tick: Tick, frame: Frame) -> (Mixed, Mixed) {
  require fits_in_a_wav(@ears)

  left = trio_at(@ears.left, @tuning, @gurgle, tick).level(frame)
  right = trio_at(@ears.right, @tuning, @gurgle, tick).level(frame)
  heard_in_both(left, right, fade_at(total_ticks(@ears), tick, frame))
}

// One tick of a file that lasts so many ticks, with the levels that each ear's voices sing in it.
type SungTick {
  ticks: FileTicks,
  tick: Tick,
  left: [Level; tick_frames],
  right: [Level; tick_frames],
}

// The left and right samples at one of its frames, before the volume is applied.
fn SungTick.mixed(self, frame: Frame) -> (Mixed, Mixed) {
  heard_in_both(@left[frame], @right[frame], fade_at(@ticks, @tick, frame))
}

// The six voices, which sing a sound from its start to its end, a tick at a time.
type Choir {
  sound: read Sound,
  ticks: FileTicks,
  tick: Tick,  // The next one to sing.
  left: Trio,
  right: Trio,
}
  claim @ticks == total_ticks(@sound.ears) and margin_ticks + @tick <= @ticks
  claim @left.is_ready_for(@tick, @sound.ears.left, @sound.tuning, @sound.gurgle)
  claim @right.is_ready_for(@tick, @sound.ears.right, @sound.tuning, @sound.gurgle)

fn Choir.new(sound: Sound) -> Choir {
  ticks: FileTicks = margin_ticks + sound.ears.ticks + margin_ticks
  calm = Trio(sound.tuning, sound.gurgle)
  Choir { sound, ticks, tick: -margin_ticks, left: calm, right: calm }
}

fn Choir.is_done(self) -> Bool { margin_ticks + @tick == @ticks }

fn Choir.next_tick(edit self) -> SungTick {
  require not @is_done()

  claim identical(@sound, old @sound) and @tick == old @tick + 1
  claim every frame in 0..tick_frames { result.mixed(frame) == @sound.mixed_at(old @tick, frame) }

  tick = @tick
  @left = @left.after(@sound.ears.left, tick)
  @right = @right.after(@sound.ears.right, tick)
  @tick += 1
  prove identical(@left, trio_at(@sound.ears.left, @sound.tuning, @sound.gurgle, tick))
  prove identical(@right, trio_at(@sound.ears.right, @sound.tuning, @sound.gurgle, tick))
  SungTick { ticks: @ticks, tick, left: @left.levels(), right: @right.levels() }
}

fn at_volume(mixed: (Mixed, Mixed), volume: Volume) -> (Int, Int) {
  // Scaling by 100% would change nothing, and slow the usual run.
  if volume.percent == 100 { return (mixed.0, mixed.1) }
  (volume.scale(mixed.0), volume.scale(mixed.1))
}

// The left and right samples at any frame of the file.
pub spec fn Sound.samples_at(self, tick: Tick, frame: Frame) -> (Int, Int) {
  require fits_in_a_wav(@ears)

  at_volume(@mixed_at(tick, frame), @volume)
}

// Whether every sample of the file fits in 16 bits.
pub spec fn is_unclipped(sound: Sound) -> Bool {
  fits_in_a_wav(sound.ears)
    and every tick in -margin_ticks..total_ticks(sound.ears) - margin_ticks {
      every frame in 0..tick_frames { height(sound.samples_at(tick, frame)) <= 32_767 }
    }
}

// How far from zero the larger of a frame's two samples is.
spec fn height(samples: (Int, Int)) -> Int { max(samples.0.abs(), samples.1.abs()) }

// Whether the mix gets just this far from zero, and no further, in the ticks before `end`.
spec fn is_peak_until(end: Tick, sound: Sound, peak: Int) -> Bool {
  fits_in_a_wav(sound.ears)
    and (every tick in -margin_ticks..end {
      every frame in 0..tick_frames { height(sound.mixed_at(tick, frame)) <= peak }
    })
    and (peak == 0 or any tick in -margin_ticks..end {
      any frame in 0..tick_frames { height(sound.mixed_at(tick, frame)) == peak }
    })
}

// Sings the whole file without writing it, which takes nearly as long.
fn peak_of(sound: Sound) -> Peak {
  claim is_peak_until(total_ticks(sound.ears) - margin_ticks, sound, result)

  var choir = Choir(sound), peak: Peak = 0
  while not choir.is_done() {
    invariant identical(choir.sound, sound) and is_peak_until(choir.tick, sound, peak)

    peak = max(peak, peak_in_tick(choir.next_tick()))
  }

  peak
}

fn peak_in_tick(sung: SungTick) -> Peak {
  claim every frame in 0..tick_frames { height(sung.mixed(frame)) <= result }
  claim result == 0 or any frame in 0..tick_frames { height(sung.mixed(frame)) == result }

  var peak: Peak = 0
  for frame in 0..tick_frames {
    (left, right) = sung.mixed(frame)
    peak = max(peak, max(left.abs(), right.abs()))
  }

  peak
}

proof fn scaling_keeps_the_order(mixed: (Mixed, Mixed), peak: Peak, volume: Volume) {
  claim if height(mixed) <= peak { height(at_volume(mixed, volume)) <= volume.scale(peak) }
  claim if height(mixed) == peak { height(at_volume(mixed, volume)) == volume.scale(peak) }
}

// A file clips just if its peak does.
proof fn the_peak_decides(sound: Sound, peak: Peak) {
  require fits_in_a_wav(sound.ears)
  require is_peak_until(total_ticks(sound.ears) - margin_ticks, sound, peak)

  claim is_unclipped(sound) == (sound.volume.scale(peak) <= 32_767)

  prove every tick in -margin_ticks..total_ticks(sound.ears) - margin_ticks {
    every frame in 0..tick_frames {
      spec scaled = height(sound.samples_at(tick, frame))
      scaled <= sound.volume.scale(peak)
        and if height(sound.mixed_at(tick, frame)) == peak { scaled == sound.volume.scale(peak) }
    }
  } by {
    scaling_keeps_the_order(sound.mixed_at(tick, frame), peak, sound.volume)
  }
}

proof fn an_ordinary_volume_never_clips(sound: Sound) {
  claim if fits_in_a_wav(sound.ears) and sound.volume.scale(max_mixed) <= 32_767 {
    is_unclipped(sound)
  }

  if fits_in_a_wav(sound.ears) {
    prove every tick in -margin_ticks..total_ticks(sound.ears) - margin_ticks {
      every frame in 0..tick_frames {
        height(sound.samples_at(tick, frame)) <= sound.volume.scale(max_mixed)
      }
    } by {
      scaling_keeps_the_order(sound.mixed_at(tick, frame), max_mixed, sound.volume)
    }
  }
}

// If the file would clip at this volume, returns the highest at which it wouldn't.
pub fn exceeded_limit(sound: Sound) -> Volume? {
  claim if fits_in_a_wav(sound.ears) { (result is none) == is_unclipped(sound) }

  claim if result is some(limit) {
    every other: Volume {
      is_unclipped(Sound { ..sound, volume: other }) == (other.percent <= limit.percent)
    }
  }

  // No mix can clip at an ordinary volume, so there's no need to sing it twice.
  if sound.volume.scale(max_mixed) <= wav.max_sample {
    proof an_ordinary_volume_never_clips(sound)
    return none
  }

  peak = peak_of(sound)
  limit = loudest_for(peak)
  prove every other: Volume {
    is_unclipped(Sound { ..sound, volume: other }) == (other.percent <= limit.percent)
  } by {
    the_peak_decides(Sound { ..sound, volume: other }, peak)
  }

  if sound.volume.percent > limit.percent { limit } else { none }
}

// Every piece of the file goes through here, so that claims can say what's in it.
fn send<E>(piece: [u8], add: fn([u8]) fails E) { add(piece) }

// Passes the bytes of a WAV file to `add`, in order.
pub fn write<E>(sound: Sound, add: fn([u8]) fails E) {
  // The volume has to be checked first, since what's been passed on can't be taken back.
  proved require if fits_in_a_wav(sound.ears) { is_unclipped(sound) }

  // The file is a header, and then every tick of `samples_at`.
  claim if succeeds { send.calls.size == 1 + total_ticks(sound.ears) } except [add]
  claim before send(piece, _) {
    if send.calls.size == 0 {
      piece == wav.header(total_ticks(sound.ears) * tick_frames)
    } else {
      piece.size == 4 * tick_frames and every frame in 0..tick_frames {
        wav.frame_in(piece, frame) == sound.samples_at(send.calls.size - 1 - margin_ticks, frame)
      }
    }
  } except [add]

  var choir = Choir(sound), bytes = List<u8>()
  send(wav.header(choir.ticks * tick_frames), add)
  while not choir.is_done() {
    invariant identical(choir.sound, sound) and send.calls.size == 1 + margin_ticks + choir.tick

    encode(edit bytes, choir.next_tick(), sound.volume)
    send(bytes, add)
  }
}

// Replaces `bytes` with one tick of the file.
fn encode(edit bytes: List<u8>, sung: SungTick, volume: Volume) {
  claim bytes.size == 4 * tick_frames
  claim every frame in 0..tick_frames {
    wav.frame_in(bytes, frame) == at_volume(sung.mixed(frame), volume)
  }

  bytes.clear()
  for frame in 0..tick_frames {
    invariant bytes.size == 4 * frame
    invariant every done in 0..frame {
      wav.frame_in(bytes, done) == at_volume(sung.mixed(done), volume)
    }

    (left, right) = at_volume(sung.mixed(frame), volume)
    wav.add_frame(edit bytes, left, right)
  }
}
