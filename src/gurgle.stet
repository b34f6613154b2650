// The bubbles that stirred fluid lets go. The seed chooses them, but only the fluid sets them off.
import random { Rng }
import ./timing { Frame, tick_frames }
import ./tuning { Axis }
import ./wav
import ./wave { Gain, Level, full }

pub type GurglePercent = Int where 0 <= it <= 100, "must be from 0 to 100"

pub data Gurgle { percent: GurglePercent = 50, seed: Int = 1 }

const shortest_frames = wav.sample_rate * 40 / 1000
const longest_frames = wav.sample_rate * 110 / 1000
const attack_frames = wav.sample_rate * 6 / 1000

// At its most, the gurgle waits this many ticks on average between one bubble and the next.
const shortest_wait = 6

// How far a note's phase goes in a frame. No fluid can take it anywhere near these limits.
pub type NoteStep = Int where -(1 << 40) <= it <= 1 << 40

// A short "bloop", whose pitch rises by half as it dies away.
type Bubble {
  phase_step: Int where -(1 << 42) <= it <= 1 << 42,
  gain: Gain,
  frames: Int where shortest_frames <= it <= longest_frames,
  age: Int where 0 <= it < longest_frames = 0,  // In frames, at the start of the tick.
}

fn Bubble.level(self, frame: Frame) -> Level {
  claim if @age + frame == 0 { result == 0 }

  age = @age + frame
  if age >= @frames { return 0 }

  rise = (@phase_step * age).mul_div(age, 4 * @frames, :down) else never
  envelope = wave.rise(age, attack_frames) * (full - wave.rise(age, @frames)) / full
  wave.scale(wave.scale(wave.sine(@phase_step * age + rise), envelope), @gain)
}

// Returns the bubble a tick later, unless it has died away by then.
fn Bubble.older(self) -> Bubble? {
  if @age + tick_frames < @frames { Bubble { ..self, age: @age + tick_frames } } else { none }
}

// The bubbles of one loop, which has one at a time. They're drawn by which way the fluid is pulled,
// and not by which ear it's in. So the ears gurgle differently, and yet a mirror swaps them
// exactly.
pub type Bubbles { percent: GurglePercent, rising: Rng, falling: Rng, bubble: Bubble? = none }

pub fn Bubbles.new(gurgle: Gurgle, axis: Axis) -> Bubbles {
  Bubbles {
    percent: gurgle.percent,
    rising: random.stream(gurgle.seed, 2 * Int(axis)),
    falling: random.stream(gurgle.seed, 2 * Int(axis) + 1),
  }
}

// Whether no bubble has started in this many ticks, counting the present one.
pub spec fn Bubbles.none_started_in(self, ticks: Int) -> Bool {
  if @bubble is some(bubble) { bubble.age >= ticks * tick_frames } else { true }
}

// Whether these bubbles are the tick after those, with none cut short or joined partway through.
pub spec fn Bubbles.carry_on_from(self, before: Bubbles) -> Bool {
  if before.bubble is some(bubble) and bubble.age + tick_frames < bubble.frames {
    @bubble == Bubble { ..bubble, age: bubble.age + tick_frames }
  } else {
    @level(0) == 0
  }
}

// Moves on to the next tick, and gives a new bubble its chance.
pub fn Bubbles.stir(edit self, pull: Int, stir: Gain, note_step: NoteStep) {
  // Only moving fluid lets a new bubble go.
  claim if pull == 0 or @percent == 0 { @bubble == (old @bubble)?.older() }
  claim @carry_on_from(old self)

  @bubble = @bubble?.older()
  if pull == 0 or @bubble is not none { return }

  edit rng = if pull > 0 { @rising } else { @falling }
  if rng.below(full * 100 * shortest_wait) >= stir * @percent { return }

  // The last, rare bubbles are softer than the first, but can still be heard over the chord.
  size = wave.between(full / 3, full, stir, full)
  loudest = wave.between(size / 2, size, @percent, 100)
  @bubble = Bubble {
    phase_step: note_step * rng.between(130, 280) / 100,
    gain: rng.between(loudest / 2, loudest),
    frames: rng.between(shortest_frames, longest_frames),
  }
}

// Their sound at one frame of this tick.
pub fn Bubbles.level(self, frame: Frame) -> Level {
  if @bubble is some(bubble) { bubble.level(frame) } else { 0 }
}
