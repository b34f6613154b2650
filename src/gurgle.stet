// The bubbles that stirred fluid lets go. The seed chooses them, but only the fluid sets them off.
import random { Rng }
import ./tuning { Axis }
import ./wav
import ./wave { Gain, Level, full }

pub type Percent = Int where 0 <= it <= 100, "must be from 0 to 100"

pub data Gurgle { percent: Percent = 50, seed: Int = 1 }

const shortest_frames = wav.sample_rate * 40 / 1000
const longest_frames = wav.sample_rate * 110 / 1000
const attack_frames = wav.sample_rate * 6 / 1000

// At its most, the gurgle waits this many ticks on average between one bubble and the next.
const shortest_wait = 6

// A short "bloop", whose pitch rises by half as it dies away.
type Bubble { phase_step: Int, gain: Gain, frames: Size, age: Size = 0 }

fn Bubble.level(self) -> Level {
  phase = @phase_step * @age + @phase_step * @age * @age / (4 * @frames)
  envelope = wave.rise(@age, attack_frames) * (full - wave.rise(@age, @frames)) / full
  wave.scale(wave.scale(wave.sine(phase), envelope), @gain)
}

// The bubbles of one loop, which has one at a time. They're drawn by which way the fluid is pulled,
// and not by which ear it's in. So the ears gurgle differently, and yet a mirror swaps them
// exactly.
pub type Bubbles { percent: Percent, rising: Rng, falling: Rng, bubble: Bubble? = none }

pub fn Bubbles.new(gurgle: Gurgle, axis: Axis) -> Bubbles {
  Bubbles {
    percent: gurgle.percent,
    rising: random.stream(gurgle.seed, 2 * Int(axis)),
    falling: random.stream(gurgle.seed, 2 * Int(axis) + 1),
  }
}

// Gives a new bubble its chance, once a tick. `note_step` is the note's phase for each frame.
pub fn Bubbles.stir(edit self, pull: Int, stir: Gain, note_step: Int) {
  claim if pull == 0 or @percent == 0 { @bubble == old @bubble }

  if pull == 0 or @bubble is not none { return }

  edit rng = if pull > 0 { @rising } else { @falling }
  if rng.below(full * 100 * shortest_wait) >= stir * @percent { return }

  // The last, rare bubbles are softer than the first, but can still be heard over the chord.
  size = wave.between(full / 3, full, stir, full)
  loudest = wave.between(size / 2, size, @percent, 100)
  @bubble = Bubble {
    phase_step: note_step * rng.between(130, 280) / 100,
    gain: rng.between(loudest / 2, loudest),
    frames: rng.between(shortest_frames, longest_frames),
  }
}

// Returns the next frame of their sound.
pub fn Bubbles.next_level(edit self) -> Level {
  edit bubble = @bubble else return 0
  level = bubble.level()
  bubble.age += 1
  if bubble.age >= bubble.frames { @bubble = none }
  level
}
