// The note that one loop sings.
import ./ears { Pull, Track }
import ./fluid { Flow, lag_ticks, ticks_per_second, turn_per_second }
import ./gurgle { Bubbles, Gurgle }
import ./timing { Frame, Tick, last_tick, margin_ticks, tick_frames }
import ./tuning {
  Axis, Nanoseconds, Phase, Tuning, a_period_is_whole_cycles, nanoseconds_per_second,
  period_seconds,
}
import ./wave { Gain, Level, SoftLevel, full }

const tick_nanoseconds = nanoseconds_per_second / ticks_per_second

// A head that's one turn a second ahead of its fluid bends the note by this much.
const bend_percent = 4

// Fluid that's pulled this hard in a tick, a third of a turn a second behind, is half stirred.
const half_stirred_pull = turn_per_second / 3 / lag_ticks

// A note takes at least a tenth of a second to swell, so that the hardest jolt doesn't thump.
const max_stir_step = full / (ticks_per_second / 10)

// Each note keeps its own time, which runs ahead of the clock in proportion to the fluid's flow. So
// the note bends just while the fluid is being pulled along, and when the fluid is back at rest,
// the note is back in step with the other ear's, and not only back in tune.
fn own_time(tick: Int, flow: Flow) -> Nanoseconds {
  require -margin_ticks <= tick <= last_tick + 1

  lead = flow * (bend_percent * lag_ticks * tick_nanoseconds / 100) / turn_per_second
  tick * tick_nanoseconds + lead
}

// How stirred a note is after one more tick, in which its fluid is pulled this hard.
fn next_stir(stir: Gain, pull: Pull) -> Gain {
  claim never panics

  stirring = full * pull.abs() / (pull.abs() + half_stirred_pull)
  stirring.clamp(stir - max_stir_step, stir + max_stir_step)
}

// A calm note is almost pure, like a rubbed glass. A stirred one is louder, and rings with
// overtones.
fn glass(phase: Int, stir: Gain) -> Level {
  claim never panics

  angle = phase.floor_mod(wave.cycle)
  first = wave.sine(angle)
  second = wave.sine(2 * angle)
  third = wave.sine(3 * angle)
  calm = (36 * first + 4 * second + third) / 64
  stirred = (52 * first + 8 * second + 4 * third) / 64
  wave.between(calm, stirred, stir, full)
}

fn with_bubbles(note: Level, bubbles: Level) -> Level {
  claim never panics

  (3 * note + bubbles) / 4
}

pub proof fn a_bubble_flattens_nothing(note: SoftLevel, bubbles: SoftLevel) {
  claim (with_bubbles(2 * note, 2 * bubbles) - 2 * with_bubbles(note, bubbles)).abs() <= 1
}

// How far a note's wave may go in a tick.
type Advance = Int where -(1 << 46) <= it <= 1 << 46

// A note, as it is during one tick.
pub type Voice {
  axis: Axis,
  tuning: Tuning,
  bubbles: Bubbles,
  phase: Phase = 0,  // Where its wave is as the tick begins.
  advance: Advance = 0,
  last_stir: Gain = 0,  // How stirred it is as the tick begins,
  stir: Gain = 0,       // and as it ends.
}

pub fn Voice.new(axis: Axis, tuning: Tuning, gurgle: Gurgle) -> Voice {
  Voice { axis, tuning, bubbles: Bubbles(gurgle, axis) }
}

// Returns the voice during `tick`, which has to be the one after its own.
pub fn Voice.after(self, track: Track, tick: Tick) -> Voice {
  claim never panics
  claim terminates
  claim result.axis == @axis and result.tuning == @tuning

  phase = @tuning.phase(@axis, own_time(tick, track.flow(tick)))
  advance = @tuning.phase(@axis, own_time(tick + 1, track.flow(tick + 1))) - phase
  pull = track.pull(tick)
  stir = next_stir(@stir, pull)
  var bubbles = @bubbles
  bubbles.stir(pull, stir, advance / tick_frames)
  Voice { ..self, bubbles, phase, advance, last_stir: @stir, stir }
}

pub fn Voice.level(self, frame: Frame) -> Level {
  claim never panics

  stir = wave.between(@last_stir, @stir, frame, tick_frames)
  note = glass(@phase + @advance * frame / tick_frames, stir)
  with_bubbles(note, @bubbles.level(frame))
}

pub fn Voice.levels(self) -> [Level; tick_frames] {
  claim every frame, level in result { level == @level(frame) }

  var levels: [Level; tick_frames] = [0; tick_frames]
  for frame, edit level in levels { level = @level(frame) }
  levels
}

// A calm note: at its resting pitch, unstirred, and with no bubble. A flow only shifts it in time.
pub spec fn calm_level(tuning: Tuning, axis: Axis, flow: Flow, tick: Tick, frame: Frame) -> Level {
  from = tuning.phase(axis, own_time(tick, flow))
  to = tuning.phase(axis, own_time(tick + 1, flow))
  with_bubbles(glass(from + (to - from) * frame / tick_frames, 0), 0)
}

// The voice during any tick of the file.
pub spec fn voice_at(
  axis: Axis,
  tuning: Tuning,
  gurgle: Gurgle,
  track: Track,
  tick: Tick,
) -> Voice {
  decreases tick + margin_ticks
  claim result.axis == axis and result.tuning == tuning

  if tick == -margin_ticks { return Voice(axis, tuning, gurgle).after(track, tick) }
  voice_at(axis, tuning, gurgle, track, tick - 1).after(track, tick)
}

// A note is calm again once its fluid hasn't been pulled for an eighth of a second.
pub const calming_ticks = ticks_per_second / 8

proof fn calms_down(
  axis: Axis,
  tuning: Tuning,
  gurgle: Gurgle,
  track: Track,
  tick: Tick,
  ticks: Size,
) {
  require every past in tick + 1 - ticks..=tick { track.pull(past) == 0 }
  decreases ticks

  spec voice = voice_at(axis, tuning, gurgle, track, tick)
  claim voice.stir <= max(full - ticks * max_stir_step, 0)
  claim voice.last_stir <= max(full - (ticks - 1) * max_stir_step, 0)
  claim voice.bubbles.none_started_in(ticks)

  if ticks > 0 and tick > -margin_ticks {
    calms_down(axis, tuning, gurgle, track, tick - 1, ticks - 1)
  }
}

// This holds whether the fluid is at rest or has caught up with a steady spin, whatever the gurgle.
pub proof fn unpulled_fluid_sings_a_calm_note(
  axis: Axis,
  tuning: Tuning,
  gurgle: Gurgle,
  track: Track,
  tick: Tick,
  frame: Frame,
) {
  require every past in tick + 1 - calming_ticks..=tick { track.pull(past) == 0 }

  claim voice_at(axis, tuning, gurgle, track, tick).level(frame)
    == calm_level(tuning, axis, track.flow(tick), tick, frame)

  calms_down(axis, tuning, gurgle, track, tick, calming_ticks)
}

pub proof fn a_calm_note_repeats(
  tuning: Tuning,
  axis: Axis,
  tick: Tick,
  later: Tick,
  frame: Frame,
) {
  require later == tick + period_seconds * ticks_per_second

  claim calm_level(tuning, axis, 0, later, frame) == calm_level(tuning, axis, 0, tick, frame)

  a_period_is_whole_cycles(tuning, axis, own_time(tick, 0), own_time(later, 0))
  a_period_is_whole_cycles(tuning, axis, own_time(tick + 1, 0), own_time(later + 1, 0))
}

const period_ticks = period_seconds * ticks_per_second

// How far a note's wave goes in a period, at its resting pitch.
spec fn resting_pitch(tuning: Tuning, axis: Axis) -> Int { tuning.cycles(axis) * wave.cycle }

// How much further than that it would go, at the pitch of this tick.
spec fn Voice.sharpness(self) -> Int { @advance * period_ticks - resting_pitch(@tuning, @axis) }

// 1 if it's sharp, -1 if it's flat, and 0 if it's as near to its resting pitch as rounding allows.
pub spec fn Voice.bend(self) -> Int {
  if @sharpness().abs() < period_ticks { 0 } else { @sharpness().sign() }
}

// All the wobble comes from the fluid. A note is sharp just while its fluid is pulled one way, flat
// just while it's pulled the other, and otherwise in tune.
pub proof fn only_the_pull_bends_a_note(
  axis: Axis,
  tuning: Tuning,
  gurgle: Gurgle,
  track: Track,
  tick: Tick,
) {
  spec voice = voice_at(axis, tuning, gurgle, track, tick)
  claim voice.bend() == track.pull(tick).sign()

  // Fluid that lags by a turn a second is pulled by 125,000 a tick, which bends its note by 4%.
  // That's right to a part in a million.
  claim (25 * 125_000 * voice.sharpness() - track.pull(tick) * resting_pitch(tuning, axis)).abs()
    <= 3 * resting_pitch(tuning, axis)

  spec from = own_time(tick, track.flow(tick))
  spec to = own_time(tick + 1, track.flow(tick + 1))
  prove voice.advance == tuning.phase(axis, to) - tuning.phase(axis, from)
  pitch_follows_time(tuning, axis, from, to, track.pull(tick))
}

proof fn pitch_follows_time(
  tuning: Tuning,
  axis: Axis,
  from: Nanoseconds,
  to: Nanoseconds,
  pull: Int,
) {
  spec gained = to - from - tick_nanoseconds

  require gained.sign() == pull.sign() and (5 * gained - 8 * pull).abs() <= 10

  spec resting = resting_pitch(tuning, axis)
  spec sharpness = (tuning.phase(axis, to) - tuning.phase(axis, from)) * period_ticks - resting
  claim if pull == 0 {
    sharpness.abs() < period_ticks
  } else {
    sharpness * pull.sign() >= period_ticks
  }

  claim (25 * 125_000 * sharpness - pull * resting).abs() <= 3 * resting

  // Even one nanosecond gained or lost bends the note by more than rounding could.
  prove if gained >= 1 { gained * resting >= resting }
  prove if gained <= -1 { gained * resting <= -resting }  // Time lost, so the note is flat.
  prove ((5 * gained - 8 * pull) * resting).abs() <= 10 * resting
}

// A click would be likeliest where two ticks meet. But each takes up the wave, the loudness and any
// bubble just where the last one left them.
pub proof fn ticks_join_up(
  axis: Axis,
  tuning: Tuning,
  gurgle: Gurgle,
  track: Track,
  tick: Tick,
  next: Tick,
) {
  require next == tick + 1

  spec first = voice_at(axis, tuning, gurgle, track, tick)
  spec second = voice_at(axis, tuning, gurgle, track, next)
  claim second.phase == first.phase + first.advance
  claim second.last_stir == first.stir and 20 * (second.stir - first.stir).abs() <= full
  claim second.bubbles.carry_on_from(first.bubbles)
}
