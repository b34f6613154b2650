// The fluid in one loop of one ear. It's all in whole numbers, and every division rounds toward
// zero, so that opposite turns give exactly opposite motion, and the fluid comes to an exact rest.

pub const ticks_per_second = 200

// A speed of one full turn a second.
pub const turn_per_second = 100_000_000

// There has to be a limit, since much faster turns would bend a note down past zero hertz.
pub const max_speed = 4 * turn_per_second
pub type Speed = Int where -max_speed <= it <= max_speed

// The fluid catches up with the head with a time constant of four seconds, about as a real ear
// does.
pub const lag_ticks = 4 * ticks_per_second

// Drag alone would never quite finish the job. A little dry friction does, too gently to be heard.
const lag_friction = 1250
const slosh_friction = 3000

// Each tick turns the slosh's two parts by this cosine and sine. That makes it rock three times a
// second, and die away with a time constant of half a second.
const slosh_cosine = 9856
const slosh_sine = 932
const slosh_scale = 10_000

// With this divisor, a jolt's slosh bends a note about half as far as its lag does.
const slosh_divisor = 150

// The slosh's two parts stay within this of zero, however hard the head is shaken.
const max_slosh = 1000 * turn_per_second
type Swing = Int where -2 * max_slosh <= it <= 2 * max_slosh

spec fn energy(jolt: Int, slosh: Int) -> Int { jolt * jolt + slosh * slosh }

pub type Loop {
  pub readonly head: Speed = 0,  // How fast the loop's wall turns.
  swirl: Speed = 0,              // How fast the fluid goes around, apart from its slosh.
  jolt: Int = 0,                 // The part of the slosh that a change in the head's speed kicks.
  slosh: Int = 0,                // The part that's heard, a quarter of a cycle behind.
}
  claim energy(@jolt, @slosh) <= energy(max_slosh, 0)

pub const at_rest = Loop {}

pub const max_flow = max_speed + max_slosh / slosh_divisor
pub type Flow = Int where -max_flow <= it <= max_flow

// How fast the fluid moves.
pub fn Loop.flow(self) -> Flow { @swirl + @slosh / slosh_divisor }

// This is zero just when the fluid moves as one with the head, which may be spinning.
spec fn Loop.unrest(self) -> Int { (@head - @swirl).abs() + energy(@jolt, @slosh) }

fn toward_zero(value: Int, amount: Size) -> Int {
  if value > amount { value - amount } else if value < -amount { value + amount } else { 0 }
}

proof fn smaller_square(small: Int, large: Int) {
  require small.abs() <= large.abs()

  claim small * small <= large * large
}

// Returns the slosh's two parts one tick later.
fn rock(jolt: Swing, slosh: Swing) -> (Int, Int) {
  claim 1000 * energy(result.0, result.1) <= 981 * energy(jolt, slosh)

  turned = (slosh_cosine * jolt - slosh_sine * slosh, slosh_sine * jolt + slosh_cosine * slosh)
  next_jolt = toward_zero(turned.0 / slosh_scale, slosh_friction)
  next_slosh = toward_zero(turned.1 / slosh_scale, slosh_friction)

  // Rounding and friction can only take energy away.
  proof smaller_square(next_jolt * slosh_scale, turned.0)
  proof smaller_square(next_slosh * slosh_scale, turned.1)
  (next_jolt, next_slosh)
}

// Returns the loop one tick later, when the head turns at this speed.
pub fn Loop.after(self, head: Speed) -> Loop {
  claim never panics
  claim result.head == head

  // The swirl follows the head, and never overtakes it.
  claim min(@swirl, head) <= result.swirl <= max(@swirl, head)
  claim if @swirl != head { result.swirl != @swirl }

  // At any steady speed, the fluid gets calmer with every tick until it has caught up, and stays
  // so.
  claim if head == @head {
    if @unrest() > 0 { result.unrest() < @unrest() } else { result == self }
  }

  // Fluid that had caught up is pulled the way that the head's speed changes, be that a start or a
  // stop. Unless the change is tiny, its slosh pulls about half as hard again as its lag does.
  spec change = head - @head
  claim if @unrest() == 0 { (result.flow() - @flow()).sign() == change.sign() }
  claim if @unrest() == 0 and change.abs() >= turn_per_second / 100 {
    spec slosh_pull = (result.flow() - result.swirl) * change.sign()
    45 * change.abs() <= 100 * lag_ticks * slosh_pull <= 55 * change.abs()
  }

  lag = toward_zero((head - @swirl) * (lag_ticks - 1) / lag_ticks, lag_friction)
  (jolt, slosh) = rock(@jolt + head - @head, @slosh)
  Loop { head, swirl: head - lag, jolt, slosh }
}

// A quick test that saves following the fluid. It's false if there's far too much swirl to be gone
// in `ticks`, as the head slows to a halt over `stop_ticks`.
pub fn Loop.may_settle_in(self, ticks: Int, stop_ticks: Size) -> Bool {
  // The slosh can hide the last of the swirl for a moment, but not for half of its cycle.
  allowed = F64(max(ticks, 0) + ticks_per_second / 6)
  drained = F64((lag_friction + 1) * lag_ticks) * ((allowed / F64(lag_ticks - 1)).exp() - 1.0)
  F64(@swirl.abs() - @head.abs() * stop_ticks / lag_ticks) <= drained
}

// The fluid at any tick, as the head turns at these speeds and then keeps still forever.
pub spec fn fluid_at(speeds: [Speed], tick: Int) -> Loop {
  // This is spelled out, so that the claims check `at_rest` too.
  if tick <= 0 { return Loop { head: 0, swirl: 0, jolt: 0, slosh: 0 } }
  fluid_at(speeds, tick - 1).after(if tick <= speeds.size { speeds[tick - 1] } else { 0 })
}

pub spec fn flow_at(speeds: [Speed], tick: Int) -> Int { fluid_at(speeds, tick).flow() }

pub proof fn stays_at_rest(speeds: [Speed], from: Int, tick: Int) {
  require speeds.size <= from <= tick, fluid_at(speeds, from) == at_rest

  claim fluid_at(speeds, tick) == at_rest

  if tick > from { stays_at_rest(speeds, from, tick - 1) }
}

proof fn never_stirs(speeds: [Speed], tick: Int) {
  require every speed in speeds { speed == 0 }

  claim fluid_at(speeds, tick) == at_rest

  if tick > 0 { never_stirs(speeds, tick - 1) }
}

pub proof fn keeping_still_longer_changes_nothing(speeds: [Speed], longer: [Speed], tick: Int) {
  require longer.size >= speeds.size
  require every i in 0..longer.size {
    longer[i] == if i < speeds.size { speeds[i] } else { 0 }
  }

  claim fluid_at(longer, tick) == fluid_at(speeds, tick)

  if tick > 0 {
    keeping_still_longer_changes_nothing(speeds, longer, tick - 1)
  }
}

spec fn are_opposite(a: Loop, b: Loop) -> Bool {
  a.head == -b.head and a.swirl == -b.swirl and a.jolt == -b.jolt and a.slosh == -b.slosh
}

proof fn opposite_fluids(a: [Speed], b: [Speed], tick: Int) {
  require a.size == b.size, every i in 0..a.size { a[i] == -b[i] }

  claim are_opposite(fluid_at(a, tick), fluid_at(b, tick))

  if tick > 0 { opposite_fluids(a, b, tick - 1) }
}

pub proof fn opposite_turns_give_opposite_flows(a: [Speed], b: [Speed], tick: Int) {
  require a.size == b.size, every i in 0..a.size { a[i] == -b[i] }

  claim flow_at(a, tick) == -flow_at(b, tick)

  opposite_fluids(a, b, tick)
}

// Returns the fluid's flow at each tick, as the head turns at these speeds and then keeps still.
// The list starts at rest, and goes on until the fluid is at rest for good.
pub fn follow(speeds: [Speed]) -> List<Flow> {
  claim terminates
  claim result.size >= 1 and result[0] == 0
  claim if result.size > 1 { result[result.size - 2] != 0 }
  claim every tick, flow in result { flow == flow_at(speeds, tick) }
  claim every tick: Size {
    if tick >= result.size - 1 { flow_at(speeds, tick) == 0 }
  }

  claim if every speed in speeds { speed == 0 } { result == [0] }

  var fluid = at_rest, flows: List<Flow> = [0]
  for done, speed in speeds {
    invariant flows.size == done + 1 and fluid == fluid_at(speeds, done)

    fluid = fluid.after(speed)
    flows.push(fluid.flow())
  }

  while fluid != at_rest {
    invariant flows.size > speeds.size and fluid == fluid_at(speeds, flows.size - 1)
    invariant every tick, flow in flows { flow == flow_at(speeds, tick) }
    decreases (fluid.head.abs(), fluid.unrest())

    fluid = fluid.after(0)
    flows.push(fluid.flow())
  }

  prove every tick: Size {
    if tick >= flows.size - 1 { flow_at(speeds, tick) == 0 }
  } by {
    if tick >= flows.size - 1 { stays_at_rest(speeds, flows.size - 1, tick) }
  }

  // A loop that was never disturbed, or not lately, has been at rest for some time already.
  while flows.size > 1 and flows[flows.size - 2] == 0 { _ = flows.pop() }

  prove if every speed in speeds { speed == 0 } { flows.size == 1 } by {
    never_stirs(speeds, flows.size - 2)
  }

  flows
}
