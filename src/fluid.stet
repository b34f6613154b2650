// The fluid in one loop of one ear. It's all in whole numbers, and every division rounds toward
// zero, so that opposite turns give exactly opposite motion, and the fluid comes to an exact rest.

pub const ticks_per_second = 200

// A speed of one full turn a second.
pub const turn_per_second = 100_000_000

// Turning any faster could bend a note by more than half its pitch.
pub const max_speed = 4 * turn_per_second
pub type Speed = Int where -max_speed <= it <= max_speed

// The fluid catches up with the head with a time constant of four seconds, about as a real ear
// does.
pub const lag_ticks = 4 * ticks_per_second

// Drag alone would never quite finish the job. A little dry friction does, too gently to be heard.
const lag_friction = 1250
const slosh_friction = 3000

// Each tick turns the slosh's two parts by this cosine and sine. That makes it rock three times a
// second, and die away with a time constant of half a second.
const slosh_cosine = 9856
const slosh_sine = 932
const slosh_scale = 10_000

// With this divisor, a jolt's slosh bends a note about half as far as its lag does.
const slosh_divisor = 150

pub data Loop {
  head: Speed = 0,   // How fast the loop's wall turns.
  swirl: Speed = 0,  // How fast the fluid goes around, apart from its slosh.
  jolt: Int = 0,     // The part of the slosh that a change in the head's speed kicks.
  slosh: Int = 0,    // The part that's heard, a quarter of a cycle behind.
}

// How fast the fluid moves.
pub fn Loop.flow(self) -> Int { @swirl + @slosh / slosh_divisor }

// Whether the fluid moves as one with the head, which may be spinning.
pub fn Loop.is_settled(self) -> Bool { @swirl == @head and @jolt == 0 and @slosh == 0 }

fn toward_zero(value: Int, amount: Size) -> Int {
  if value > amount { value - amount } else if value < -amount { value + amount } else { 0 }
}

// Returns the loop one tick later, when the head turns at this speed.
pub fn Loop.after(self, head: Speed) -> Loop {
  lag = toward_zero((head - @swirl) * (lag_ticks - 1) / lag_ticks, lag_friction)
  jolt = @jolt + head - @head
  Loop {
    head,
    swirl: head - lag,
    jolt: toward_zero((slosh_cosine * jolt - slosh_sine * @slosh) / slosh_scale, slosh_friction),
    slosh: toward_zero((slosh_sine * jolt + slosh_cosine * @slosh) / slosh_scale, slosh_friction),
  }
}

// Returns the fluid's flow at each tick, as the head turns at these speeds and then keeps still.
// The list starts at rest, and goes on until the fluid is at rest for good.
pub fn follow(speeds: [Speed]) -> List<Int> {
  var fluid = Loop {}, flows: List<Int> = [0]
  for speed in speeds {
    fluid = fluid.after(speed)
    flows.push(fluid.flow())
  }

  while fluid != Loop {} {
    fluid = fluid.after(0)
    flows.push(fluid.flow())
  }

  // A loop that was never disturbed, or not lately, has been at rest for some time already.
  while flows.size > 1 and flows[flows.size - 2] == 0 { _ = flows.pop() }

  flows
}
