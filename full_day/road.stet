// The simulated road that README.md's figures come from.
import random

// A bump comes every ten seconds or so, and dies away over about `ring_seconds`, under the road's
// noise. `rate` is the readings a second.
pub data Road {
  rate: Int,
  ring_seconds: Int = 1,
  rng: random.Rng = random.new(7),
  // What's left of the bumps so far, before any noise is added.
  level: Int = 0,
}

pub fn Road.next_value(edit self) -> i32 {
  fade = @ring_seconds * @rate / 5
  bump = if @rng.chance(0.1 / F64(@rate)) { @rng.below(8000) } else { 0 }
  @level = @level * (fade - 1) / fade + bump
  i32(@level + @rng.below(300))
}
