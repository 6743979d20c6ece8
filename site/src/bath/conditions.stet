// What the player does to the water: its heat, and the tool that she holds in it.
import ../rules/point { Vec }

// A tool adds `warmth` degrees at its center.
pub table Tool | warmth: F64 {
  spoon        | 0.0
  flame        | 75.0
  ice          | -70.0
}

pub data Hand { tool: Tool, at: Vec, radius: F64, velocity: Vec = Vec.zero() }

// This fades from 1 at the hand to 0 at its radius.
fn Hand.grip(self, at: Vec) -> F64 {
  max(1.0 - (at - @at).length_squared() / (@radius * @radius), 0.0)
}

pub data Conditions { celsius: F64, hand: Hand? = none }

pub fn Conditions.celsius_at(self, at: Vec) -> F64 {
  hand = @hand else return @celsius
  max(@celsius + hand.tool.warmth * hand.grip(at), 0.0)
}

// Any faster, and tiles would be swept through each other.
const fastest_sweep = 25.0

// A spoon sweeps things along with it, and whirls them around it.
pub fn Conditions.stirred(self, at: Vec, velocity: Vec) -> Vec {
  hand = @hand else return velocity
  if hand.tool != :spoon { return velocity }
  sweep = hand.velocity.normalize_or_zero() * min(hand.velocity.length(), fastest_sweep)
  whirl = (at - hand.at).perpendicular() * (22.0 / hand.radius)
  velocity.mix(sweep + whirl, 0.1 * hand.grip(at))
}
