// The dish and its water, whose color shows how warm it is.
import shading { Rgb, Vec2, black, direction, exp, noise, rgb, smoothstep, vec2 }
import ../bath/conditions { Conditions, Tool }

const bench = rgb(0.003, 0.005, 0.009)
const icy = rgb(0.008, 0.035, 0.11)
const mild = rgb(0.003, 0.028, 0.048)
const warm = rgb(0.016, 0.01, 0.075)
const boiling = rgb(0.12, 0.008, 0.012)

// `ripple` is a clock that runs faster in warmer water.
pub data Water { radius: F32, celsius: F32, ripple: F32, touch: Touch }

// How a tool shows: it lights the water around it, and may twist it.
pub data Touch { at: Vec2 = Vec2.zero(), radius: F32 = 1, light: Rgb = black, twist: F32 = 0 }

table light_of(tool: Tool) -> Rgb {
  :spoon => rgb(0.02, 0.09, 0.12)
  :flame => rgb(0.9, 0.14, 0.01)
  :ice   => rgb(0.1, 0.25, 0.6)
}

pub fn Water.new(radius: F64, conditions: Conditions, ripple: F64) -> Water {
  touch = conditions.hand.map(hand => Touch {
    at: hand.at.to_f32(),
    radius: F32(hand.radius),
    light: light_of(hand.tool),
    twist: if hand.tool == :spoon { 5 } else { 0 },
  })

  Water {
    radius: F32(radius),
    celsius: F32(conditions.celsius),
    ripple: F32(ripple),
    touch: touch else Touch {},
  }
}

pub fn Water.color_at(self, at: Vec2, blur: F32) -> Rgb {
  nearness = smoothstep(1.3, 0, (at - @touch.at).length() / @touch.radius).powi(2)
  twisted = @touch.at + (at - @touch.at).rotate(direction(nearness * @touch.twist))
  shimmer = caustics(twisted * 0.16, @ripple)

  past_rim = at.length() - @radius
  tint = tint_at(@celsius)
  depth = 0.5 + 0.4 * smoothstep(0, -0.6 * @radius, past_rim)
  inside = (tint + @touch.light * nearness) * (depth + shimmer * 0.9)
  outside = bench + tint * (exp(-max(past_rim, 0) * 0.12) * 0.4)
  inside.mix(outside, smoothstep(-blur, blur, past_rim)) + glass_rim(at, past_rim, blur)
}

fn tint_at(celsius: F32) -> Rgb {
  icy
    .mix(mild, smoothstep(5, 40, celsius))
    .mix(warm, smoothstep(42, 70, celsius))
    .mix(boiling, smoothstep(65, 105, celsius))
}

// The net of light that ripples throw on the bottom. It's brightest where two drifting layers of
// noise are level with each other.
fn caustics(at: Vec2, time: F32) -> F32 {
  bent = at + vec2((at.y * 1.7 + time * 0.7).sin(), (at.x * 1.9 - time * 0.6).sin()) * 0.25
  one = noise(bent + vec2(time * 0.11, 0))
  other = noise(bent.rotate(vec2(1.1, 0.8)) - vec2(7, time * 0.13))
  gap = 1 - (one - other).abs()
  gap.powi(24) * 0.5 + gap.powi(4) * 0.5
}

fn glass_rim(at: Vec2, past_rim: F32, blur: F32) -> Rgb {
  from_middle = (past_rim - 0.8).abs()
  wall = smoothstep(blur, -blur, from_middle - 0.8)
  glint = at.normalize_or_zero().dot(vec2(-0.6, -0.8)).powi(8)
  rgb(0.3, 0.48, 0.6) * (wall * (0.1 + glint * 0.6) * (0.35 + from_middle.powi(4) * 3))
}
