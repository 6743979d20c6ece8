// Tiles, drawn as beveled glass. A key is a knob on an edge, and a lock is the notch that it fills.
import gpu
import shading { Quad, Rgb, Rgba, Vec2, black, rgb, smoothstep, transparent, vec2, white }
import ../rules/design { Design, Kind }
import ../rules/form { Edge, most_sides }
import ../rules/point { direction }
import ./colors
import ./scene { TileSprite }

// A knob's center is this far outside its edge, and a notch's is as far inside.
pub const knob_offset = 0.07
pub const knob_radius = 0.14

const gold = rgb(1.7, 0.95, 0.17)
const toward_light = vec2(-0.6, -0.8)

data EdgeLook { middle: Vec2, normal: Vec2, color: Rgb, is_key: Bool, is_lock: Bool }
data KindLook { color: Rgb, radius: F32, edges: [EdgeLook; most_sides] }

// How each kind of tile in a design looks.
pub type Looks { kinds: gpu.Buffer<KindLook> }

pub fn Looks.new(design: Design) -> Looks {
  Looks { kinds: gpu.Buffer.of(design.kinds.map(kind_look)) }
}

fn kind_look(kind: Kind) -> KindLook {
  // A tile with fewer than six edges repeats its first, which changes nothing in the picture.
  var edges = [edge_look(kind, 0); most_sides]
  for edge in 1..kind.form.sides { edges[edge] = edge_look(kind, edge) }
  KindLook { color: colors.of_form(kind.form), radius: F32(kind.form.radius), edges }
}

fn edge_look(kind: Kind, edge: Edge) -> EdgeLook {
  patch = kind.patches[edge]
  EdgeLook {
    middle: kind.form.middle(edge).to_vec().to_f32(),
    normal: direction(kind.form.facing(edge)).to_f32(),
    color: patch.map(found => colors.of_glue(found.glue)) else black,
    is_key: patch?.role == :key,
    is_lock: patch?.role == :lock,
  }
}

// The quad reaches past the corners, to leave room for keys and for a smooth edge.
fn KindLook.reach(self) -> F32 { @radius + 0.2 }

fn KindLook.quad(self, tile: TileSprite) -> Quad {
  across = tile.facing * (@reach() * (1 + tile.height * tile.height * 2.5))
  Quad {
    center: tile.at * (1 - tile.height * tile.height * 0.3),
    across,
    down: across.perpendicular(),
  }
}

pub fn Looks.quad(self, tile: TileSprite) -> Quad { @kinds.items()[tile.kind].quad(tile) }

// What's at one point of a tile. `outline` and `polygon` are signed distances, which are negative
// inside, and only the first follows the keys and locks.
data Surface { outline: F32, polygon: F32, nearest_normal: Vec2, paint: Rgba }

fn KindLook.surface_at(self, at: Vec2, blur: F32) -> Surface {
  var polygon: F32 = -9, knobs: F32 = 9, notches: F32 = 9
  var nearest_normal = Vec2.zero(), paint = transparent
  for edge in @edges {
    (out, along) = ((at - edge.middle).dot(edge.normal), (at - edge.middle).cross(edge.normal))
    if out > polygon { (polygon, nearest_normal) = (out, edge.normal) }
    if edge.is_key or edge.is_lock {
      offset: F32 = if edge.is_key { knob_offset } else { -knob_offset }
      circle = vec2(out - offset, along).length() - knob_radius
      if edge.is_key { knobs = min(knobs, circle) } else { notches = min(notches, circle) }
      strip = max(-out - 0.08, along.abs() - 0.25)
      cover = smoothstep(blur, -blur, min(circle - 0.055, strip) * 2)
      if cover > paint.a { paint = edge.color.with_alpha(cover) }
    }
  }

  Surface { outline: max(min(polygon + 0.015, knobs), -notches), polygon, nearest_normal, paint }
}

// `blur` is the size of a pixel, in edges.
pub fn Looks.color_at(self, tile: TileSprite, uv: Vec2, blur: F32) -> Rgba {
  look = @kinds.items()[tile.kind]
  at = (uv * 2 - 1) * look.reach()
  Surface { outline, polygon, nearest_normal, paint } = look.surface_at(at, blur)
  tint = look.color.mix(gold, tile.gold * 0.92) + white * flash(tile)
  color = glass(tint, tile, at, -polygon, nearest_normal, blur).mix(paint.rgb(), paint.a)
  color.with_alpha(smoothstep(blur, -blur, outline * 1.5) * opacity(tile))
}

// The tile that's drawn at this point. Later ones are drawn on top.
pub fn tile_drawn_at(point: Vec2, sprites: [TileSprite], design: Design) -> Size? {
  looks = design.kinds.map(kind_look)
  sprites.find_last_where(tile => opacity(tile) > 0 and looks[tile.kind].covers(tile, point))
}

// Blur only softens a surface's paint, so its outline is the same with any.
const any_blur: F32 = 1

fn KindLook.covers(self, tile: TileSprite, point: Vec2) -> Bool {
  Quad { center, across, down } = @quad(tile)
  offset = point - center
  at = vec2(offset.dot(across), offset.dot(down)) * (@reach() / across.length_squared())
  @surface_at(at, any_blur).outline <= 0
}

fn opacity(tile: TileSprite) -> F32 { (1 - tile.height) * (1 - tile.dim * 0.9) }

// This peaks while a tile is turning to gold, or back.
fn flash(tile: TileSprite) -> F32 { tile.gold * (1 - tile.gold) * 4 }

// The rim catches the light on the side that faces it, so a tile glints as it turns.
fn glass(tint: Rgb, tile: TileSprite, at: Vec2, inset: F32, normal: Vec2, blur: F32) -> Rgb {
  lit = normal.rotate(tile.facing).dot(toward_light)
  face = tint * (0.46 + at.rotate(tile.facing).dot(toward_light) * 0.16 + lit * 0.05)
  rim = tint * (0.72 + lit * 0.3) + white * (max(lit, 0).powi(8) * 0.25)
  rim.mix(face, smoothstep(-blur, blur, (inset - 0.11) * 2))
}

pub fn Looks.shadow_quad(self, tile: TileSprite) -> Quad {
  Quad.square(tile.at - toward_light * 0.35, @kinds.items()[tile.kind].radius * 1.5)
}

pub fn shadow_at(tile: TileSprite, uv: Vec2) -> Rgba {
  black.with_alpha(smoothstep(1, 0.3, (uv * 2 - 1).length()) * 0.5 * opacity(tile))
}

pub fn glow_quad(tile: TileSprite) -> Quad { Quad.square(tile.at, tile.gold * 3 + flash(tile) * 3) }

pub fn glow_at(tile: TileSprite, uv: Vec2) -> Rgba {
  rgb(1, 0.55, 0.06)
    .with_alpha(smoothstep(1, 0, (uv * 2 - 1).length()).powi(2) * 0.05 * opacity(tile))
}
