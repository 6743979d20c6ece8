import random
import vectors
import ../bath/pose { Pose }
import ../rules/form { Form }
import ../rules/patch { key, lock }
import ../rules/point { Vec, heading }

// How far the point is inside the nearest edge, going by the tile's corners.
fn depth_in(pose: Pose, point: Vec) -> F64 {
  corners = pose.corners()
  depths = List.filled_by(corners.size, at => {
    (corners[(at + 1) % corners.size] - corners[at]).cross(point - corners[at])
  })

  depths.min_by(depth => depth) else panic("a tile has edges")
}

test "the tile at a point is the last of those that have it inside them" (seed: Int) {
  var rng = random.new(seed)
  design = Design { kinds: Form.all.map(form => Kind(form)) }
  poses = List.filled_by(6, _ => Pose {
    form: Form.all[rng.below(4)],
    at: vectors.vec2(rng.float(), rng.float()) * 3.0,
    facing: heading(rng.float() * 7.0),
  })

  sprites = poses.map(pose => TileSprite {
    at: pose.at.to_f32(),
    facing: pose.facing.to_f32(),
    kind: u32(Int(pose.form)),
    height: 0,
  })

  for _ in 0..100 {
    point = vectors.vec2(rng.float(), rng.float()) * 3.0

    // A tile is drawn a hair smaller than it is.
    if poses.any(pose => 0.0 < depth_in(pose, point) < 0.02) { continue }
    expect tile_drawn_at(point.to_f32(), sprites, design)
      == poses.find_last_where(pose => depth_in(pose, point) > 0.0)
  }
}

const key_and_lock = Design { kinds: [Kind(:square, [key(:red), none, lock(:red)])] }
const upright = TileSprite { at: vec2(0, 0), facing: vec2(1, 0), kind: 0, height: 0 }

test "a key's knob is part of its tile, and a lock's notch shows the tile below" {
  sprites: List<TileSprite> = [TileSprite { ..upright, at: vec2(0, 0.6) }, upright]
  expect tile_drawn_at(vec2(0, -0.65), sprites, key_and_lock) == 1
  expect tile_drawn_at(vec2(0.3, -0.65), sprites, key_and_lock) is none
  expect tile_drawn_at(vec2(0, 0.4), sprites, key_and_lock) == 0
  expect tile_drawn_at(vec2(0.3, 0.4), sprites, key_and_lock) == 1
}

test "a falling tile is as large as it's drawn, and isn't there until it shows" {
  (height, point, found) = each((0.0, 0.7, none), (0.5, 0.7, some(0)), (1.0, 0.0, none))
  sprite = TileSprite { ..upright, height: F32(height) }
  expect tile_drawn_at(vec2(F32(point), 0), [sprite], key_and_lock) == found
}
