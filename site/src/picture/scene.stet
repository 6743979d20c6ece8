// Turns the bath into sprites for the GPU.
import shading { Rgb, Vec2, mix, saturate }
import ../bath/bath { Bath, pour_ticks, spark_ticks }
import ../bath/conditions { Conditions }
import ../bath/motion { step_seconds }
import ../rules/assemblies { Assembly }
import ../rules/layout { Layout }
import ../rules/report { Card }
import ./colors
import ./water { Water }

// `height` falls from 1 to 0 as the tile is poured in. `gold` rises to 1 while it's part of a
// finished target, and `dim` while some other shape is picked out.
pub data TileSprite {
  at: Vec2,
  facing: Vec2,
  kind: u32,
  height: F32 = 1,
  gold: F32 = 0,
  dim: F32 = 0,
}

// `age` goes from 0 to 1.
pub data SparkSprite { at: Vec2, color: Rgb, age: F32, is_break: Bool }

pub data Scene { water: Water, tiles: List<TileSprite>, sparks: List<SparkSprite> }

// The sprites trail a few steps behind their tiles, which turns the jump of a snap into a glide.
pub type Stage {
  tiles: List<TileSprite>,
  is_finished: List<Bool>,
  is_lit: List<Bool>,
  ripple: F64 = 0.0,
}

const fall_ticks = 20

pub fn Stage.new(bath: Bath) -> Stage {
  Stage {
    is_finished: List.filled(bath.kinds.size, false),
    is_lit: List.filled(bath.kinds.size, true),
    tiles: List.filled_by(bath.kinds.size, tile => {
      pose = bath.bodies.poses[tile]
      TileSprite { at: pose.at.to_f32(), facing: pose.facing.to_f32(), kind: u32(bath.kinds[tile]) }
    }),
  }
}

pub fn Stage.follow(edit self, bath: Bath, conditions: Conditions) {
  @ripple += step_seconds * (0.4 + conditions.celsius / 40.0)
  for tile, edit sprite in @tiles {
    pose = bath.bodies.poses[tile]
    sprite.at = sprite.at.mix(pose.at.to_f32(), 0.25)
    sprite.facing = sprite.facing.mix(pose.facing.to_f32(), 0.25)

    // The tiles are numbered from the middle of the dish outward, and land in that order.
    lands_at = fall_ticks + tile * (pour_ticks - fall_ticks) / bath.kinds.size
    sprite.height = saturate(F32(lands_at - bath.tick) / F32(fall_ticks))
  }
}

pub fn Stage.mark(edit self, finished: Card?, picked: Card?, chosen: Layout?) {
  @is_finished = @tiles_in(finished?.copies else [])
  @is_lit = @tiles_in(picked?.copies_to_light(chosen) else [])
  if picked is none { @is_lit.fill(true) }
}

fn Stage.tiles_in(self, assemblies: [Assembly]) -> List<Bool> {
  var is_on = List.filled(@tiles.size, false)
  for assembly in assemblies {
    for tile in assembly { is_on[tile] = true }
  }

  is_on
}

// The lights go by real time, so that they still change while the bath is paused.
pub fn Stage.fade_lights(edit self, seconds: F64) {
  share = saturate(F32(seconds) * 5)
  for tile, edit sprite in @tiles {
    sprite.gold = mix(sprite.gold, if @is_finished[tile] { 1 } else { 0 }, share)
    sprite.dim = mix(sprite.dim, if @is_lit[tile] { 0 } else { 1 }, share)
  }
}

pub fn Stage.scene(self, bath: Bath, conditions: Conditions) -> Scene {
  sparks = bath.sparks.map(spark => SparkSprite {
    at: spark.at.to_f32(),
    color: colors.of_glue(spark.glue),
    age: F32(bath.tick - spark.tick) / F32(spark_ticks),
    is_break: spark.is_break,
  })

  Scene { water: Water(bath.radius, conditions, @ripple), tiles: @tiles, sparks }
}
