// Turns the bath into sprites for the GPU.
import shading { Rgb, Vec2, saturate }
import ../bath/bath { Bath, pour_ticks, spark_ticks }
import ../bath/conditions { Conditions }
import ../bath/motion { step_seconds }
import ./colors
import ./water { Water }

// `height` falls from 1 to 0 as the tile is poured in.
pub data TileSprite { at: Vec2, facing: Vec2, kind: u32, height: F32 = 1 }

// `age` goes from 0 to 1.
pub data SparkSprite { at: Vec2, color: Rgb, age: F32, is_break: Bool }

pub data Scene { water: Water, tiles: List<TileSprite>, sparks: List<SparkSprite> }

// The sprites trail a few steps behind their tiles, which turns the jump of a snap into a glide.
pub type Stage { tiles: List<TileSprite>, ripple: F64 = 0.0 }

const fall_ticks = 20

pub fn Stage.new(bath: Bath) -> Stage {
  Stage {
    tiles: List.filled_by(bath.kinds.size, tile => {
      pose = bath.bodies.poses[tile]
      TileSprite { at: pose.at.to_f32(), facing: pose.facing.to_f32(), kind: u32(bath.kinds[tile]) }
    }),
  }
}

pub fn Stage.follow(edit self, bath: Bath, conditions: Conditions) {
  @ripple += step_seconds * (0.4 + conditions.celsius / 40.0)
  for tile, edit sprite in @tiles {
    pose = bath.bodies.poses[tile]
    sprite.at = sprite.at.mix(pose.at.to_f32(), 0.25)
    sprite.facing = sprite.facing.mix(pose.facing.to_f32(), 0.25)

    // The tiles are numbered from the middle of the dish outward, and land in that order.
    lands_at = fall_ticks + tile * (pour_ticks - fall_ticks) / bath.kinds.size
    sprite.height = saturate(F32(lands_at - bath.tick) / F32(fall_ticks))
  }
}

pub fn Stage.scene(self, bath: Bath, conditions: Conditions) -> Scene {
  sparks = bath.sparks.map(spark => SparkSprite {
    at: spark.at.to_f32(),
    color: colors.of_glue(spark.glue),
    age: F32(bath.tick - spark.tick) / F32(spark_ticks),
    is_break: spark.is_break,
  })

  Scene { water: Water(bath.radius, conditions, @ripple), tiles: @tiles, sparks }
}
