// Draws a frame, from the bottom of the dish upward.
import browser
import gpu
import graphics
import shading { Camera2d, Quad, Rgba, Vec2, black, smoothstep, white }
import ./scene { Scene, SparkSprite }
import ./tiles { Looks }

pub fn draw(canvas: HTMLCanvasElement, camera: Camera2d, scene: Scene, looks: Looks) {
  frame = graphics.Frame.new(canvas)
  blur = camera.size.y / F32(frame.height)
  water = scene.water
  sprites = gpu.Buffer.of(scene.tiles)
  frame.render_to_screen(black, (edit pass) => {
    pass.camera = camera
    pass.fill(pixel => water.color_at(pixel.position_2d(), blur))
    pass.draw_quads(
      sprites,
      :alpha,
      tile => looks.shadow_quad(tile),
      (pixel, tile) => tiles.shadow_at(tile, pixel.uv),
    )
    pass.draw_quads(sprites, :add, tiles.glow_quad, (pixel, tile) => tiles.glow_at(tile, pixel.uv))
    pass.draw_quads(
      sprites,
      :alpha,
      tile => looks.quad(tile),
      (pixel, tile) => looks.color_at(tile, pixel.uv, blur),
    )
    pass.draw_quads(
      gpu.Buffer.of(scene.sparks),
      :add,
      spark => Quad.square(spark.at, 1.4),
      (pixel, spark) => spark_color(spark, pixel.uv * 2 - 1),
    )
  })
}

// A snap flashes and sends out a ring. A break throws off a few specks.
fn spark_color(spark: SparkSprite, at: Vec2) -> Rgba {
  left = 1 - spark.age
  ring = smoothstep(0.13, 0, (at.length() - (1 - left * left) * 0.87).abs()) * left * left
  if spark.is_break {
    return spark.color.with_alpha(
      ring * smoothstep(0.5, 1, (at.y.atan2(at.x) * 7 + spark.at.x * 9).cos())
    )
  }

  flash = smoothstep(0.5, 0, at.length()).powi(2) * left.powi(4)
  spark.color.mix(white, flash).with_alpha(ring + flash)
}
