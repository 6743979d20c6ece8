// The canvas, and the GPU that draws on it.
import browser
import gpu
import graphics
import shading { Camera2d, vec2 }
import ../picture/picture
import ../picture/scene { Scene }
import ../picture/tiles { Looks }
import ../picture/water { Water }
import ../rules/design { Design }

var canvas: HTMLCanvasElement? = none
pub var has_gpu: Bool? = none

pub fn attach(element: HTMLCanvasElement) { @canvas = element }

// A browser may take its GPU away, as after a long sleep, and then have none for a while.
task find_gpu {
  loop {
    @has_gpu = await gpu.start()
    if @has_gpu == true {
      await gpu.lost()
      @has_gpu = none
    }

    await sleep(2s)
  }
}

// Nothing stays on the GPU between frames, so losing it loses nothing.
pub fn draw(scene: Scene, water: Water, design: Design) {
  if @has_gpu == true and @canvas is some(canvas) {
    graphics.resize_to_display(canvas)
    size = vec2(F32(canvas.width) / F32(max(canvas.height, 1)), 1) * 36
    picture.draw(canvas, Camera2d { top_left: size * -0.5, size }, water, scene, Looks(design))
  }
}
