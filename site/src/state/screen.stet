// The canvas, its camera, and the GPU that draws on it.
import browser
import gpu
import graphics
import vectors { vec2 }
import extra/gestures { Motion }
import ../picture/camera { Camera }
import ../picture/picture
import ../picture/scene { Scene }
import ../picture/tiles { Looks }
import ../rules/design { Design }
import ../rules/point { Vec }

var canvas: HTMLCanvasElement? = none
pub var has_gpu: Bool? = none
pub var lens = Camera(0.0)

pub fn attach(element: HTMLCanvasElement) { @canvas = element }

pub fn look_at_new_dish(radius: F64) { @lens = Camera(radius) }
pub fn glide(seconds: F64) { @lens.glide(seconds) }
pub fn zoom(scale: F64) { @lens.zoom(scale) }
pub fn follow(motion: Motion, size: Vec) { @lens.follow(motion, size) }

// A browser may take its GPU away, as after a long sleep, and then have none for a while.
task find_gpu {
  loop {
    @has_gpu = await gpu.start()
    if @has_gpu == true {
      await gpu.lost()
      @has_gpu = none
    }

    await sleep(2s)
  }
}

// Nothing stays on the GPU between frames, so losing it loses nothing.
pub fn draw(scene: Scene, design: Design) {
  if @has_gpu == true and @canvas is some(canvas) {
    graphics.resize_to_display(canvas)
    frame = @lens.frame(vec2(F64(canvas.width), F64(canvas.height)))
    picture.draw(canvas, frame, scene, Looks(design))
  }
}
