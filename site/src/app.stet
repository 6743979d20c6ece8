// The page: it steps the bath 60 times a second, and draws it on each frame.
import browser
import gpu
import graphics
import shading { Camera2d, vec2 }
import site
import ./lab
import ./picture/picture
import ./picture/tiles { Looks }
import ./picture/water { Water }
import ./rules/puzzles { Puzzle }

const config = site.Config { wasm: ["site/src/lab"] }

var screen: HTMLCanvasElement? = none
var has_gpu: Bool? = none

// A browser may take its GPU away, as after a long sleep, and then have none for a while.
task find_gpu {
  loop {
    @has_gpu = await gpu.start()
    if @has_gpu == true {
      await gpu.lost()
      @has_gpu = none
    }

    await sleep(2s)
  }
}

task play {
  run while @has_gpu == true and @screen is some(canvas)

  design = Puzzle.ring.first_try()
  var poured = lab.pour(design, 2400, 1)
  loop {
    now = await Window.next_frame()
    poured.advance(1, 45.0)
    graphics.resize_to_display(canvas)
    size = vec2(F32(canvas.width) / F32(max(canvas.height, 1)), 1) * 36
    scene = poured.scene()
    water = Water { radius: scene.dish_radius, celsius: 45, ripple: F32(now / 1000.0) }
    picture.draw(canvas, Camera2d { top_left: size * -0.5, size }, water, scene, Looks(design))
  }
}

view Page() {
  <main>
    <canvas role="img" aria-label="A bath of tiles" on.mount={@screen = element}></canvas>
    if @has_gpu == false { <p>"This page needs WebGPU."</p> }
  </main>
}
