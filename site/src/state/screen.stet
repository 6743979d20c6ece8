// The canvas, its camera, and the GPU that draws on it.
import browser
import gpu
import graphics
import vectors { vec2 }
import extra/gestures { Motion }
import ../picture/bounds { Bounds }
import ../picture/camera { Camera, View, usual_span }
import ../picture/picture
import ../picture/scene { Scene, TileSprite }
import ../picture/tiles { Looks }
import ../rules/assemblies { Assembly }
import ../rules/design { Design }
import ../rules/point { Vec }

// A tap in open water goes to the nearest tile, if its center is within this many edges.
const tap_reach = 1.2

// A view that's aimed at an assembly is this many times as wide as it.
const room_around = 1.2

var canvas: HTMLCanvasElement? = none
pub var has_gpu: Bool? = none
pub var lens = Camera(0.0)

// The last frame's tiles, and the design that they were drawn by.
data Shown { tiles: List<TileSprite>, design: Design }

var shown: Shown? = none

pub fn attach(element: HTMLCanvasElement) { @canvas = element }

pub fn look_at_new_dish(radius: F64) { @lens = Camera(radius) }
pub fn glide(seconds: F64) { @lens.glide(seconds) }
pub fn zoom(scale: F64) { @lens.zoom(scale) }
pub fn follow(motion: Motion, size: Vec) { @lens.follow(motion, size) }

// The tile that's drawn at this point, or failing that, one that's close by.
pub fn tile_at_or_near(point: Vec) -> Size? {
  last = try @shown
  if tiles.tile_drawn_at(point.to_f32(), last.tiles, last.design) is some(tile) { return tile }
  nearest = try last.tiles.find_min_by(tile => (tile.at.to_f64() - point).length())
  if (last.place_of(nearest) - point).length() < tap_reach { nearest } else { none }
}

// Glides to whichever of these assemblies is nearest.
pub fn look_at(assemblies: [Assembly]) {
  last = @shown else return
  here = @lens.view.center
  nearest = assemblies.min_by(assembly => (last.place_of(assembly[0]) - here).length()) else return
  box = Bounds.of(nearest.map(tile => last.place_of(tile)))
  @lens.aim(View { center: box.center(), span: max(box.size().length() * room_around, usual_span) })
}

fn Shown.place_of(self, tile: Size) -> Vec { @tiles[tile].at.to_f64() }

// A browser may take its GPU away, as after a long sleep, and then have none for a while.
task find_gpu {
  loop {
    @has_gpu = await gpu.start()
    if @has_gpu == true {
      await gpu.lost()
      @has_gpu = none
    }

    await sleep(2s)
  }
}

// Nothing stays on the GPU between frames, so losing it loses nothing.
pub fn draw(take scene: Scene, design: Design) {
  if @has_gpu == true and @canvas is some(canvas) {
    graphics.resize_to_display(canvas)
    frame = @lens.frame(vec2(F64(canvas.width), F64(canvas.height)))
    picture.draw(canvas, frame, scene, Looks(design))
  }

  @shown = Shown { tiles: take scene.tiles, design }
}
