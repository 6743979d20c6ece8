// The canvas, its camera, and the GPU that draws on it.
import browser
import gpu
import graphics
import vectors { vec2 }
import extra/gestures { Motion }
import ../picture/bounds { Bounds }
import ../picture/camera { Camera, View, usual_span }
import ../picture/picture
import ../picture/scene { Scene, TileSprite }
import ../picture/tiles { Looks }
import ../rules/assemblies { Assembly }
import ../rules/design { Design }
import ../rules/point { Vec }

var canvas: HTMLCanvasElement? = none
pub var has_gpu: Bool? = none
pub var lens = Camera(0.0)
var shown_tiles = List<TileSprite>()
var shown_design: Design? = none

pub fn attach(element: HTMLCanvasElement) { @canvas = element }

pub fn look_at_new_dish(radius: F64) { @lens = Camera(radius) }
pub fn glide(seconds: F64) { @lens.glide(seconds) }
pub fn zoom(scale: F64) { @lens.zoom(scale) }
pub fn follow(motion: Motion, size: Vec) { @lens.follow(motion, size) }

// In open water, a tile that's close by will do.
pub fn tile_at(point: Vec) -> Size? {
  if tiles.tile_at(point.to_f32(), @shown_tiles, try @shown_design) is some(tile) { return tile }
  nearest = try @shown_tiles.find_min_by(tile => (tile.at.to_f64() - point).length())
  if (place_of(nearest) - point).length() < 1.2 { nearest } else { none }
}

// Glides to whichever of these assemblies is nearest.
pub fn look_at(assemblies: [Assembly]) {
  if @shown_tiles.is_empty() { return }
  here = @lens.view.center
  nearest = assemblies.min_by(assembly => (place_of(assembly[0]) - here).length()) else return
  box = Bounds.of(nearest.map(tile => place_of(tile)))
  @lens.aim(View { center: box.center(), span: max(box.size().length() * 1.2, usual_span) })
}

fn place_of(tile: Size) -> Vec { @shown_tiles[tile].at.to_f64() }

// A browser may take its GPU away, as after a long sleep, and then have none for a while.
task find_gpu {
  loop {
    @has_gpu = await gpu.start()
    if @has_gpu == true {
      await gpu.lost()
      @has_gpu = none
    }

    await sleep(2s)
  }
}

// Nothing stays on the GPU between frames, so losing it loses nothing.
pub fn draw(take scene: Scene, design: Design) {
  if @has_gpu == true and @canvas is some(canvas) {
    graphics.resize_to_display(canvas)
    frame = @lens.frame(vec2(F64(canvas.width), F64(canvas.height)))
    picture.draw(canvas, frame, scene, Looks(design))
  }

  @shown_tiles = take scene.tiles
  @shown_design = design
}
