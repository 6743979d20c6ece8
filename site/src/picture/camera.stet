// Which part of the dish is on the canvas. A canvas's `size` and its pixels are in CSS pixels.
import shading { Camera2d }
import vectors { vec2 }
import extra/gestures { Motion }
import ../rules/point { Vec }

const closest_span = 8.0
pub const usual_span = 48.0

// `span` is the number of edges across the canvas's shorter side.
pub data View { center: Vec = Vec.zero(), span: F64 }

// The camera waits for `delay` seconds, and then glides to its goal.
pub type Camera { pub readonly view: View, goal: View, delay: F64, dish_radius: F64 }

// It shows the whole dish while the tiles are poured, and then moves in.
pub fn Camera.new(dish_radius: F64) -> Camera {
  Camera {
    view: View { span: widest_span(dish_radius) },
    goal: View { span: usual_span },
    delay: 1.8,
    dish_radius,
  }
}

fn widest_span(dish_radius: F64) -> F64 { max(dish_radius * 2.15, usual_span) }

pub fn Camera.can_zoom_in(self) -> Bool { @goal.span > closest_span }
pub fn Camera.can_zoom_out(self) -> Bool { @goal.span < widest_span(@dish_radius) }

pub fn Camera.glide(edit self, seconds: F64) {
  @delay = max(@delay - seconds, 0.0)
  if @delay > 0.0 { return }
  share = 1.0 - (-2.8 * seconds).exp()
  @view = View {
    center: @view.center.mix(@goal.center, share),
    span: @view.span * (@goal.span / @view.span).pow(share),
  }
}

pub fn Camera.aim(edit self, goal: View) { (@goal, @delay) = (@within_dish(goal), 0.0) }

// A scale of 0 goes all the way out.
pub fn Camera.zoom(edit self, scale: F64) {
  @aim(View { ..@goal, span: @goal.span / max(scale, 0.001) })
}

// Keeps what's under a drag, a pinch or the wheel under it.
pub fn Camera.follow(edit self, motion: Motion, size: Vec) {
  held = @point_under(vec2(motion.x - motion.dx, motion.y - motion.dy), size)
  @view.span = @within_dish(View { span: @view.span / motion.scale }).span
  @aim(View { ..@view, center: @view.center + held - @point_under(vec2(motion.x, motion.y), size) })
  @view = @goal
}

// The wider the view, the nearer it stays to the middle, so the dish can't be lost.
fn Camera.within_dish(self, wanted: View) -> View {
  widest = widest_span(@dish_radius)
  span = wanted.span.clamp(closest_span, widest)
  leeway = @dish_radius * min(2.0 * (1.0 - span / widest), 1.0)
  View { center: wanted.center.normalize_or_zero() * min(wanted.center.length(), leeway), span }
}

fn Camera.edges_per_pixel(self, size: Vec) -> F64 { @view.span / max(min(size.x, size.y), 1.0) }

pub fn Camera.point_under(self, pixel: Vec, size: Vec) -> Vec {
  @view.center + (pixel - size / 2.0) * @edges_per_pixel(size)
}

pub fn Camera.frame(self, size: Vec) -> Camera2d {
  Camera2d {
    top_left: @point_under(Vec.zero(), size).to_f32(),
    size: (size * @edges_per_pixel(size)).to_f32(),
  }
}
