const size = vec2(800.0, 480.0)

fn settled() -> Camera {
  var camera = Camera(60.0)
  for _ in 0..30 { camera.glide(1.0) }
  camera
}

test "the camera starts on the whole dish, and moves in" {
  expect Camera(60.0).point_under(vec2(400.0, 0.0), size).y < -60.0
  expect (settled().point_under(vec2(500.0, 0.0), size) - vec2(10.0, -24.0)).length() < 1e-6
}

test "what's under a pinch stays under it" {
  var camera = settled()
  before = camera.point_under(vec2(570.0, 120.0), size)
  camera.follow(Motion { x: 600.0, y: 100.0, dx: 30.0, dy: -20.0, scale: 1.5 }, size)
  expect (camera.point_under(vec2(600.0, 100.0), size) - before).length() < 1e-6
  expect (camera.view.span - 32.0).abs() < 1e-6
}

test "the dish can't be dragged away, and zooming out centers it" {
  var camera = settled()
  camera.follow(Motion { x: 0.0, y: 0.0, dx: 1e6 }, size)
  expect camera.view.center.length() <= 60.0
  camera.zoom(0.0)
  expect camera.goal.center.length() == 0.0 and not camera.can_zoom_out()
}
