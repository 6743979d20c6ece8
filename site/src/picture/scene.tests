import ../rules/puzzles { Puzzle }

test "each sprite catches up with its tile's place and turn" {
  water = Conditions { celsius: 45.0 }
  var bath = Bath(Puzzle.ring.first_try(), 30, 1)
  var stage = Stage(bath)
  for _ in 0..400 { bath.step(water) }
  for _ in 0..30 { stage.follow(bath, water) }
  for tile, sprite in stage.scene(bath, water).tiles {
    pose = bath.bodies.poses[tile]
    expect (sprite.at.to_f64() - pose.at).length() < 0.01
    expect (sprite.facing.to_f64() - pose.facing).length() < 0.01
    expect bath.design.kinds[sprite.kind].form == pose.form and sprite.height == 0
  }
}
