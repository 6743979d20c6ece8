import vectors { vec2 }

test "everything within reach is visited once, even off the grid" (spots: List<(i8, i8)>) {
  places = spots.map(((x, y)) => vec2(F64(x), F64(y)) / 10.0)
  var grid = Grid(8.0, 3.0, places.size)
  for item, at in places { grid.add(item, at) }
  for at in places {
    var visits = List.filled(places.size, 0)
    grid.each_near(at, item => visits[item] += 1)
    for item, other in places {
      if (other - at).length() < 3.0 { expect visits[item] == 1 }
    }
  }
}
