test "docked edges lie corner to corner" (
  form: Form,
  turn: Turn,
  host_form: Form,
  host_turn: Turn,
) {
  guest = Piece { form, center: Point { a: 7, d: -20 }, turn }
  host = Piece { form: host_form, center: Point { b: 3, c: 11 }, turn: host_turn }
  for edge in 0..form.sides {
    for host_edge in 0..host_form.sides {
      docked = guest.moved(guest.docking(edge, host, host_edge))
      expect docked.meets(edge, host, host_edge) and not guest.meets(edge, host, host_edge)
      expect docked.corner(edge) == host.corner((host_edge + 1) % host_form.sides)
      expect docked.corner((edge + 1) % form.sides) == host.corner(host_edge)
    }
  }
}

test "six hexagons that each bend the same way come back exactly to the first" {
  first = Piece { form: :hexagon }
  var last = first
  for _ in 0..6 { last = last.neighbor(2, :hexagon) }
  expect last == first
}
