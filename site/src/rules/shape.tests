// A row of tiles. Each step names the new tile's form, and an edge of the tile before it.
fn chain(first: Form, steps: [(Form, u8)]) -> List<Piece> {
  var last = Piece { form: first }
  var pieces: List<Piece> = [last]
  for (form, edge) in steps {
    last = last.neighbor(Int(edge) % last.form.sides, form)
    pieces.push(last)
  }

  pieces
}

fn squares(edges: [u8]) -> Shape {
  Shape.of(chain(:square, edges.map(edge => (Form.square, edge))))
}

test "an assembly keeps its shape when it's turned, shifted and listed backward" (
  first: Form,
  steps: List<(Form, u8)>,
  turn: Turn,
  across: i16,
  down: i16,
) {
  pieces = chain(first, steps)
  move = Move { turn, shift: Point { a: across, d: down } }
  expect Shape.of(pieces.map(piece => piece.moved(move)).reversed()) == Shape.of(pieces)
  expect Shape.of(Shape.of(pieces).pieces()) == Shape.of(pieces)
}

test "paths of four squares make six shapes, since mirror images differ" {
  var shapes = Set<Shape>()
  for second in u8(1)..=3 {
    for third in u8(1)..=3 { shapes.add(squares([0, second, third])) }
  }

  // They're the I, O, L, J, S and Z of Tetris.
  expect shapes.size == 6
}

test "a diamond that leans left on a square isn't one that leans right" {
  (square, diamond) = (Piece { form: :square }, Piece { form: :diamond })
  leaning =
    List.filled_by(3, edge => Shape.of([square, diamond.moved(diamond.docking(edge, square, 0))]))
  expect leaning[0] != leaning[1] and leaning[0] == leaning[2]
}

test "an L has a bend and a bar in it, but no block and no J" {
  ell = squares([0, 2, 1])
  expect squares(each([0, 1], [0, 2])).is_part_of(ell) and ell.is_part_of(ell)
  expect not squares(each([0, 1, 1], [0, 2, 3])).is_part_of(ell)
  expect not Shape.of([Piece { form: :triangle }]).is_part_of(ell)
}

test "the corners that the proofs go by are the ones that are drawn" (form: Form) {
  expect drawn_corners[Int(form)] == List.filled_by(form.sides, edge => form.corner(edge))
}
