import vectors { vec2 }
import ../rules/design { Kind }
import ../rules/patch { key, lock }
import ../rules/assemblies
import ../rules/joins { site_at }
import ../rules/point { direction }
import ../rules/recipes { Recipe }
import ../rules/samples { EditPicks, KindPicks, design_from, edited, mostly_sticky }
import ../rules/shelf { Shelf }
import ./conditions { Hand, Tool }

fn Bath.run(edit self, seconds: Int, celsius: F64, hand: Hand? = none) {
  for _ in 0..seconds * 60 { @step(Conditions { celsius, hand }) }
}

fn Bath.shelf(self) -> Shelf { shelf.sort(@joins, @bodies.pieces) }

fn Bath.join_count(self, glue: Glue) -> Int {
  @joins.partners.count(partner => partner is some(site) and @joins.patches[site] == key(glue))
}

// What moves as one is what the joins hold together, joined edges meet, no two tiles of an
// assembly overlap, and nothing has left the dish.
fn Bath.check(self) {
  for assembly in assemblies.find(@joins) {
    expect @bodies.of(assembly[0]).tiles.sorted() == assembly.sorted()
    for tile in assembly {
      expect @bodies.owners[tile] == @bodies.owners[assembly[0]]
      pose = @bodies.poses[tile]
      expect pose.at.length() < @radius + 1.0
      for other in assembly {
        expect other == tile or pose.contact(@bodies.poses[other], -1e-5) is none
      }
    }
  }

  for site, partner in @joins.partners {
    if partner is some(other) { expect (@place_of(site) - @place_of(other)).length() < 1e-6 }
  }

  // Each tile has the form and the patches of the kind that it's drawn as.
  for tile, index in @kinds {
    kind = @design.kinds[index]
    expect @bodies.pieces[tile].form == kind.form
    expect @joins.patches[tile * 6..tile * 6 + kind.form.sides] == kind.patches
    expect @joins.patches[tile * 6 + kind.form.sides..tile * 6 + 6].all(patch => patch is none)
  }
}

const corners = Design { kinds: [Kind(:square, [key(:red), lock(:red)])] }

test "squares that join at a corner close into blocks of four, which boiling takes apart" {
  var bath = Bath(corners, 80, 1)

  // In a cooler bath, the loose tiles run out while most blocks still lack one.
  bath.run(25, 55.0)
  blocks = assemblies.find(bath.joins).filter(assembly => assembly.size == 4)
  expect blocks.size >= 10 and bath.shelf().keys().map(shape => shape.size()).max() == 4
  expect blocks.any(block => block.all(tile => bath.joins.neighbor(tile, 0) is not none))

  bath.run(2, 100.0)
  expect bath.join_count(:red) < 5
}

test "heat pulls a weak glue apart, and leaves a strong one" {
  design = Design {
    kinds: [
      Kind(:square, [key(:red)]),
      Kind(:square, [lock(:red)]),
      Kind(:square, [key(:yellow)]),
      Kind(:square, [lock(:yellow)]),
    ],
    strengths: [:weak, :strong, :firm, :firm, :firm],
  }

  var bath = Bath(design, 80, 1)
  bath.run(20, 15.0)
  expect bath.join_count(:red) >= 12 and bath.join_count(:yellow) >= 12
  bath.run(3, 70.0)
  expect bath.join_count(:red) <= 3 and bath.join_count(:yellow) >= 12
}

test "tiles whose colors don't match never join" {
  var bath = Bath(Design { kinds: [Kind(:triangle, [key(:red), lock(:blue), key(:red)])] }, 60, 1)
  bath.run(10, 30.0)
  expect bath.shelf().values().map(copies => copies.size) == [60]
}

fn tangle() -> Design {
  (k, l) = (key(:red), lock(:red))
  Design {
    kinds: [
      Kind(:triangle, [k, l, l]),
      Kind(:square, [k, k, l, l]),
      Kind(:diamond, [k, l, k, k]),
      Kind(:hexagon, [k, l, k, l, l, l]),
    ],
  }
}

test "a tangle of every form stays sound as it grows and melts" {
  var bath = Bath(tangle(), 60, each(1, 2, 3))
  bath.run(4, 20.0)
  for celsius in [20.0, 20.0, 20.0, 55.0, 60.0, 65.0, 80.0, 50.0] {
    bath.run(1, celsius)
    bath.check()
  }

  expect bath.join_count(:red) > 10
}

test "a full pour stays sound as it grows large, is stirred, burned and chilled, and boils away" {
  set_time_limit(300s)

  // Vines cap their own tips, so they stay smaller than a crystal.
  (design, celsius, large) = each(
    (tangle(), 60.0, 60),
    (Recipe.mosaic.design(), 70.0, 60),
    (Recipe.vines.design(), 45.0, 20),
  )
  var bath = Bath(design, 2400, 1)
  for _ in 0..6 {
    bath.run(2, celsius)
    bath.check()
  }

  expect bath.bodies.all.any(body => body.tiles.size > large)
  for tool in Tool.all {
    bath.run(1, celsius, Hand { tool, at: left, radius: 30.0, velocity: vec2(-900.0, 0.0) })
    bath.check()
  }

  for _ in 0..3 {
    bath.run(1, 100.0)
    bath.check()
  }

  expect bath.bodies.all.all(body => body.tiles.size < large / 2)
}

test "of two tiles that reach one gap in the same step, only the first snaps in" {
  kind = Kind(:hexagon, [key(:red), lock(:red), lock(:red), none, none, lock(:red)])
  first = Piece { form: :hexagon }
  second = first.neighbor(1, :hexagon)
  pieces = [first, second, first.neighbor(2, :hexagon), second.neighbor(5, :hexagon)]
  var bath = Bath(Design { kinds: [kind] }, 4, 1)
  bath.bodies = Bodies(pieces[..].map(piece => Pose {
    form: :hexagon,
    at: piece.center.to_vec(),
    facing: direction(piece.turn),
  }))

  // A step's grid is made before its snaps, so it can miss a tile that has jumped from another
  // cell.
  var grid = Grid(bath.radius, 2.0, 4)
  for tile in 0..2 { grid.add(tile, bath.bodies.poses[tile].at) }
  bath.tick = 1
  bath.snap(site_at(1, 0), site_at(0, 1), grid)
  bath.tick = 2
  bath.snap(site_at(2, 0), site_at(0, 2), grid)
  bath.snap(site_at(3, 0), site_at(1, 5), grid)
  expect assemblies.find(bath.joins) == [[0, 1, 2], [3]]
  bath.check()
}

// The percentage of the tiles near a point that are joined to others.
fn Bath.percent_joined(self, near: Vec) -> Int {
  nearby = @bodies.all.filter(body => (body.at - near).length() < 7.0).map(body => body.tiles.size)
  nearby.filter(size => size > 1).sum() * 100 / nearby.sum()
}

const left = vec2(-12.0, 0.0)

test "a flame melts only what's near it" {
  var bath = Bath(corners, 400, 1)
  bath.run(12, 30.0)
  bath.run(1, 30.0, Hand { tool: :flame, at: left, radius: 14.0 })
  expect bath.percent_joined(left) < 30 and bath.percent_joined(-left) > 90
}

test "ice lets tiles join in a boiling bath" {
  var bath = Bath(corners, 400, 1)
  bath.run(8, 100.0, Hand { tool: :ice, at: left, radius: 14.0 })
  expect bath.percent_joined(left) > 70 and bath.percent_joined(-left) < 20
}

test "a spoon sweeps tiles its way, and the wildest stirring keeps them in the dish" {
  var bath = Bath(corners, 200, 1)
  bath.run(6, 30.0, Hand { tool: :spoon, at: left, radius: 30.0, velocity: vec2(-900.0, 0.0) })
  expect bath.bodies.poses.count(pose => pose.at.x < 0.0) > 150
  bath.check()
}

test "any design stays sound at any heat" (kinds: [KindPicks; 3], seed: Int, heat: u8) {
  set_time_limit(120s)
  var bath = Bath(design_from(kinds, mostly_sticky), 24, seed)
  bath.run(7, F64(heat % 101))
  bath.check()
}

// ## A new design for the same tiles

// Checks that no tile moves, and that just the joins that still match are left.
fn Bath.redesign_and_check(edit self, design: Design) {
  before = copy self
  @redesign(design)
  @check()
  expect @design == design and @kinds == before.kinds and @sparks == before.sparks
  for tile, pose in @bodies.poses {
    was = before.bodies.poses[tile]
    expect pose.form == was.form and (pose.at - was.at).length() < 1e-9
    expect (pose.facing - was.facing).length() < 1e-9
  }

  for site, partner in before.joins.partners {
    ends = [site, partner else site].map(
      end => design.kinds[@kinds[end / 6]].patches.get(end % 6) else none
    )
    is_match = Glue.all.any(glue => ends.has(key(glue)) and ends.has(lock(glue)))
    expect @joins.partners[site] == if is_match { partner } else { none }
  }
}

test "a join outlasts a new design just if its edges still have a key and a lock of one color" {
  var bath = Bath(corners, 80, 1)
  bath.run(10, 30.0)
  joins = bath.join_count(:red)
  expect joins > 40
  bath.redesign_and_check(Design { kinds: [Kind(:square, [lock(:blue), key(:blue)])] })
  expect bath.join_count(:blue) == joins

  second = each(none, some(lock(:blue)), some(key(:red)))
  bath.redesign_and_check(Design { kinds: [Kind(:square, [lock(:blue), second])] })
  bath.run(2, 30.0)
  expect assemblies.find(bath.joins).size == 80
}

test "new patches that lie against each other join once the bath moves on" {
  open = Kind(:square, [key(:red), lock(:yellow)])
  kinds: List<Kind> = [
    Kind(:square, [none, lock(:red)]),
    open,
    Kind(:square, [key(:yellow), lock(:green)]),
    Kind(:square, [key(:green)]),
  ]

  var bath = Bath(Design { kinds }, 80, 1)
  bath.run(30, 20.0)
  blocks = assemblies.find(bath.joins).count(assembly => assembly.size == 4)
  expect blocks >= 5

  var closed = copy bath.design
  closed.kinds[0].patches[0] = key(:blue)
  closed.kinds[3].patches[1] = lock(:blue)
  bath.redesign_and_check(closed)
  expect bath.join_count(:blue) == 0
  bath.step(Conditions { celsius: 20.0 })
  expect bath.join_count(:blue) >= blocks
  bath.check()
}

test "a tangle stays sound through any changes of its patches" (
  changes: [[EditPicks; 4]; 3],
  seed: Int,
) {
  set_time_limit(120s)
  var bath = Bath(tangle(), 24, seed)
  bath.run(5, 30.0)
  for edits in changes {
    bath.redesign_and_check(edited(bath.design, edits, mostly_sticky))
    bath.run(1, 60.0)
    bath.check()
  }
}

test "a full pour of crystals stays sound as it loses its patches, a kind at a time" {
  set_time_limit(300s)
  var bath = Bath(Recipe.mosaic.design(), 2400, 1)
  bath.run(12, 70.0)
  expect bath.bodies.all.any(body => body.tiles.size > 60)
  for index in 0..bath.design.kinds.size {
    var design = copy bath.design
    design.kinds[index].patches.fill(none)
    bath.redesign_and_check(design)
    bath.run(1, 70.0)
    bath.check()
  }

  expect assemblies.find(bath.joins).size == 2400
}
