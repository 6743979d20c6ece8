// Each assembly moves as one rigid body. Its tiles keep exact places within it, and only the body's
// own place in the bath is in floats.
import ../rules/piece { Move, Piece }
import ../rules/point { Vec, direction, heading }
import ./pose { Pose }

// `at` is the center of mass in the bath, and `pivot` is the same point among the exact pieces.
pub data Body {
  tiles: List<Size>,
  at: Vec,
  angle: F64,
  velocity: Vec = Vec.zero(),
  spin: F64 = 0.0,
  pivot: Vec = Vec.zero(),
  mass: F64 = 1.0,
  inertia: F64 = 1.0,
}

pub fn Body.velocity_at(self, point: Vec) -> Vec {
  @velocity + (point - @at).perpendicular() * @spin
}

// How much a unit push at this point changes the point's speed along the push.
pub fn Body.give(self, point: Vec, along: Vec) -> F64 {
  1.0 / @mass + (point - @at).cross(along).powi(2) / @inertia
}

pub fn Body.push(edit self, point: Vec, impulse: Vec) {
  @velocity += impulse / @mass
  @spin += (point - @at).cross(impulse) / @inertia
}

// Where a piece of this body is in the bath.
pub fn Body.pose_of(self, piece: Piece) -> Pose {
  facing = heading(@angle)
  Pose {
    form: piece.form,
    at: @at + (piece.center.to_vec() - @pivot).rotate(facing),
    facing: direction(piece.turn).rotate(facing),
  }
}

// Every list has an item for each tile. A body is kept under the number of one of its tiles, which
// `owners` gives for them all, and the bodies under the other numbers have no tiles.
pub type Bodies {
  pub all: List<Body>,
  pub readonly owners: List<Size>,
  pub readonly pieces: List<Piece>,
  pub readonly poses: List<Pose>,
}

// Every tile starts loose.
pub fn Bodies.new(take poses: List<Pose>) -> Bodies {
  count = poses.size
  var bodies = Bodies {
    all: List.filled_by(count, tile => {
      Pose { at, facing, .. } = poses[tile]
      Body { tiles: [tile], at, angle: facing.y.atan2(facing.x) }
    }),
    owners: List.filled_by(count, tile => tile),
    pieces: poses.map(pose => Piece { form: pose.form }),
    poses,
  }

  for id in 0..count { bodies.rebalance(id) }
  bodies
}

pub fn Bodies.of(self, tile: Size) -> edit Body { @all[@owners[tile]] }

// Brings the tiles' poses up to date, after the bodies have moved.
pub fn Bodies.place_tiles(edit self) {
  for tile, edit pose in @poses { pose = @all[@owners[tile]].pose_of(@pieces[tile]) }
}

// Moves the guest's tiles into the host.
pub fn Bodies.merge(edit self, guest: Size, host: Size, move: Move) {
  tiles = replace(edit @all[guest].tiles, [])
  for tile in tiles { @pieces[tile] = @pieces[tile].moved(move) }

  guest_share = @all[guest].mass / (@all[guest].mass + @all[host].mass)
  @all[host].velocity = @all[host].velocity.mix(@all[guest].velocity, guest_share)
  @all[host].tiles.append(tiles)
  @rebalance(host)
}

// Makes some of one body's tiles into a body of their own. No tile moves.
pub fn Bodies.split(edit self, take part: List<Size>) {
  id = @owners[part[0]]
  leaving = Set.of(part)
  rest = replace(edit @all[id].tiles, []).filter(tile => not leaving.has(tile))
  whole = copy @all[id]
  for tiles in [part, rest] {
    @all[tiles[0]] = Body { ..whole, tiles }
    @rebalance(tiles[0])
  }
}

// Works out all that depends on which tiles a body has.
fn Bodies.rebalance(edit self, id: Size) {
  edit body = @all[id]
  var mass = 0.0, moment = Vec.zero()
  for tile in body.tiles {
    mass += @pieces[tile].form.area
    moment += @pieces[tile].center.to_vec() * @pieces[tile].form.area
  }

  pivot = moment / mass
  body.at += (pivot - body.pivot).rotate(heading(body.angle))
  (body.pivot, body.mass, body.inertia) = (pivot, mass, 0.0)
  for tile in body.tiles {
    piece = @pieces[tile]
    body.inertia += piece.form.area
      * (piece.form.area / 5.0 + (piece.center.to_vec() - pivot).length_squared())
    @owners[tile] = id
    @poses[tile] = body.pose_of(piece)
  }
}
