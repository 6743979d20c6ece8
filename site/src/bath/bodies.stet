// Each assembly moves as one rigid body. Its tiles keep exact places within it, and only the body's
// own place in the bath is in floats.
import ../rules/piece { Move, Piece, is_moved }
import ../rules/point { Vec, direction, heading }
import ./pose { Pose }

part bodies_specs

// `at` is the center of mass in the bath, and `pivot` is the same point among the exact pieces.
pub data Body {
  tiles: List<Size>,
  at: Vec,
  angle: F64,
  velocity: Vec = Vec.zero(),
  spin: F64 = 0.0,
  pivot: Vec = Vec.zero(),
  mass: F64 = 1.0,
  inertia: F64 = 1.0,
}

pub fn Body.velocity_at(self, point: Vec) -> Vec {
  @velocity + (point - @at).perpendicular() * @spin
}

// How much a unit push at this point changes the point's speed along the push.
pub fn Body.give(self, point: Vec, along: Vec) -> F64 {
  1.0 / @mass + (point - @at).cross(along).powi(2) / @inertia
}

pub fn Body.push(edit self, point: Vec, impulse: Vec) {
  @velocity += impulse / @mass
  @spin += (point - @at).cross(impulse) / @inertia
}

// Where a piece of this body is in the bath.
pub fn Body.pose_of(self, piece: Piece) -> Pose {
  facing = heading(@angle)
  Pose {
    form: piece.form,
    at: @at + (piece.center.to_vec() - @pivot).rotate(facing),
    facing: direction(piece.turn).rotate(facing),
  }
}

// Every list has an item for each tile. A body is kept under the number of one of its tiles, which
// `owners` gives for them all, and the bodies under the other numbers have no tiles.
pub type Bodies {
  pub all: List<Body>,
  pub readonly owners: List<Size>,
  pub readonly pieces: List<Piece>,
  pub readonly poses: List<Pose>,
}

// Every tile starts loose.
pub fn Bodies.new(take poses: List<Pose>) -> Bodies {
  claim result.are_sound() and result.owners.size == old poses.size

  count = poses.size
  var bodies = Bodies {
    all: List.filled_by(count, tile => {
      Pose { at, facing, .. } = poses[tile]
      Body { tiles: [tile], at, angle: facing.y.atan2(facing.x) }
    }),
    owners: List.filled_by(count, tile => tile),
    pieces: poses.map(pose => Piece { form: pose.form }),
    poses,
  }

  for id in 0..count { bodies.rebalance(id) }

  bodies
}

pub fn Bodies.of(self, tile: Size) -> edit Body { @all[@owners[tile]] }

// Brings the tiles' poses up to date, after the bodies have moved.
pub fn Bodies.place_tiles(edit self) {
  for tile, edit pose in @poses { pose = @all[@owners[tile]].pose_of(@pieces[tile]) }
}

// Moves the guest's tiles into the host.
pub fn Bodies.merge(edit self, guest: Size, host: Size, move: Move) {
  proved require @are_sound() and guest != host and @owners.get(host) == host
  claim @are_sound() and @are_merged(old self, guest, host, move)

  tiles = replace(edit @all[guest].tiles, [])
  for at, tile in tiles {
    invariant every other, piece in old @pieces {
      if tiles[..at].has(other) {
        is_moved(piece, move, @pieces[other])
      } else {
        @pieces[other] == piece
      }
    }

    prove not tiles[..at].has(tile)
    @pieces[tile] = @pieces[tile].moved(move)
  }

  guest_share = @all[guest].mass / (@all[guest].mass + @all[host].mass)
  @all[host].velocity = @all[host].velocity.mix(@all[guest].velocity, guest_share)
  @all[host].tiles.append(tiles)
  @rebalance(host)
}

// Makes some of one body's tiles into a body of their own. No tile moves.
pub fn Bodies.split(edit self, part: [Size]) {
  proved require @are_sound() and @has_as_part(part)
  claim @are_sound() and @pieces == old @pieces
  claim every one, owner in old @owners {
    every other, other_owner in old @owners {
      (@owners[one] == @owners[other])
        == (owner == other_owner and part.has(one) == part.has(other))
    }
  }

  id = @owners[part[0]]
  leaving = Set.of(part)
  rest = replace(edit @all[id].tiles, []).filter(tile => not leaving.has(tile))
  whole = copy @all[id]
  prove every tile: Size {
    rest.has(tile) == (@owners.get(tile) == id and not part.has(tile))
  }

  @set_apart(part, whole)
  @set_apart(rest, whole)
  prove every tile, owner in old @owners {
    @owners[tile] == if owner != id { owner } else if part.has(tile) { part[0] } else { rest[0] }
  }
}

fn Bodies.set_apart(edit self, tiles: [Size], whole: Body) {
  claim tiles.size > 0
    and @pieces == old @pieces
    and are_given_to(tiles[0], tiles, old @owners, @owners)
  claim @all.size == old @all.size
  claim every id, body in @all {
    body.tiles == if id == tiles[0] { tiles } else { (old @all)[id].tiles }
  }

  @all[tiles[0]] = Body { ..whole, tiles }
  @rebalance(tiles[0])
}

// Works out all that depends on which tiles a body has.
fn Bodies.rebalance(edit self, id: Size) {
  claim id < @all.size and have_same_tiles(@all, old @all) and @pieces == old @pieces
  claim are_given_to(id, @all[id].tiles, old @owners, @owners)

  edit body = @all[id]
  var mass = 0.0, moment = Vec.zero()
  for tile in body.tiles {
    mass += @pieces[tile].form.area
    moment += @pieces[tile].center.to_vec() * @pieces[tile].form.area
  }

  pivot = moment / mass
  body.at += (pivot - body.pivot).rotate(heading(body.angle))
  (body.pivot, body.mass, body.inertia) = (pivot, mass, 0.0)
  for tile in body.tiles {
    piece = @pieces[tile]
    body.inertia += piece.form.area
      * (piece.form.area / 5.0 + (piece.center.to_vec() - pivot).length_squared())
    @poses[tile] = body.pose_of(piece)
  }

  give_to(id, body.tiles, edit @owners)
}

fn give_to(id: Size, tiles: [Size], edit owners: List<Size>) {
  claim are_given_to(id, tiles, old owners, owners)

  for tile in tiles { owners[tile] = id }
}
