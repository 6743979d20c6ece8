// Designs and assemblies for the tests of what can become of a copy.
import random { Rng }
import tasks
import ../bath/pose { Pose }
import ./design { Design, Kind }
import ./form { Form }
import ./layout { Tile, lone_tile }
import ./patch { Glue, Patch, key, lock }

pub fn overlap(one: Tile, other: Tile) -> Bool { Pose.of(one.piece).overlaps(Pose.of(other.piece)) }

// Every tile that matches one of the host's patches, where it would lie.
pub fn newcomers(host: Tile, design: Design) -> List<Tile> {
  var found = List<Tile>()
  for edge, held in design.kinds[host.kind].patches {
    patch = held else continue
    for index, kind in design.kinds {
      for its_edge, offered in kind.patches {
        if offered is some(other) and other.fits(patch) {
          found.push(Tile { kind: index, piece: host.piece.neighbor(edge, kind.form, its_edge) })
        }
      }
    }
  }

  found
}

// Adds tiles at random to a single one, until there are this many or no more fit.
pub fn grown(size: Size, design: Design, edit rng: Rng) -> List<Tile> {
  var tiles = lone_tile(rng.below(design.kinds.size), design)
  while tiles.size < size {
    options = tiles.flat_map(host => newcomers(host, design))
    next = rng.choice(options.filter(one => not tiles.any(tile => overlap(one, tile)))) else break
    tiles.push(next)
  }

  tiles
}

// Puts a random patch, in one of the first few glues, on this many random edges.
pub fn scatter_patches(edit design: Design, count: Size, glues: Size, edit rng: Rng) {
  for _ in 0..count {
    edit kind = design.kinds[rng.below(design.kinds.size)]
    glue = Glue.all[rng.below(glues)]
    kind.patches[rng.below(kind.form.sides)] = if rng.below(2) == 0 {
      key(glue)
    } else {
      lock(glue)
    }
  }
}

// Fails the test if the work takes longer than this. A test measures that in steps, so it's the
// same on every machine.
pub fn within<R: Copy + Owned>(time: Duration, work: concurrent fn() -> R) -> R {
  tasks.isolated(limits: tasks.Limits { cpu: :total(time) }, work)
}

// Each hexagon has a key of one color, and five locks of the next.
pub const color_cycle = Design {
  kinds: List.filled_by(5, at => {
    var kind = Kind(:hexagon, [some(lock(Glue.all[(at + 1) % 5])); 6])
    kind.patches[0] = key(Glue.all[at])
    kind
  }),
}

// The first three kinds make rings of 36 tiles. Green patches face into those, and the other two
// kinds can then fill the room inside in millions of ways.
pub fn wide_ring(has_green: Bool) -> Design {
  green_key: Patch? = if has_green { key(:green) } else { none }
  green_lock: Patch? = if has_green { lock(:green) } else { none }
  Design {
    kinds: [
      Kind(:hexagon, [key(:red), none, lock(:blue), green_lock, green_lock, green_lock], share: 12),
      Kind(:square, [key(:blue), none, none, lock(:yellow)], share: 12),
      Kind(:square, [key(:yellow), none, lock(:red), green_lock], share: 11),
      Kind(:diamond, [green_lock, green_lock, green_key, green_key]),
      Kind(:hexagon, [green_lock, green_lock, green_key, green_key, green_key, green_key]),
    ],
    strengths: [:strong, :strong, :strong, :strong, :strong],
  }
}

// So many tiles of one of those rings.
pub fn wide_arc(size: Size) -> List<Tile> {
  var tiles = lone_tile(0, wide_ring(false))
  for at in 1..size {
    form = if at % 3 == 0 { Form.hexagon } else { Form.square }
    piece = tiles[at - 1].piece.neighbor(if at % 3 == 2 { 3 } else { 2 }, form)
    tiles.push(Tile { kind: at % 3, piece })
  }

  tiles
}
