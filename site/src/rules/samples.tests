// Designs and assemblies for the tests of what can become of a copy.
import random { Rng }
import ../bath/pose { Pose }
import ./design { Design, Kind }
import ./layout { Tile }
import ./patch { Glue, Patch, key, lock }
import ./piece { Piece }

pub fn lone(kind: Size, design: Design) -> List<Tile> {
  [Tile { kind, piece: Piece { form: design.kinds[kind].form } }]
}

pub fn overlap(one: Tile, other: Tile) -> Bool { Pose.of(one.piece).overlaps(Pose.of(other.piece)) }

// Every tile that matches one of the host's patches, where it would lie.
pub fn newcomers(host: Tile, design: Design) -> List<Tile> {
  var found = List<Tile>()
  for edge, held in design.kinds[host.kind].patches {
    patch = held else continue
    for index, kind in design.kinds {
      for its_edge, offered in kind.patches {
        if offered is some(other) and other.fits(patch) {
          found.push(Tile { kind: index, piece: host.piece.neighbor(edge, kind.form, its_edge) })
        }
      }
    }
  }

  found
}

// Adds tiles at random to a single one, until there are this many or no more fit.
pub fn grown(size: Size, design: Design, edit rng: Rng) -> List<Tile> {
  var tiles = lone(rng.below(design.kinds.size), design)
  while tiles.size < size {
    options = tiles.flat_map(host => newcomers(host, design))
    next = rng.choice(options.filter(one => not tiles.any(tile => overlap(one, tile)))) else break
    tiles.push(next)
  }

  tiles
}

// Puts a random patch, in one of the first few glues, on this many random edges.
pub fn scatter_patches(edit design: Design, count: Size, glues: Size, edit rng: Rng) {
  for _ in 0..count {
    edit kind = design.kinds[rng.below(design.kinds.size)]
    glue = Glue.all[rng.below(glues)]
    kind.patches[rng.below(kind.form.sides)] = if rng.below(2) == 0 {
      key(glue)
    } else {
      lock(glue)
    }
  }
}
