// Designs and assemblies that the tests of several modules share.
import random { Rng }
import tasks
import ../bath/pose { Pose }
import ./design { Design, Kind }
import ./form { Form }
import ./layout { Tile, lone_tile }
import ./patch { Glue, Patch, key, lock }
import ./puzzles { Puzzle }

pub const with_targets = Puzzle.all.filter(puzzle => puzzle != :free)

pub fn overlap(one: Tile, other: Tile) -> Bool { Pose.of(one.piece).overlaps(Pose.of(other.piece)) }

// Every tile that matches one of the host's patches, where it would lie.
pub fn newcomers(host: Tile, design: Design) -> List<Tile> {
  var found = List<Tile>()
  for edge, held in design.kinds[host.kind].patches {
    patch = held else continue
    for index, kind in design.kinds {
      for its_edge, offered in kind.patches {
        if offered is some(other) and other.fits(patch) {
          found.push(Tile { kind: index, piece: host.piece.neighbor(edge, kind.form, its_edge) })
        }
      }
    }
  }

  found
}

// Adds tiles at random to a single one, until there are this many or no more fit.
pub fn grown(size: Size, design: Design, edit rng: Rng) -> List<Tile> {
  var tiles = lone_tile(rng.below(design.kinds.size), design)
  while tiles.size < size {
    options = tiles.flat_map(host => newcomers(host, design))
    next = rng.choice(options.filter(one => not tiles.any(tile => overlap(one, tile)))) else break
    tiles.push(next)
  }

  tiles
}

// What an edge of a generated design may have. There are only two glues, so that most designs have
// matches. With more bare edges, they have dead ends too.
pub const mostly_sticky: List<Patch?> = [none, key(:red), lock(:red), key(:blue), lock(:blue)]

pub const often_bare: List<Patch?> = [
  key(:red), lock(:red), none, none, key(:blue), lock(:blue), none,
]

// A form, and a number for each edge that picks its patch.
pub type KindPicks = (Form, [u8; 6])

pub fn design_from(kinds: [KindPicks], choices: [Patch?]) -> Design {
  Design {
    kinds: kinds.map(
      ((form, picks)) => Kind(form, picks[..].map(pick => choices[pick % choices.size]))
    ),
  }
}

// Numbers that pick a kind, one of its edges, and a new patch for that.
pub type EditPicks = (u8, u8, u8)

pub fn edited(design: Design, edits: [EditPicks], choices: [Patch?]) -> Design {
  var changed = copy design
  for (index, edge, pick) in edits {
    edit kind = changed.kinds[index % design.kinds.size]
    kind.patches[edge % kind.form.sides] = choices[pick % choices.size]
  }

  changed
}

// Puts a random patch, in one of the first few glues, on this many random edges.
pub fn scatter_patches(edit design: Design, count: Size, glues: Size, edit rng: Rng) {
  for _ in 0..count {
    edit kind = design.kinds[rng.below(design.kinds.size)]
    glue = Glue.all[rng.below(glues)]
    kind.patches[rng.below(kind.form.sides)] = if rng.below(2) == 0 {
      key(glue)
    } else {
      lock(glue)
    }
  }
}

// Fails the test if the work takes longer than this. A test measures that in steps, so it's the
// same on every machine.
pub fn within<R: Copy + Owned>(time: Duration, work: concurrent fn() -> R) -> R {
  tasks.isolated(limits: tasks.Limits { cpu: :total(time) }, work)
}

// Each hexagon has a key of one color, and five locks of the next.
pub const color_cycle = Design {
  kinds: List.filled_by(5, at => {
    var kind = Kind(:hexagon, [some(lock(Glue.all[(at + 1) % 5])); 6])
    kind.patches[0] = key(Glue.all[at])
    kind
  }),
}

// The first three kinds make rings of 36 tiles. Green patches face into those, and the other two
// kinds can then fill the room inside in millions of ways.
pub fn wide_ring(has_green: Bool) -> Design {
  green_key: Patch? = if has_green { key(:green) } else { none }
  green_lock: Patch? = if has_green { lock(:green) } else { none }
  Design {
    kinds: [
      Kind(:hexagon, [key(:red), none, lock(:blue), green_lock, green_lock, green_lock], share: 12),
      Kind(:square, [key(:blue), none, none, lock(:yellow)], share: 12),
      Kind(:square, [key(:yellow), none, lock(:red), green_lock], share: 11),
      Kind(:diamond, [green_lock, green_lock, green_key, green_key]),
      Kind(:hexagon, [green_lock, green_lock, green_key, green_key, green_key, green_key]),
    ],
    strengths: [:strong, :strong, :strong, :strong, :strong],
  }
}

// So many tiles of one of those rings.
pub fn wide_arc(size: Size) -> List<Tile> {
  var tiles = lone_tile(0, wide_ring(false))
  for at in 1..size {
    form = if at % 3 == 0 { Form.hexagon } else { Form.square }
    piece = tiles[at - 1].piece.neighbor(if at % 3 == 2 { 3 } else { 2 }, form)
    tiles.push(Tile { kind: at % 3, piece })
  }

  tiles
}
