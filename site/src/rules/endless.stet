// Finds assemblies that could grow for ever. It adds a string of tiles at a free patch, until the
// string's end offers a patch that it has offered before, facing the same way. The tiles in between
// can then be repeated in a straight line, unless something is in their way.
import ../bath/grid { Grid }
import ../bath/pose { Pose }
import ./design { Design }
import ./form { Edge, Form }
import ./layout { Tile, free_sites }
import ./patch { Patch }
import ./piece { Piece }

// Six tiles, and the first of the repeats, which may be joined by another edge than its original.
const longest_string = 7

// A way through a tile. It joins the patch `takes` by its edge `entry`, and has `offers` on `exit`.
data Link { takes: Patch, form: Form, entry: Edge, exit: Edge, offers: Patch }

// The links that could be part of an endless string.
pub type Links { design: Design, after: Map<Patch, List<Link>> }

pub fn Links.new(design: Design) -> Links {
  all = links_in(design)
  unsifted = Links { design, after: all.group_by(link => link.takes) }

  // A patch that leads nowhere in open water won't do better with tiles in the way.
  open_water = Obstacles([])
  hopeful = unsifted.after.keys().filter(patch => {
    unsifted.run_on_from([End { piece: Piece { form: :square }, edge: 0, patch }], open_water)
  })

  Links { design, after: all.filter(link => hopeful.has(link.offers)).group_by(link => link.takes) }
}

// Links that differ only in their kind, or by a turn on the spot, are listed once.
fn links_in(design: Design) -> List<Link> {
  var links = List<Link>()
  for kind in design.kinds {
    (form, sides) = (kind.form, kind.form.sides)
    for edge, held in kind.patches {
      patch = held else continue
      entry = edge % (form.period * sides / 12)
      for onward in 1..sides {
        offers = kind.patches[(edge + onward) % sides] else continue
        exit = (entry + onward) % sides
        links.push_unique(Link { takes: patch.mate(), form, entry, exit, offers })
      }
    }
  }

  links
}

pub fn Links.is_endless(self, tiles: [Tile]) -> Bool {
  starts = free_sites(tiles, @design)
    .filter(site => @after.has(site.patch))
    .map(site => End { piece: site.tile.piece, edge: site.edge, patch: site.patch })
  not starts.is_empty() and @run_on_from(starts, Obstacles(tiles.map(tile => Pose.of(tile.piece))))
}

// The patch that the next tile would join.
data End { piece: Piece, edge: Edge, patch: Patch }

fn End.is_like(self, other: End) -> Bool {
  @patch == other.patch and @piece.facing(@edge) == other.piece.facing(other.edge)
}

// `ends` begins with the free patch, and then has an item for each of the `poses`.
type Strand { ends: List<End>, poses: List<Pose> = [] }

// Short strings are tried everywhere first, so that little time goes on a patch that's hemmed in.
fn Links.run_on_from(self, starts: [End], obstacles: Obstacles) -> Bool {
  for length in 1..=longest_string {
    for start in starts {
      var strand = Strand { ends: [start] }
      if @extend(edit strand, length, obstacles) { return true }
    }
  }

  false
}

// Whether the strand can be repeated once it has `more` tiles than now.
fn Links.extend(self, edit strand: Strand, more: Size, obstacles: Obstacles) -> Bool {
  if more == 0 { return strand.can_repeat(obstacles) }
  end = copy strand.ends[strand.poses.size]
  links = @after.get(end.patch) else return false
  for link in links {
    piece = end.piece.neighbor(end.edge, link.form, link.entry)
    pose = Pose.of(piece)
    if strand.blocks(pose) or obstacles.block(pose) { continue }
    strand.ends.push(End { piece, edge: link.exit, patch: link.offers })
    strand.poses.push(pose)
    if @extend(edit strand, more - 1, obstacles) { return true }
    strand.ends.pop()
    strand.poses.pop()
  }

  false
}

fn Strand.blocks(self, pose: Pose) -> Bool { @poses.any(other => other.overlaps(pose)) }

fn Strand.can_repeat(self, obstacles: Obstacles) -> Bool {
  for first, end in @ends[..@poses.size] {
    if end.is_like(@ends[@poses.size]) and @repeats_clear(first, obstacles) { return true }
  }

  false
}

// Two repeats lie as the original and an earlier repeat do, so they needn't be compared.
fn Strand.repeats_clear(self, first: Size, obstacles: Obstacles) -> Bool {
  (from, to) = (@ends[first], @ends[@poses.size])
  step = to.piece.middle(to.edge).minus(from.piece.middle(from.edge)).to_vec()

  // Once a repeat has gone this far, it's past everything. If the step is too short to get there
  // soon, the first repeat lands on its original.
  far = 2.0 * max(obstacles.radius, radius_of(@poses)) + touching_distance
  var shift = step
  while shift.length() <= far {
    for pose in @poses[first..] {
      repeat = Pose { ..pose, at: pose.at + shift }
      if @blocks(repeat) or obstacles.block(repeat) { return false }
    }

    shift += step
  }

  true
}

// Tiles whose centers are farther apart than this can't overlap.
const touching_distance = 2.0

// The assembly's own tiles, whose centers are all within `radius` of the origin.
type Obstacles { poses: List<Pose>, radius: F64, grid: Grid }

fn Obstacles.new(take poses: List<Pose>) -> Obstacles {
  radius = radius_of(poses)
  var grid = Grid(radius, touching_distance, poses.size)
  for at, pose in poses { grid.add(at, pose.at) }
  Obstacles { poses, radius, grid }
}

fn radius_of(poses: [Pose]) -> F64 {
  var radius = 0.0
  for pose in poses { radius = max(radius, pose.at.length()) }
  radius
}

fn Obstacles.block(self, pose: Pose) -> Bool {
  var is_blocked = false
  @grid.each_near(pose.at, other => {
    if not is_blocked { is_blocked = @poses[other].overlaps(pose) }
  })

  is_blocked
}
