// Finds assemblies that could grow for ever. It adds a string of tiles at a free patch, until the
// string's end offers a patch that it has offered before, facing the same way. The tiles in between
// can then be repeated in a straight line, unless something is in their way.
import ../bath/pose { Pose }
import ./design { Design }
import ./form { Edge }
import ./layout { PlacedPatch, Tile, free_patches, lone_tile }
import ./links { Link, Patches, each_patch, links_in, only }
import ./obstacles { Obstacles, radius_of, touching_distance }
import ./piece { Piece }
import ./point { Point }
import ./routes { Routes, longest_string }

// The room inside a ring can hold millions of strings, so a search gives up once it has tried to
// lay this many tiles for each of the assembly's own. That bounds the work for a whole shelf too,
// however its tiles are joined.
const tries_per_tile = 50

// `is_endless_alone` has an item for each kind.
pub type Strings { design: Design, links: List<Link>, routes: Routes, is_endless_alone: List<Bool> }

// Loose tiles are searched in full, which only has to be done once.
pub fn Strings.new(design: Design) -> Strings {
  found = links_in(design)
  var strings = Strings { design, routes: Routes(found), links: found, is_endless_alone: [] }
  for kind in 0..design.kinds.size {
    lone = lone_tile(kind, design)
    strings.is_endless_alone.push(strings.run_on(free_patches(lone, design), lone, Int.max_value()))
  }

  strings
}

pub fn Strings.is_endless(self, tiles: [Tile]) -> Bool {
  if tiles is [lone] { return @is_endless_alone[lone.kind] }

  // A tile that leads nowhere in open water won't do better with others in the way.
  starts = free_patches(tiles, @design).filter(start => @is_endless_alone[start.tile.kind])
  not starts.is_empty() and @run_on(starts, tiles, tries_per_tile * tiles.size)
}

// The edge that the next tile would join, and the patches that it might have. `bend` is the sum of
// the string's bends so far.
data End { piece: Piece, edge: Edge, patches: Patches, bend: Int = 0 }

fn End.middle(self) -> Point { @piece.middle(@edge) }

// The stretch that's to be repeated begins with the bead `first`, which joins just one patch.
data Stretch { first: Size, after: End }

// `beads` are the tiles of the string so far.
type Search { obstacles: Obstacles, tries_left: Int, beads: List<Pose> = [] }

// Once the tries have run out nothing fits, so giving up never finds a string.
fn Search.try_to_lay(edit self, pose: Pose) -> Bool {
  if @tries_left == 0 { return false }
  @tries_left -= 1
  not @beads.any(bead => bead.overlaps(pose)) and not @obstacles.block(pose)
}

// Short strings are tried everywhere first.
fn Strings.run_on(self, starts: [PlacedPatch], tiles: [Tile], tries: Int) -> Bool {
  var search = Search { obstacles: Obstacles.of(tiles), tries_left: tries }
  for length in 1..=longest_string {
    for start in starts {
      end = End { piece: start.tile.piece, edge: start.edge, patches: only(start.patch) }
      if @lead_in(edit search, end, length) { return true }
      if search.tries_left == 0 { return false }
    }
  }

  false
}

// Whether just `more` beads can be added, so that the last one or several can be repeated.
fn Strings.lead_in(self, edit search: Search, end: End, more: Size) -> Bool {
  for patch in each_patch {
    if (patch & end.patches & @routes.back_to(patch, more, 0)) == 0 { continue }
    after = End { ..end, patches: patch }
    if @close(edit search, after, more, Stretch { first: search.beads.size, after }) { return true }
  }

  for link in @links {
    next = search.add_bead(end, link, @routes.to_a_repeat(more - 1)) else continue
    if @lead_in(edit search, next, more - 1) { return true }
    search.beads.pop()
  }

  false
}

// Whether just `more` beads can finish the stretch, so that it can be repeated.
fn Strings.close(self, edit search: Search, end: End, more: Size, stretch: Stretch) -> Bool {
  if more == 0 { return search.can_repeat(stretch, end) }
  for link in @links {
    bend_left = stretch.after.bend - end.bend - link.bend
    wanted = @routes.back_to(stretch.after.patches, more - 1, bend_left)
    next = search.add_bead(end, link, wanted) else continue
    if @close(edit search, next, more - 1, stretch) { return true }
    search.beads.pop()
  }

  false
}

// Adds the link's tile if it would fit and offer a wanted patch, and returns the string's new end.
fn Search.add_bead(edit self, end: End, link: Link, wanted: Patches) -> End? {
  if wanted == 0 { return none }
  patches = link.offers_after(end.patches) & wanted
  if patches == 0 { return none }
  piece = end.piece.neighbor(end.edge, link.form, link.entry)
  pose = Pose.of(piece)
  if not @try_to_lay(pose) { return none }
  @beads.push(pose)
  End { piece, edge: link.exit, patches, bend: end.bend + link.bend }
}

// Two repeats lie as the original and an earlier repeat do, so they needn't be compared.
fn Search.can_repeat(edit self, stretch: Stretch, end: End) -> Bool {
  // The longest strings are only needed where the last tile is itself a repeat.
  if @beads.size == longest_string and end.piece.form != stretch.after.piece.form { return false }
  step = end.middle().minus(stretch.after.middle()).to_vec()

  // Once a repeat has gone this far, it's past everything. If the step is too short to get there
  // soon, the first repeat lands on its original.
  far = 2.0 * max(@obstacles.radius, radius_of(@beads)) + touching_distance
  var shift = step
  while shift.length() <= far {
    for at in stretch.first..@beads.size {
      if not @try_to_lay(Pose { ..@beads[at], at: @beads[at].at + shift }) { return false }
    }

    shift += step
  }

  true
}
