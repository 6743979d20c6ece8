// Lays strings of tiles beside an assembly, until one of them can be repeated for ever.
import ../../bath/pose { Pose }
import ../design { Design }
import ../form { Edge }
import ../layout { PlacedPatch, Tile }
import ../obstacles { Obstacles, radius_of, touching_distance }
import ../patch { Patch }
import ../piece { Piece }
import ../point { Point }
import ./links { Link, links_in }
import ./patch_set { PatchSet, only }
import ./rounds { Round }
import ./routes { Routes }

// What all of a design's searches share.
pub type Finder { links: List<Link>, routes: Routes }

pub fn Finder.new(design: Design) -> Finder {
  found = links_in(design)
  Finder { routes: Routes(found), links: found }
}

// The edge that the next tile would join, and the patches that it might have. `bend` is the sum of
// the string's bends so far.
data End { piece: Piece, edge: Edge, patches: PatchSet, bend: Int = 0 }

fn End.middle(self) -> Point { @piece.middle(@edge) }

// The stretch that's to be repeated joins `patch` at the end `after`, and has to offer it again.
// `first` is the number of beads before it.
data Stretch { first: Size, after: End, patch: Patch }

// One search, as far as it has got. `beads` are the tiles of the string so far.
type Search { obstacles: Obstacles, attempts_left: Int, round: Round, beads: List<Pose> = [] }

// Whether some string from one of the starts can be repeated, clear of the tiles. It gives up, and
// answers false, once it has tried to lay `attempts` tiles.
pub fn Finder.finds_endless_string(
  self,
  starts: [PlacedPatch],
  tiles: [Tile],
  attempts: Int,
) -> Bool {
  var search = Search {
    obstacles: Obstacles.of(tiles),
    attempts_left: attempts,
    round: rounds.all[0],
  }

  for round in rounds.all {
    search.round = round
    for start in starts {
      end = End { piece: start.tile.piece, edge: start.edge, patches: only(start.patch) }
      if @can_finish_string(edit search, end, round.length) { return true }
      if search.attempts_left == 0 { return false }
    }
  }

  false
}

// Whether just `more` beads can be added, so that the last one or several can be repeated.
fn Finder.can_finish_string(self, edit search: Search, end: End, more: Size) -> Bool {
  // The stretch may begin here.
  var starts = end.patches.shared_with(@routes.patches_starting_stretch(more))
  while starts.pop_first() is some(patch) {
    after = End { ..end, patches: only(patch) }
    stretch = Stretch { first: search.beads.size, after, patch }
    if @can_finish_stretch(edit search, after, more, stretch) { return true }
  }

  // Or it may begin after another bead.
  for link in @links {
    next = search.add_bead(end, link, @routes.patches_leading_to_repeat(more - 1)) else continue
    if @can_finish_string(edit search, next, more - 1) { return true }
    search.beads.pop()
  }

  false
}

// Whether just `more` beads can finish the stretch, so that it can be repeated.
fn Finder.can_finish_stretch(
  self,
  edit search: Search,
  end: End,
  more: Size,
  stretch: Stretch,
) -> Bool {
  if more == 0 {
    return search.round.wants(stretch.after.piece.form, end.piece.form)
      and search.are_repeats_clear(stretch, end)
  }

  leading_back = @routes.patches_leading_to(stretch.patch, more - 1)
  for link in @links {
    wanted = leading_back.bending(stretch.after.bend - end.bend - link.bend)
    next = search.add_bead(end, link, wanted) else continue
    if @can_finish_stretch(edit search, next, more - 1, stretch) { return true }
    search.beads.pop()
  }

  false
}

// Adds the link's tile if it would fit and offer a wanted patch, and returns the string's new end.
fn Search.add_bead(edit self, end: End, link: Link, wanted: PatchSet) -> End? {
  if wanted.is_empty() { return none }
  patches = link.patches_after(end.patches).shared_with(wanted)
  if patches.is_empty() { return none }
  piece = end.piece.neighbor(end.edge, link.form, link.entry)
  pose = Pose.of(piece)
  if not @would_fit(pose) { return none }
  @beads.push(pose)
  End { piece, edge: link.exit, patches, bend: end.bend + link.bend }
}

// Two repeats lie as the original and an earlier repeat do, so they needn't be compared.
fn Search.are_repeats_clear(edit self, stretch: Stretch, end: End) -> Bool {
  step = end.middle().minus(stretch.after.middle()).to_vec()

  // Once a repeat has gone this far, it's past everything. If the step is too short to get there
  // soon, the first repeat lands on its original.
  far = 2.0 * max(@obstacles.radius, radius_of(@beads)) + touching_distance
  var shift = step
  while shift.length() <= far {
    for at in stretch.first..@beads.size {
      if not @would_fit(Pose { ..@beads[at], at: @beads[at].at + shift }) { return false }
    }

    shift += step
  }

  true
}

// Uses up an attempt. Once they have run out nothing fits, so giving up never finds a string.
fn Search.would_fit(edit self, pose: Pose) -> Bool {
  if @attempts_left == 0 { return false }
  @attempts_left -= 1
  not @beads.any(bead => bead.overlaps(pose)) and not @obstacles.block(pose)
}
