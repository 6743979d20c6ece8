// Finds assemblies that could grow for ever. It adds a string of tiles at a free patch, until the
// string's end offers a patch that it has offered before, facing the same way. The tiles in between
// can then be repeated in a straight line, unless something is in their way.
import ../bath/pose { Pose }
import ./design { Design }
import ./form { Edge }
import ./layout { Tile, free_sites }
import ./links { Link, Patches, each_patch, links_in, only }
import ./obstacles { Cell, Obstacles, radius_of, touching_distance }
import ./piece { Piece }
import ./point { Point }

// Six tiles, and the first of the repeats, which may be joined by another edge than its original.
const longest_string = 7

// Trying this many strings takes about as long as finding out whether their patch is walled in.
const many_strings = 300

// An endless string only has `hopeful` patches. `widest` is the most links that can follow a patch.
pub type Strings { design: Design, hopeful: Patches, links: List<Link>, widest: Int }

pub fn Strings.new(design: Design) -> Strings {
  // A patch that leads nowhere in open water won't do better with tiles in the way.
  unsifted = Strings.through(Patches(each_patch.sum()), design)
  hopeful = each_patch.filter(patches => {
    unsifted.run_on([End { piece: Piece { form: :square }, edge: 0, patches }], Obstacles([]))
  })

  Strings.through(Patches(hopeful.sum()), design)
}

fn Strings.through(hopeful: Patches, design: Design) -> Strings {
  found = links_in(design, hopeful)
  widths = each_patch.map(patch => found.count(link => link.offers_after(patch) != 0))
  Strings { design, hopeful, links: found, widest: widths.max() else panic("there are ten") }
}

pub fn Strings.is_endless(self, tiles: [Tile]) -> Bool {
  starts = free_sites(tiles, @design)
    .map(site => End { piece: site.tile.piece, edge: site.edge, patches: only(site.patch) })
    .filter(start => (start.patches & @hopeful) != 0)
  not starts.is_empty() and @run_on(starts, Obstacles(tiles.map(tile => Pose.of(tile.piece))))
}

// The edge that the next tile would join, and the patches that it might have.
data End { piece: Piece, edge: Edge, patches: Patches }

fn End.middle(self) -> Point { @piece.middle(@edge) }

// Whether the beads since an earlier end are worth repeating. The longest strings are by far the
// most numerous, and they're only needed where the last tile is itself a repeat.
fn End.echoes(self, earlier: End, length: Size) -> Bool {
  (@patches & earlier.patches) != 0
    and @piece.facing(@edge) == earlier.piece.facing(earlier.edge)
    and (length < longest_string or @piece.form == earlier.piece.form)
}

fn End.through(self, link: Link) -> End? {
  patches = link.offers_after(@patches)
  if patches == 0 { return none }
  End { piece: @piece.neighbor(@edge, link.form, link.entry), edge: link.exit, patches }
}

// A tile in a string. `link` is a place in the list of links, and `after` is the end that it joins.
data Bead { link: Size, pose: Pose, after: End }

// Short strings are tried everywhere first. The room inside a ring can hold millions of long ones,
// so those are only tried where there's a way out.
fn Strings.run_on(self, starts: [End], obstacles: Obstacles) -> Bool {
  var walled_in = Set<Cell>(), beads = List<Bead>()
  for length in 1..=longest_string {
    are_many = @widest.pow(length) > many_strings
    for start in starts {
      if are_many and not @lead_out(start, obstacles, edit walled_in) { continue }
      if @extend(edit beads, start, length, obstacles) { return true }
    }
  }

  false
}

fn Strings.lead_out(self, start: End, obstacles: Obstacles, edit walled_in: Set<Cell>) -> Bool {
  for link in @links {
    next = start.through(link) else continue
    if obstacles.block(Pose.of(next.piece)) { continue }
    if obstacles.let_out(next.middle().to_vec(), edit walled_in) { return true }
  }

  false
}

// Whether some of the string can be repeated, once it has `more` beads than now.
fn Strings.extend(
  self,
  edit beads: List<Bead>,
  end: End,
  more: Size,
  obstacles: Obstacles,
) -> Bool {
  if more == 0 { return @can_repeat(beads, end, obstacles) }
  length = beads.size + more
  for at, link in @links {
    next = end.through(link) else continue
    if more == 1
        and not next.echoes(end, length)
        and not beads.any(bead => next.echoes(bead.after, length)) {
      continue
    }

    pose = Pose.of(next.piece)
    if is_blocked(pose, beads, obstacles) { continue }
    beads.push(Bead { link: at, pose, after: end })
    if @extend(edit beads, next, more - 1, obstacles) { return true }
    beads.pop()
  }

  false
}

fn is_blocked(pose: Pose, beads: [Bead], obstacles: Obstacles) -> Bool {
  beads.any(bead => bead.pose.overlaps(pose)) or obstacles.block(pose)
}

fn Strings.can_repeat(self, beads: [Bead], end: End, obstacles: Obstacles) -> Bool {
  for first, bead in beads {
    if end.echoes(bead.after, beads.size)
        and @give_back_a_patch(beads[first..])
        and repeats_are_clear(beads, first, end, obstacles) {
      return true
    }
  }

  false
}

// Whether these beads can be of such kinds that they end with the very patch that they joined.
fn Strings.give_back_a_patch(self, beads: [Bead]) -> Bool {
  each_patch.any(patch => {
    var offered = patch & beads[0].after.patches
    for bead in beads { offered = @links[bead.link].offers_after(offered) }
    (offered & patch) != 0
  })
}

// Two repeats lie as the original and an earlier repeat do, so they needn't be compared.
fn repeats_are_clear(beads: [Bead], first: Size, end: End, obstacles: Obstacles) -> Bool {
  step = end.middle().minus(beads[first].after.middle()).to_vec()

  // Once a repeat has gone this far, it's past everything. If the step is too short to get there
  // soon, the first repeat lands on its original.
  far = 2.0 * max(obstacles.radius, radius_of(beads.map(bead => bead.pose))) + touching_distance
  var shift = step
  while shift.length() <= far {
    for bead in beads[first..] {
      if is_blocked(Pose { ..bead.pose, at: bead.pose.at + shift }, beads, obstacles) {
        return false
      }
    }

    shift += step
  }

  true
}
