// Whether an assembly can be finished. Each new tile needs just one join, and tiles that lie on the
// target never overlap. So it's enough to cut the target's loops open in every way, which leaves
// trees, and to ask of each tree whether its missing branches can be grown.
import ./design { Design }
import ./layout { Tile, lone_tile }
import ./patch { Patch }
import ./piece { Move, Piece }
import ./point { Turn }
import ./shape { Shape }

// An edge of the target's tile `from`, which lies against its tile `to`.
data Seam { from: Size, to: Size, facing: Turn }

// All of a tree that's beyond the seam can be grown from any of these patches, and from no other.
data Branch { seam: Seam, starters: List<Patch> }

// Each tree has a branch for both directions of each of its seams.
pub type Plan { design: Design, places: List<Piece>, trees: List<List<Branch>> }

pub fn Plan.new(design: Design, target: Shape) -> Plan {
  places = target.pieces()
  trees = trees_in(seams_of(places), places.size)
  Plan {
    design,
    places,
    trees: trees.map(tree => tree.map(seam => branch_at(seam, tree, places, design))),
  }
}

fn seams_of(places: [Piece]) -> List<Seam> {
  var seams = List<Seam>()
  for from, piece in places {
    for edge in 0..piece.form.sides {
      to = places.find_where(other => touches(piece, edge, other)) else continue
      seams.push(Seam { from, to, facing: piece.facing(edge) })
    }
  }

  seams
}

fn touches(piece: Piece, edge: Size, other: Piece) -> Bool {
  for its_edge in 0..other.form.sides {
    if piece.meets(edge, other, its_edge) { return true }
  }

  false
}

// No puzzle's target has more than one loop, so there are twelve trees at most.
fn trees_in(seams: [Seam], tile_count: Size) -> List<List<Seam>> {
  if seams.size == 2 * (tile_count - 1) { return [seams] }
  var trees = List<List<Seam>>()
  for cut in seams.filter(seam => seam.from < seam.to) {
    rest =
      seams.filter(seam => (min(seam.from, seam.to), max(seam.from, seam.to)) != (cut.from, cut.to))
    if reached_from(cut.from, rest).has(cut.to) { trees.append(trees_in(rest, tile_count)) }
  }

  trees
}

fn reached_from(first: Size, seams: [Seam]) -> List<Size> {
  var reached: List<Size> = [first]
  while seams.first_where(seam => reached.has(seam.from) and not reached.has(seam.to))
      is some(next) {
    reached.push(next.to)
  }

  reached
}

fn branch_at(seam: Seam, tree: [Seam], places: [Piece], design: Design) -> Branch {
  onward = tree
    .filter(next => next.from == seam.to and next.to != seam.from)
    .map(next => branch_at(next, tree, places, design))
  var starters = List<Patch>()
  for tile in tiles_for(places[seam.to], design) {
    patch = patch_facing(tile, (seam.facing + 6) % 12, design) else continue
    if onward.all(branch => branch.grows_from(tile, design)) { starters.push_unique(patch.mate()) }
  }

  Branch { seam, starters }
}

// Each kind that could lie in this place, each way around.
fn tiles_for(place: Piece, design: Design) -> List<Tile> {
  var tiles = List<Tile>()
  for index, kind in design.kinds {
    for turn in 0..12 {
      piece = Piece { form: kind.form, center: place.center, turn }
      if covers(piece, place) { tiles.push(Tile { kind: index, piece }) }
    }
  }

  tiles
}

fn covers(piece: Piece, place: Piece) -> Bool {
  piece.center == place.center
    and piece.form == place.form
    and (piece.turn - place.turn) % place.form.period == 0
}

fn patch_facing(tile: Tile, facing: Turn, design: Design) -> Patch? {
  for edge, patch in design.kinds[tile.kind].patches {
    if tile.piece.facing(edge) == facing { return patch }
  }

  panic("a tile that covers a place has an edge on each of its seams")
}

fn Branch.grows_from(self, tile: Tile, design: Design) -> Bool {
  patch_facing(tile, @seam.facing, design) is some(patch) and @starters.has(patch)
}

// Tries the first tile in each of the target's places, each way around.
pub fn Plan.can_finish(self, tiles: [Tile]) -> Bool {
  if tiles.size > @places.size { return false }
  for turn in 0..12 {
    first = tiles[0].piece.center.turned(turn)
    for place in @places {
      laid = @lay(tiles, Move { turn, shift: place.center.minus(first) }) else continue
      if @trees.any(tree => @can_fill(laid, tree)) { return true }
    }
  }

  false
}

// The tile in each of the target's places after this move, unless some tile misses them all.
fn Plan.lay(self, tiles: [Tile], move: Move) -> List<Tile?>? {
  var laid = List<Tile?>()
  laid.grow_to(@places.size, none)
  for tile in tiles {
    piece = tile.piece.moved(move)
    laid[try @places.find_where(place => covers(piece, place))] = Tile { ..tile, piece }
  }

  laid
}

fn Plan.can_fill(self, laid: [Tile?], tree: [Branch]) -> Bool {
  tree.all(branch => {
    tile = laid[branch.seam.from] else return true
    laid[branch.seam.to] is not none or branch.grows_from(tile, @design)
  })
}

// Whether a single tile of some kind can be finished.
pub fn Plan.can_start(self) -> Bool {
  for kind in 0..@design.kinds.size {
    if @can_finish(lone_tile(kind, @design)) { return true }
  }

  false
}
