// Finds assemblies that could grow for ever. It adds a *string* of tiles at a free patch, until the
// string's end offers a patch that it has offered before, facing the same way. The *stretch* in
// between can then be repeated in a straight line, unless something is in its way.
//
// Each file in this folder builds on those above it:
// - patch_set.stet has sets of patches.
// - links.stet lists the ways in which a string can run through one tile of a design.
// - rounds.stet says how long the strings are that are looked for.
// - routes.stet works out which patches could lead to a repeat, if nothing were in the way.
// - search.stet lays real tiles along those routes, and checks that they're clear.
// - This file says where to search, and for how long.
import ../design { Design }
import ../layout { Tile, free_patches, lone_tile }
import ./search { Finder }

// The room inside a ring can hold millions of strings, so a search gives up once it has tried to
// lay this many tiles for each of the assembly's own. That bounds the work for a whole shelf too,
// however its tiles are joined.
const attempts_per_tile = 50

// `is_endless_alone` has an item for each kind.
pub type Strings { design: Design, finder: Finder, is_endless_alone: List<Bool> }

// Loose tiles are searched in full, which only has to be done once.
pub fn Strings.new(design: Design) -> Strings {
  finder = Finder(design)
  is_endless_alone = List.filled_by(design.kinds.size, kind => {
    lone = lone_tile(kind, design)
    finder.finds_endless_string(free_patches(lone, design), lone, Int.max_value())
  })

  Strings { design, finder, is_endless_alone }
}

pub fn Strings.is_endless(self, tiles: [Tile]) -> Bool {
  if tiles is [lone] { return @is_endless_alone[lone.kind] }

  // A tile that leads nowhere in open water won't do better with others in the way.
  starts = free_patches(tiles, @design).filter(start => @is_endless_alone[start.tile.kind])
  not starts.is_empty()
    and @finder.finds_endless_string(starts, tiles, attempts_per_tile * tiles.size)
}
