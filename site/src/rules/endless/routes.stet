// Which patches a string's end has to offer, if it's to come to a repeat after so many more tiles.
// This goes only by colors and turns, so it's quick, but the tiles may still get in their own way.
import ../patch { Patch }
import ./links { Link }
import ./patch_set { PatchSet, every_patch, no_patches, number_of, only }
import ./rounds { longest_laid }

// No tile bends a string by more than four twelfths of a turn.
const widest_bend = 4 * longest_laid

// There's a set for each bend that's left to make, from the farthest left to the farthest right.
pub type ByBend { sets: [PatchSet; 2 * widest_bend + 1] = [no_patches; 2 * widest_bend + 1] }

pub inline fn ByBend.bending(self, bend: Int) -> PatchSet { @sets[widest_bend + bend] }

// Each list goes by the number of tiles to come, and `to_patch` then goes by the patch to end with.
pub type Routes {
  to_patch: List<List<ByBend>>,
  around_stretch: List<PatchSet>,
  to_repeat: List<PatchSet>,
}

// Works backward from the end of a string, a tile at a time.
pub fn Routes.new(links: [Link]) -> Routes {
  var to_patch: List<List<ByBend>> = [every_patch.map(already_at)]
  var around_stretch: List<PatchSet> = [no_patches], to_repeat: List<PatchSet> = [no_patches]
  for tiles in 1..=longest_laid {
    to_patch.push(to_patch[tiles - 1].map(later => one_link_before(later, links)))
    around_stretch.push(leading_to_themselves(to_patch[tiles]))

    // The stretch either begins here, or comes after one more link.
    var starts = around_stretch[tiles]
    for link in links { starts.add_all(link.patches_before(to_repeat[tiles - 1])) }
    to_repeat.push(starts)
  }

  Routes { to_patch, around_stretch, to_repeat }
}

fn already_at(patch: Patch) -> ByBend {
  var by_bend = ByBend {}
  by_bend.sets[widest_bend] = only(patch)
  by_bend
}

fn one_link_before(later: ByBend, links: [Link]) -> ByBend {
  var earlier = ByBend {}
  for at, wanted in later.sets {
    if wanted.is_empty() { continue }
    for link in links {
      earlier.sets[at + link.bend].add_all(link.patches_before(wanted))
    }
  }

  earlier
}

// A stretch's bends have to cancel out, since one that goes all the way around would cross itself.
fn leading_to_themselves(by_goal: [ByBend]) -> PatchSet {
  var found = no_patches
  for number, patch in every_patch {
    if by_goal[number].bending(0).has(patch) { found.add(patch) }
  }

  found
}

// The patches from which just so many tiles can end by offering the goal.
pub fn Routes.patches_leading_to(self, goal: Patch, tiles: Size) -> read ByBend {
  @to_patch[tiles][number_of(goal)]
}

// The patches that a stretch of just so many tiles can join, and then offer again.
pub fn Routes.patches_starting_stretch(self, tiles: Size) -> PatchSet { @around_stretch[tiles] }

// The patches from which just so many tiles can end in such a stretch.
pub fn Routes.patches_leading_to_repeat(self, tiles: Size) -> PatchSet { @to_repeat[tiles] }
