// Which patches a string's end has to offer, if it's to come to a repeat after so many more tiles.
// This goes only by colors and turns, so it's quick, but the tiles may still get in their own way.
import ./links { Link, Patches, each_patch }

// Six tiles, and the first of the repeats, which may be joined by another edge than its original.
pub const longest_string = 7

// No tile bends a string by more than four twelfths of a turn.
const widest_bend = 4 * longest_string

// There's an item for each bend that's left to make, from the farthest left to the farthest right.
type ByBend = [Patches; 2 * widest_bend + 1]

// Both lists go by the number of tiles to come, and `homeward` then goes by the patch to end with.
pub type Routes { homeward: List<List<ByBend>>, leading_in: List<Patches> }

pub fn Routes.new(links: [Link]) -> Routes {
  var routes = Routes { homeward: [each_patch.map(at_home)], leading_in: [0] }
  for tiles in 1..=longest_string {
    routes.homeward.push(routes.homeward[tiles - 1].map(later => one_link_before(later, links)))
    var leading_in: Patches = 0
    for patch in each_patch { leading_in |= patch & routes.back_to(patch, tiles, 0) }
    for link in links { leading_in |= link.takes_for(routes.leading_in[tiles - 1]) }
    routes.leading_in.push(leading_in)
  }

  routes
}

fn at_home(patch: Patches) -> ByBend {
  var by_bend: ByBend = [0; 2 * widest_bend + 1]
  by_bend[widest_bend] = patch
  by_bend
}

fn one_link_before(later: ByBend, links: [Link]) -> ByBend {
  var earlier = at_home(0)
  for at, wanted in later {
    if wanted == 0 { continue }
    for link in links { earlier[at + link.bend] |= link.takes_for(wanted) }
  }

  earlier
}

// The patches from which just so many tiles can bend by this much, and then offer the one patch.
pub fn Routes.back_to(self, patch: Patches, tiles: Size, bend: Int) -> Patches {
  @homeward[tiles][patch.trailing_zeros()][widest_bend + bend]
}

// The patches from which just so many tiles can end in a stretch that gives back the patch that it
// joined. Its bends have to cancel out, since one that goes all the way around would cross itself.
pub fn Routes.to_a_repeat(self, tiles: Size) -> Patches { @leading_in[tiles] }
