// Which patch holds which. Other modules can only change a Joins through these methods, so its
// rules hold whatever the bath asks for.
import ./form { Edge, most_sides }
import ./patch { Patch }

// A site is one edge of one tile. Each tile has six site numbers, whether it needs them all or not.
pub fn site_at(tile: Size, edge: Edge) -> Size { tile * most_sides + edge }
pub fn tile_of(site: Size) -> Size { site / most_sides }
pub fn edge_of(site: Size) -> Edge { site % most_sides }

spec fn is_key_in_lock(first: Patch?, second: Patch?) -> Bool {
  first is some(key)
    and second is some(lock)
    and key.role == :key
    and lock.role == :lock
    and key.glue == lock.glue
}

pub spec fn are_mates(one: Patch?, other: Patch?) -> Bool {
  is_key_in_lock(one, other) or is_key_in_lock(other, one)
}

// Both lists have an item for each site.
pub type Joins { pub readonly patches: List<Patch?>, pub readonly partners: List<Size?> }
  where partners.size == patches.size and patches.size % most_sides == 0
  // Holding is mutual, and is between two different tiles.
  claim every site, partner in @partners {
    if partner is some(other) {
      other < @partners.size and @partners[other] == site and tile_of(other) != tile_of(site)
    }
  }
  // Every join is a key in a lock of the same color.
  claim every site, partner in @partners {
    if partner is some(other) {
      is_key_in_lock(@patches[site], @patches[other])
        or is_key_in_lock(@patches[other], @patches[site])
    }
  }

pub proof fn no_patch_is_held_twice(joins: Joins, first: Size, second: Size, held: Size) {
  require first < joins.partners.size and second < joins.partners.size
  claim if joins.partners[first] == held and joins.partners[second] == held { first == second }
}

pub fn Joins.new(take patches: List<Patch?>) -> Joins {
  require patches.size % most_sides == 0
  claim result.patches == patches
  claim every partner in result.partners { partner is none }

  partners: List<Size?> = List.filled(patches.size, none)
  Joins { patches, partners }
}

pub fn Joins.tile_count(self) -> Size { @patches.size / most_sides }

// The tile that's joined to this edge.
pub fn Joins.neighbor(self, tile: Size, edge: Edge) -> Size? {
  tile_of(try @partners[site_at(tile, edge)])
}

// The patch at a site, unless there isn't one or it's taken.
pub fn Joins.free_patch(self, site: Size) -> Patch? {
  if @partners[site] is none { @patches[site] } else { none }
}

pub fn Joins.can_join(self, first: Size, second: Size) -> Bool {
  tile_of(first) != tile_of(second)
    and @free_patch(first) is some(one)
    and @free_patch(second) is some(other)
    and one.fits(other)
}

// Returns false, and changes nothing, unless the two are a free key and a free lock that match.
pub fn Joins.join(edit self, first: Size, second: Size) -> Bool {
  require first < @partners.size and second < @partners.size
  spec are_free = old @partners[first] is none and old @partners[second] is none
  spec do_match = is_key_in_lock(old @patches[first], old @patches[second])
    or is_key_in_lock(old @patches[second], old @patches[first])

  claim result == (are_free and do_match and tile_of(first) != tile_of(second))
  claim if result { @partners[first] == second } else { identical(self, old self) }
  claim @patches == old @patches
  claim every site, partner in old @partners {
    site == first or site == second or @partners[site] == partner
  }

  if not @can_join(first, second) { return false }
  @partners[first] = second
  @partners[second] = first
  true
}

// Any join that the new patches wouldn't hold has to be released first.
pub fn Joins.replace_patches(edit self, take patches: List<Patch?>) {
  proved require patches.size == @patches.size
  proved require every site, partner in @partners {
    if partner is some(other) { are_mates(patches[site], patches[other]) }
  }

  claim @patches == old patches and @partners == old @partners

  @patches = patches
}

// Frees a patch and its partner, and no others.
pub fn Joins.release(edit self, site: Size) {
  require site < @partners.size
  claim @patches == old @patches
  claim every other, partner in old @partners {
    @partners[other] == (if other == site or partner == site { none } else { partner })
  }

  held = @partners[site] else return
  @partners[site] = none
  @partners[held] = none
}
