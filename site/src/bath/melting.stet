// How heat pulls joins apart. It breaks them one at a time, so a closed loop usually mends before a
// second break can open it. That's why a ring outlasts a chain that has the same glue.
part of bath

// How long a broken join's patches rest. Those that have come apart need time to drift away.
const mending_ticks = 3
const parting_ticks = 50

// How many times a second a join would break, at this many degrees above its melting point.
fn break_rate(degrees_over: F64) -> F64 { (degrees_over / 7.0).exp() }

fn Bath.melt(edit self, water: Conditions) {
  for site in 0..@joins.partners.size {
    if @joins.partners[site] is some(partner)
        and @joins.patches[site] is some(patch)
        and patch.role == :key {
      celsius = water.celsius_at(@place_of(site))
      rate = break_rate(celsius - F64(@design.strength(patch.glue).melting_point))
      if @rng.float() < rate * step_seconds { @break_join(site, partner) }
    }
  }
}

fn Bath.break_join(edit self, key: Size, lock: Size) {
  has_parted = @let_go(key, lock)
  for site in [key, lock] {
    @rest(site, if has_parted { parting_ticks } else { mending_ticks })
  }

  if has_parted { @add_spark(key, is_break: true) }
}

// Undoes a join, and returns true if its assembly has come apart.
fn Bath.let_go(edit self, site: Size, partner: Size) -> Bool {
  @joins.release(site)
  loosened = @part_without(tile_of(site), tile_of(partner)) else return false
  @bodies.split(loosened)
  true
}

fn Bath.rest(edit self, site: Size, ticks: Int) { @rests_until[site] = @tick + ticks }

// The tiles that are still joined to the first, or none if they include `other`.
fn Bath.part_without(self, first: Size, other: Size) -> List<Size>? {
  proved require first < @joins.tile_count()
  claim if result is some(tiles) {
    tiles.first() == first and is_whole(tiles, @joins) and @bodies.has_as_part(tiles)
  }

  var tiles: List<Size> = [first], seen = Set.of([first]), next = 0
  while next < tiles.size {
    invariant tiles.first() == first and @bodies.has_as_part(tiles)
    invariant every tile: Size { seen.has(tile) == tiles.has(tile) }
    invariant every site, partner in @joins.partners {
      if partner is some(held) and tiles[..next].has(tile_of(site)) { seen.has(tile_of(held)) }
    }

    for edge in 0..most_sides {
      invariant tiles.first() == first and @bodies.has_as_part(tiles)
      invariant every tile: Size { seen.has(tile) == tiles.has(tile) }
      invariant every site, partner in @joins.partners {
        if partner is some(held)
            and (tiles[..next].has(tile_of(site))
              or (tile_of(site) == tiles[next] and edge_of(site) < edge)) {
          seen.has(tile_of(held))
        }
      }

      neighbor = @joins.neighbor(tiles[next], edge) else continue
      if neighbor == other { return none }
      if seen.add(neighbor) { tiles.push(neighbor) }
    }

    next += 1
  }

  tiles
}
