// How keys find their locks. A matching pair that face each other are drawn together, and once
// they're close, the smaller assembly jumps exactly into place on the larger.
part of bath

// These are distances between two patches, in edges.
const pull_reach = 2.4
const snap_reach = 0.6

// Each step adds this much to the speed at which two patches close. The impulse has a limit, or
// large crystals that can't line up would cling together anyway.
const pull_speed = 0.5
const strongest_pull = 1.2

// A snap may move no tile farther than this, or a long chain would whip through its neighbors.
const longest_jump = 1.8

// A snap may leave a bystander this deep in a tile, since it will soon be pushed out.
const deepest_shove = 0.3

fn Bath.seek_partners(edit self, tiles: Grid) {
  var locks = Grid(@radius, pull_reach, @rests_until.size), keys = List<Size>()
  for site, rested in @rests_until {
    if rested > @tick { continue }
    patch = @joins.free_patch(site) else continue
    match patch.role {
      :key => keys.push(site)
      :lock => locks.add(site, @place_of(site))
    }
  }

  for key in keys {
    locks.each_near(@place_of(key), lock => {
      if @joins.can_join(key, lock) { @approach(key, lock, tiles) }
    })
  }
}

fn Bath.approach(edit self, key: Size, lock: Size, tiles: Grid) {
  distance = (@place_of(lock) - @place_of(key)).length()
  alignment = -@normal_of(key).dot(@normal_of(lock))
  if @owner_of(key) == @owner_of(lock) {
    if distance < snap_reach { @close_loop(key, lock) }
  } else if distance < snap_reach and alignment > 0.5 {
    is_key_smaller = @bodies.of(tile_of(key)).mass <= @bodies.of(tile_of(lock)).mass
    if is_key_smaller { @snap(key, lock, tiles) } else { @snap(lock, key, tiles) }
  } else if distance < pull_reach and alignment > 0.0 {
    @pull(key, lock)
  }
}

// An assembly is rigid, so it only closes a loop where two patches already meet.
fn Bath.close_loop(edit self, key: Size, lock: Size) {
  proved require @bodies.owners.get(tile_of(key)) == @bodies.owners.get(tile_of(lock))

  (piece, other) = (@bodies.pieces[tile_of(key)], @bodies.pieces[tile_of(lock)])
  if piece.meets(edge_of(key), other, edge_of(lock)) { _ = @joins.join(key, lock) }
}

fn Bath.pull(edit self, key: Size, lock: Size) {
  (from, to) = (@place_of(key), @place_of(lock))
  along = (to - from).normalize_or_zero()
  give = @bodies.of(tile_of(key)).give(from, along) + @bodies.of(tile_of(lock)).give(to, along)
  impulse = along * min(pull_speed / give, strongest_pull)
  @bodies.of(tile_of(key)).push(from, impulse)
  @bodies.of(tile_of(lock)).push(to, -impulse)
}

fn Bath.snap(edit self, guest_site: Size, host_site: Size, tiles: Grid) {
  proved require @bodies.owners.get(tile_of(guest_site)) != @bodies.owners.get(tile_of(host_site))

  (guest, host) = (@owner_of(guest_site), @owner_of(host_site))

  // The grid doesn't yet know where the tiles of this step's earlier snaps have gone.
  if @reshaped_at[host] == @tick { return }
  (piece, host_piece) = (@bodies.pieces[tile_of(guest_site)], @bodies.pieces[tile_of(host_site)])
  move = piece.docking(edge_of(guest_site), host_piece, edge_of(host_site))
  spec joins = @joins
  spec bodies = @bodies
  match @fit(guest, host, move, tiles) {
    :not_yet => return
    // Without a rest, the two would cling to each other for good.
    :impossible => @rest(guest_site, parting_ticks)
    :snug => if @joins.join(guest_site, host_site) {
      @bodies.merge(guest, host, move)
      proof snapping_keeps_places(joins, bodies, guest_site, host_site, move, @joins, @bodies)
      @reshaped_at[host] = @tick
      @add_spark(host_site)
    }
  }
}

// The new join meets because the move docks it, and the guest's own joins all make the same move.
proof fn snapping_keeps_places(
  joins: Joins,
  bodies: Bodies,
  guest_site: Size,
  host_site: Size,
  move: Move,
  joined: Joins,
  merged: Bodies,
) {
  require places_agree(joins, bodies.owners, bodies.pieces)
  require guest_site < joins.partners.size and host_site < joins.partners.size
  require bodies.owners[tile_of(guest_site)] != bodies.owners[tile_of(host_site)]
  require docks(
    bodies.pieces[tile_of(guest_site)],
    edge_of(guest_site),
    move,
    bodies.pieces[tile_of(host_site)],
    edge_of(host_site),
  )
  require joined.partners
    == joins.partners.with_item_at(guest_site, host_site).with_item_at(host_site, guest_site)
  require merged.are_merged(
    bodies,
    bodies.owners[tile_of(guest_site)],
    bodies.owners[tile_of(host_site)],
    move,
  )
  claim places_agree(joined, merged.owners, merged.pieces)

  (before, after) = (bodies.pieces, merged.pieces)
  prove every site, partner in joins.partners {
    if partner is some(held) { sites_meet(site, held, after) }
  } by {
    if partner is some(other)
        and bodies.owners[tile_of(site)] == bodies.owners[tile_of(guest_site)] {
      moving_keeps_edges_together(
        before[tile_of(site)],
        edge_of(site),
        before[tile_of(other)],
        edge_of(other),
        move,
        after[tile_of(site)],
        after[tile_of(other)],
      )
    }
  }
}

type Fit = snug | not_yet | impossible

fn Bath.fit(self, guest: Size, host: Size, move: Move, tiles: Grid) -> Fit {
  var is_blocked = false, is_awkward = false
  for tile in @bodies.all[guest].tiles {
    landing = @bodies.all[host].pose_of(@bodies.pieces[tile].moved(move))
    if (landing.at - @bodies.poses[tile].at).length() > longest_jump { is_awkward = true }
    tiles.each_near(landing.at, other => {
      owner = @bodies.owners[other]
      depth = landing.contact(@bodies.poses[other], 0.0)?.depth else 0.0
      if owner == host and landing.overlaps(@bodies.poses[other]) { is_blocked = true }
      if owner != guest and depth > deepest_shove { is_awkward = true }
    })

    if is_blocked { return :impossible }
  }

  if is_awkward { :not_yet } else { :snug }
}
