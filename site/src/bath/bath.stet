// A round dish of tiles that jostle, snap together and melt apart.
import math { tau }
import random { Rng }
import ../rules/assemblies { is_whole }
import ../rules/design { Design }
import ../rules/form { most_sides }
import ../rules/joins { Joins, are_mates, edge_of, tile_of }
import ../rules/patch { Glue, Patch }
import ../rules/piece { Move, Piece, docks, edges_meet, moving_keeps_edges_together }
import ../rules/point { Vec, heading }
import ./bodies { Bodies }
import ./conditions { Conditions }
import ./grid { Grid }
import ./motion { step_seconds }
import ./pose { Pose }

part melting
part snapping

// A join that was made or broken a moment ago, for the picture to show.
pub data Spark { at: Vec, glue: Glue, is_break: Bool, tick: Int }

pub const spark_ticks = 30

// `kinds` has an item for each tile. `rests_until` has one for each site, which is the tick from
// which it may join again. `reshaped_at` is the tick of each body's last merge.
pub type Bath {
  pub readonly design: Design,
  pub readonly radius: F64,
  pub readonly kinds: List<Size>,
  pub readonly joins: Joins,
  pub readonly bodies: Bodies,
  pub readonly sparks: List<Spark> = [],
  pub readonly tick: Int = 0,
  rests_until: List<Int>,
  reshaped_at: List<Int>,
  rng: Rng,
}
  claim @bodies.are_sound()
  claim places_agree(@joins, @bodies.owners, @bodies.pieces)
  claim are_as_designed(@joins.patches, @kinds, @design)

// Every tile has just the patches that the player gave its kind, so those are what joins match.
spec fn are_as_designed(patches: [Patch?], kinds: [Size], design: Design) -> Bool {
  patches.size == kinds.size * 6 and every site, patch in patches {
    kinds[site / 6] < design.kinds.size
      and patch == (design.kinds[kinds[site / 6]].patches.get(site % 6) else none)
  }
}

// Joined tiles are in the same body, and their joined edges meet exactly. Every shape rests on
// this.
spec fn places_agree(joins: Joins, owners: [Size], pieces: [Piece]) -> Bool {
  owners.size == joins.tile_count()
    and pieces.size == joins.tile_count()
    and every site, partner in joins.partners {
      if partner is some(held) {
        owners[tile_of(site)] == owners[tile_of(held)] and sites_meet(site, held, pieces)
      }
    }
}

spec fn sites_meet(site: Size, other: Size, pieces: [Piece]) -> Bool {
  require tile_of(site) < pieces.size and tile_of(other) < pieces.size

  edges_meet(pieces[tile_of(site)], edge_of(site), pieces[tile_of(other)], edge_of(other))
}

// Patches turn sticky one by one after the pour, so that the first joins can be watched.
pub const pour_ticks = 90
const soaking_ticks = 210

const golden_angle = 2.399963

pub fn Bath.new(design: Design, tile_count: Size, seed: Int) -> Bath {
  claim result.design == design and result.kinds.size == tile_count

  var rng = random.new(seed), kinds = design.deal(tile_count)
  rng.shuffle(edit kinds)

  // The dish grows with its tiles, so that every design is about as crowded.
  radius = (kinds.sum(kind => design.kinds[kind].form.area + 0.6) * 0.75).sqrt() + 1.0
  poses = List.filled_by(tile_count, tile => Pose {
    form: design.kinds[kinds[tile]].form,
    at: heading(F64(tile) * golden_angle) * ((F64(tile) + 0.5) / F64(tile_count)).sqrt()
      * (radius - 1.0),
    facing: heading(rng.float() * tau),
  })

  site_count = tile_count * most_sides
  patches = patches_of(kinds, design)
  Bath {
    design,
    radius,
    kinds,
    joins: Joins(patches),
    bodies: Bodies(poses),
    rests_until: List.filled_by(site_count, _ => pour_ticks + rng.below(soaking_ticks)),
    reshaped_at: List.filled(tile_count, 0),
    rng,
  }
}

// The patch at each site.
fn patches_of(kinds: [Size], design: Design) -> List<Patch?> {
  List.filled_by(
    kinds.size * most_sides,
    site => try design.kinds[kinds[tile_of(site)]].patches.get(edge_of(site)),
  )
}

// Gives the tiles another design's patches and strengths, where they lie.
pub fn Bath.redesign(edit self, design: Design) {
  require design.has_same_tiles_as(@design)
  claim @design == design

  // No tile comes, goes, or changes its kind, its form or its place within its assembly.
  claim @kinds == old @kinds and @bodies.pieces == old @bodies.pieces
  claim @design.kinds.size == old @design.kinds.size
  claim every at, kind in old @design.kinds { @design.kinds[at].form == kind.form }

  // Just the joins that still match are left, and there's no new one.
  claim every site, partner in old @joins.partners {
    @joins.partners[site] == if_still_held(site, partner, @joins.patches)
  }

  patches = patches_of(@kinds, design)
  for site in 0..patches.size {
    invariant @kinds == old @kinds
      and @design == old @design
      and @bodies.pieces == old @bodies.pieces
    invariant every at, partner in old @joins.partners {
      @joins.partners[at] == if_still_held(at, partner, patches)
        or (at >= site and @joins.partners[at] == partner)
    }

    partner = @joins.partners[site] else continue
    holds = patches[site] is some(one) and patches[partner] is some(other) and one.fits(other)
    if not holds { _ = @let_go(site, partner) }
  }

  @joins.replace_patches(patches)
  @design = design
}

spec fn if_still_held(site: Size, partner: Size?, patches: [Patch?]) -> Size? {
  if partner is some(other) and are_mates(patches[site], patches[other]) { partner } else { none }
}

// Moves the bath on by a sixtieth of a second.
pub fn Bath.step(edit self, water: Conditions) {
  claim @design == old @design and @kinds == old @kinds

  @tick += 1
  oldest = @tick - spark_ticks
  @sparks.retain(spark => spark.tick > oldest)
  for edit body in @bodies.all {
    if not body.tiles.is_empty() { motion.jostle(edit body, water, edit @rng) }
  }

  motion.keep_in_dish(edit @bodies, @radius)
  @bodies.place_tiles()
  tiles = motion.collide(edit @bodies, @radius)
  @seek_partners(tiles)
  @melt(water)
}

fn Bath.place_of(self, site: Size) -> Vec { @bodies.poses[tile_of(site)].middle(edge_of(site)) }
fn Bath.normal_of(self, site: Size) -> Vec { @bodies.poses[tile_of(site)].normal(edge_of(site)) }
fn Bath.owner_of(self, site: Size) -> Size { @bodies.owners[tile_of(site)] }

fn Bath.add_spark(edit self, site: Size, is_break: Bool = false) {
  patch = @joins.patches[site] else panic("only a patch can join or break")
  @sparks.push(Spark { at: @place_of(site), glue: patch.glue, is_break, tick: @tick })
}
