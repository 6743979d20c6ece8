// A card's copies, sorted by how they're built, and what can become of each build.
import ../bath/pose { Pose }
import ./assemblies { Assembly }
import ./design { Design }
import ./endless/endless { Strings }
import ./finishing { Plan }
import ./layout { Layout, Tile, free_patches }
import ./obstacles { Obstacles }
import ./piece { Piece }
import ./shape { Shape }

part builds_proofs

// A copy that's finished already counts as one that can be.
pub data Outlook { can_grow: Bool, can_finish: Bool, is_endless: Bool }

// All that's worked out once for the design that's in the bath.
pub type Forecast {
  pub readonly design: Design,
  pub readonly target: Shape?,
  plan: Plan?,
  strings: Strings,
}

pub fn Forecast.new(design: Design, target: Shape?) -> Forecast {
  claim result.design == design and result.target == target

  Forecast {
    design,
    target,
    plan: target.map(shape => Plan(design, shape)),
    strings: Strings(design),
  }
}

// Whether there's a target that no single tile of any kind can become.
pub fn Forecast.is_hopeless(self) -> Bool { @plan is some(plan) and not plan.can_start() }

pub fn Forecast.outlook(self, layout: Layout) -> Outlook {
  tiles = layout.tiles(@design)
  Outlook {
    can_grow: is_open(tiles, @design),
    can_finish: @plan is some(plan) and plan.can_finish(tiles),
    is_endless: @strings.is_endless(tiles),
  }
}

// Whether some kind of tile matches one of the assembly's free patches, and has room to join it.
fn is_open(tiles: [Tile], design: Design) -> Bool {
  obstacles = Obstacles.of(tiles)
  for placed in free_patches(tiles, design) {
    for (form, its_edge) in design.partners_for(placed.patch) {
      landing = Pose.of(placed.tile.piece.neighbor(placed.edge, form, its_edge))
      if not obstacles.block(landing) { return true }
    }
  }

  false
}

pub data Build { key layout: Layout, outlook: Outlook, copies: List<Assembly> }

// Keeps the last report's outlooks. Most builds last for many reports.
pub type Memory { pub readonly forecast: Forecast, known: Map<Layout, Outlook> }
  claim every layout, outlook in @known { outlook == @forecast.outlook(layout) }

pub fn Memory.new(take forecast: Forecast) -> Memory { Memory { forecast, known: Map() } }

fn Memory.outlook(self, layout: Layout) -> Outlook {
  claim result == @forecast.outlook(layout)

  @known.get(layout) else @forecast.outlook(layout)
}

pub fn Memory.keep_only(edit self, builds: [Build]) {
  proved require every build in builds { build.outlook == @forecast.outlook(build.layout) }
  claim @forecast == old @forecast

  @known.clear()
  for build in builds { @known[build.layout] = build.outlook }
}

// `kinds` and `pieces` have an item for each tile in the bath.
pub fn layout_of(assembly: [Size], kinds: [Size], pieces: [Piece], design: Design) -> Layout {
  Layout.of(assembly.map(tile => Tile { kind: kinds[tile], piece: pieces[tile] }), design)
}

// The commonest build comes first.
pub fn sort(copies: [Assembly], kinds: [Size], pieces: [Piece], memory: Memory) -> List<Build> {
  claim are_builds_of(result, copies, kinds, pieces, memory.forecast)

  group(copies, kinds, pieces, memory).sorted_by(build => (-build.copies.size, build.layout))
}

fn group(copies: [Assembly], kinds: [Size], pieces: [Piece], memory: Memory) -> List<Build> {
  claim are_builds_of(result, copies, kinds, pieces, memory.forecast)

  groups = copies.group_by(tiles => layout_of(tiles, kinds, pieces, memory.forecast.design))
  groups.map((layout, alike) => Build { layout, outlook: memory.outlook(layout), copies: alike })
}
