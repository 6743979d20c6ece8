// What a player designs: a few kinds of tile, their shares of the pour, and each glue's strength.
import json { Json }
import ./form { Form }
import ./patch { Glue, Patch, key, lock }
import ./point { Period }

pub const most_kinds = 5
pub const largest_share = 12

// A place in a design's list of kinds.
pub type KindIndex = Int where 0 <= it < most_kinds

pub type Share = Int where 1 <= it <= largest_share

// A join lasts about a second at its glue's melting point, which is in °C.
pub table Strength | melting_point: Int {
  weak             | 55
  firm             | 75
  strong           | 95
}

// `patches` has an item for each edge.
pub data Kind { form: Form, patches: List<Patch?>, share: Share = 1 }
  where patches.size == form.sides

// `strengths` has an item for each glue.
pub data Design { kinds: List<Kind>, strengths: List<Strength> = Glue.all.map(_ => Strength.firm) }
  where 1 <= kinds.size <= most_kinds and strengths.size == Glue.all.size

pub Strength is Json
pub Kind is Json
pub Design is Json

// The patches go on the first edges, and any other edges are bare.
pub fn Kind.new(form: Form, patches: [Patch?] = [], share: Share = 1) -> Kind {
  Kind { form, patches: List.filled_by(form.sides, edge => try patches.get(edge)), share }
}

// The least turn that leaves the tile looking the same, with the same patches in the same places.
pub fn Kind.period(self) -> Period {
  for turn in 1..12 {
    if turn % @form.period != 0 { continue }
    edges = turn * @form.sides / 12
    if @patches[edges..] + @patches[..edges] == @patches { return turn }
  }

  12
}

pub fn Design.strength(self, glue: Glue) -> Strength { @strengths[Int(glue)] }

// Each edge in the design that fits this patch, with the form that it's on.
pub fn Design.partners_for(self, patch: Patch) -> List<(Form, Size)> {
  var partners = List<(Form, Size)>()
  for kind in @kinds {
    for edge, other in kind.patches {
      if other is some(found) and found.fits(patch) { partners.push((kind.form, edge)) }
    }
  }

  partners
}

pub fn Design.uses_glue(self, glue: Glue) -> Bool {
  @kinds.any(kind => kind.patches.any(patch => patch?.glue == glue))
}

// Whether the two differ in nothing but their patches and strengths, if at all.
pub fn Design.has_same_tiles_as(self, other: Design) -> Bool {
  claim result
    == (@kinds.size == other.kinds.size and every at, kind in @kinds {
      kind.form == other.kinds[at].form and kind.share == other.kinds[at].share
    })

  @kinds.map(kind => (kind.form, kind.share)) == other.kinds.map(kind => (kind.form, kind.share))
}

// The kind of each tile in a pour, dealt out in rounds by their shares.
pub fn Design.deal(self, tile_count: Size) -> List<Size> {
  claim result.size == tile_count

  var round = List<Size>()
  for index, kind in @kinds { round.grow_by(kind.share, index) }
  List.filled_by(tile_count, tile => round[tile % round.size])
}

// ## Editing

// Each press on an edge goes on from a key to a lock to nothing, in the glue that's in hand.
pub fn Kind.cycle_patch(edit self, edge: Size, glue: Glue) {
  @patches[edge] = match @patches[edge] {
    some(held) if held == key(glue) => lock(glue)
    some(held) if held == lock(glue) => none
    else => key(glue)
  }
}

pub fn Design.add_kind(edit self, form: Form) {
  if @kinds.size < most_kinds { @kinds.push(Kind(form)) }
}

pub fn Design.remove_kind(edit self, index: Size) {
  if @kinds.size > 1 { _ = @kinds.remove(index) }
}
