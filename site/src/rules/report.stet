// The shelf as the page shows it, with each shape under a verdict on what will come of it.
import ./assemblies { Assembly, times_listed }
import ./builds { Build, Forecast, Memory, are_builds_of, builds_count_their_copies, outlook_of }
import ./design { Design }
import ./joins { Joins, site_at }
import ./layout { Layout }
import ./order
import ./piece { Piece }
import ./shape { Shape }
import ./shelf { are_copies_of }

part report_proofs

pub table Verdict | title: Str     | meaning: Str {
  finished        | "Finished"     | "Exactly the target"
  promising       | "On the way"   | "Part of the target, and can be finished"
  false_start     | "False starts" | "Part of the target, but can't be finished"
  chain           | "Chains"       | "Strings and loops with room to grow"
  clump           | "Clumps"       | "Branching shapes with room to grow"
  dead_end        | "Dead ends"    | "No free patch where any tile fits"
  loose           | "Loose tiles"  | "Not joined to anything"
}

pub data Card { shape: Shape, verdict: Verdict, copies: List<Assembly>, builds: List<Build> }

pub fn Card.tiles(self) -> Int {
  claim if @has_equal_copies() { result == @tiles_shown() }

  @copies.size * @shape.size()
}

pub fn Card.build_for(self, layout: Layout?) -> Build? {
  @builds.first_where(build => build.layout == layout)
}

// Just the chosen build's copies, for as long as it has any.
pub fn Card.copies_to_light(self, chosen: Layout?) -> List<Assembly> {
  claim if @builds.any(build => build.layout == chosen) {
    any build in @builds { build.layout == chosen and result == build.copies }
  } else {
    result == @copies
  }

  @build_for(chosen)?.copies else @copies
}

pub fn Card.copies_that_can_finish(self) -> Int {
  @builds.sum(build => if build.outlook.can_finish { build.copies.size } else { 0 })
}

pub fn Card.endless_copies(self) -> Int {
  @builds.sum(build => if build.outlook.is_endless { build.copies.size } else { 0 })
}

// If this card has loose tiles, the kinds of their form that aren't among them.
pub fn Card.kinds_used_up(self, design: Design) -> List<Size> {
  [lone] = @shape.pieces() else return []
  var used_up = List<Size>()
  for number, kind in design.kinds {
    is_left = @builds.any(build => build.layout.tiles(design)[0].kind == number)
    if kind.form == lone.form and not is_left { used_up.push(number) }
  }

  used_up
}

pub data Section { key verdict: Verdict, cards: List<Card> = [] }

pub fn Section.tiles(self) -> Int {
  claim if @has_equal_copies() { result == @tiles_shown() }

  @cards.sum(card => card.tiles())
}

pub fn Section.endless_tiles(self) -> Int {
  @cards.sum(card => card.endless_copies() * card.shape.size())
}

pub data Report { sections: List<Section> = Verdict.all.map(verdict => Section { verdict }) }

pub fn Report.tiles(self) -> Int {
  claim if @has_equal_copies() { result == @tiles_shown() }

  @sections.sum(section => section.tiles())
}

// The percentage of the tiles that are in finished targets, rounded down.
pub fn Report.percent_finished(self) -> Int {
  @sections[Int(Verdict.finished)].tiles() * 100 / max(@tiles(), 1)
}

fn Report.cards(self) -> List<Card> { @sections.flat_map(section => section.cards) }

pub fn Report.builds(self) -> List<Build> {
  claim every build in result {
    any section in @sections {
      any card in section.cards { card.builds.has(build) }
    }
  }

  @cards().flat_map(card => card.builds)
}

pub fn Report.card_for(self, shape: Shape?) -> Card? {
  claim if result is some(card) {
    card.shape == shape and any section in @sections { section.cards.has(card) }
  } else {
    every section in @sections {
      every card in section.cards { card.shape != shape }
    }
  }

  @cards().first_where(card => card.shape == shape)
}

// A card's place in its section.
pub fn Report.index_of(self, card: Card) -> Size {
  @sections[Int(card.verdict)].cards.find_where(other => other.shape == card.shape)
    else panic("the card is from another report")
}

pub fn Report.card_with(self, tile: Size) -> Card? {
  @cards().first_where(card => card.copies.any(tiles => tiles.has(tile)))
}

// In each section, the shapes that hold the most tiles come first. `pieces` and `kinds` have an
// item for each tile.
pub fn Report.of(joins: Joins, pieces: [Piece], kinds: [Size], memory: Memory) -> Report {
  claim result.is_true_to(joins, pieces)
  claim result.has_true_builds(pieces, kinds, memory.forecast)
  claim result.has_right_verdicts(joins, pieces, kinds, memory.forecast)

  cards = cards_for(joins, pieces, kinds, memory)
  report = in_sections(cards)
  prove every section in report.sections {
    every card in section.cards { cards.has(card) }
  }

  report
}

fn cards_for(joins: Joins, pieces: [Piece], kinds: [Size], memory: Memory) -> List<Card> {
  claim every tile in 0..joins.tile_count() {
    result.sum(card => times_listed(card.copies, tile)) == 1
  }

  claim result.sum(card => card.copies.sum(tiles => tiles.size)) == joins.tile_count()
  claim every shape: Shape { result.sum(card => Int(card.shape == shape)) <= 1 }
  claim every card in result { card.is_right(joins, pieces, kinds, memory.forecast) }

  sorted = shelf.sort(joins, pieces)
  cards = sorted.map((shape, copies) => Card.of(shape, copies, joins, pieces, kinds, memory))
  prove every card in cards { card.is_right(joins, pieces, kinds, memory.forecast) }
  prove cards.all_distinct(card => card.shape)
  prove every shape: Shape { cards.sum(card => Int(card.shape == shape)) <= 1 } by {
    distinct_shapes_count_once(cards, shape)
  }

  prove every at, card in cards { card.copies == sorted.values()[at] }
  proof same_copies_count_alike(cards, sorted.values())
  prove every tile in 0..joins.tile_count() {
    cards.sum(card => times_listed(card.copies, tile)) == 1
  }

  prove cards.sum(card => card.copies.sum(tiles => tiles.size)) == joins.tile_count()
  cards.sorted_by(card => (-card.tiles(), card.shape))
}

// A shape is listed just once, so its copies are judged together.
fn Card.of(
  shape: Shape,
  copies: [Assembly],
  joins: Joins,
  pieces: [Piece],
  kinds: [Size],
  memory: Memory,
) -> Card {
  claim result.shape == shape and result.copies == copies
  claim result.has_true_builds(pieces, kinds, memory.forecast)
  claim result.has_right_verdict(joins, pieces, kinds, memory.forecast)

  forecast = memory.forecast
  found = builds.sort(copies, kinds, pieces, memory)
  can_grow = found.any(build => build.outlook.can_grow)
  can_finish = found.any(build => build.outlook.can_finish)
  branches = copies.any(tiles => tiles.any(tile => join_count(tile, joins) > 2))
  prove can_grow == any tiles in copies { outlook_of(tiles, kinds, pieces, forecast).can_grow }
  prove can_finish == any tiles in copies { outlook_of(tiles, kinds, pieces, forecast).can_finish }
  verdict = judge(shape, forecast.target, can_grow, can_finish, branches)
  Card { shape, verdict, copies, builds: found }
}

fn in_sections(cards: [Card]) -> Report {
  claim every tile: Size {
    result.times_shown(tile) == cards.sum(card => times_listed(card.copies, tile))
  }

  claim result.tiles_shown() == cards.sum(card => card.copies.sum(tiles => tiles.size))
  claim every shape: Shape {
    result.cards_with(shape) == cards.sum(card => Int(card.shape == shape))
  }

  claim result.sections.size == Verdict.all.size
  claim every at, section in result.sections {
    Int(section.verdict) == at and section.cards == cards.filter(card => Int(card.verdict) == at)
  }

  var report = Report {}
  for at, card in cards {
    invariant every place, section in report.sections {
      Int(section.verdict) == place
        and section.cards == cards[..at].filter(one => Int(one.verdict) == place)
    }

    invariant every shape: Shape {
      report.cards_with(shape) == cards[..at].sum(one => Int(one.shape == shape))
    }

    invariant report.tiles_shown() == cards[..at].sum(one => one.copies.sum(tiles => tiles.size))

    report.sections[Int(card.verdict)].cards.push(card)
  }

  report
}

fn judge(
  shape: Shape,
  target: Shape?,
  can_grow: Bool,
  can_finish: Bool,
  branches: Bool,
) -> Verdict {
  if target is some(wanted) and shape == wanted { return :finished }
  if shape.size() == 1 { return :loose }
  if not can_grow { return :dead_end }
  if target is some(wanted) and shape.is_part_of(wanted) {
    return if can_finish { :promising } else { :false_start }
  }

  if branches { :clump } else { :chain }
}

fn join_count(tile: Size, joins: Joins) -> Int {
  joins.partners[site_at(tile, 0)..site_at(tile + 1, 0)].count(partner => partner is not none)
}

// Keeps the cards where an earlier report had them.
pub fn Report.keep_order_of(edit self, earlier: Report) {
  claim @is_reordering_of(old self)

  for at, edit section in @sections {
    order.keep(edit section.cards, earlier.sections[at].cards, card => card.shape)
  }
}
