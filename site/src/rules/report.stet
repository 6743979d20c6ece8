// The shelf as the page shows it, with each shape under a verdict on what will come of it.
import ./design { Design }
import ./form { most_sides }
import ./joins { Joins, site_at }
import ./shape { Shape }
import ./shelf { Shelf }

pub table Verdict | title: Str    | meaning: Str {
  finished        | "Finished"    | "Exactly the target"
  promising       | "On the way"  | "Part of the target, with a patch still free"
  chain           | "Chains"      | "Strings of tiles that are still open at an end"
  clump           | "Clumps"      | "Branching growths with patches still free"
  dead_end        | "Dead ends"   | "No free patch that any tile matches"
  loose           | "Loose tiles" | "Not joined to anything"
}

pub data Card { shape: Shape, copies: Size }
pub fn Card.tiles(self) -> Int { @copies * @shape.size() }

pub data Section { key verdict: Verdict, cards: List<Card> = [] }
pub fn Section.tiles(self) -> Int { @cards.sum(card => card.tiles()) }

pub data Report { sections: List<Section> = Verdict.all.map(verdict => Section { verdict }) }

pub fn Report.tiles(self) -> Int { @sections.sum(section => section.tiles()) }

// The percentage of the tiles that are in finished targets, rounded down.
pub fn Report.percent_finished(self) -> Int {
  @sections[Int(Verdict.finished)].tiles() * 100 / max(@tiles(), 1)
}

// In each section, the shapes that hold the most tiles come first.
pub fn Report.of(shelf: Shelf, joins: Joins, design: Design, target: Shape?) -> Report {
  var report = Report {}
  for shape, copies in shelf {
    verdict = judge(shape, copies.flat_map(tiles => tiles), joins, design, target)
    report.sections[Int(verdict)].cards.push(Card { shape, copies: copies.size })
  }

  for edit section in report.sections { section.cards.sort_by(card => (-card.tiles(), card.shape)) }
  report
}

// A shape is listed just once, so its copies are judged together, by all of their tiles.
fn judge(shape: Shape, tiles: [Size], joins: Joins, design: Design, target: Shape?) -> Verdict {
  if target is some(wanted) and shape == wanted { return :finished }
  if shape.size() == 1 { return :loose }
  if not tiles.any(tile => is_open(tile, joins, design)) { return :dead_end }
  if target is some(wanted) and shape.is_part_of(wanted) { return :promising }
  if tiles.all(tile => join_count(tile, joins) <= 2) { :chain } else { :clump }
}

fn is_open(tile: Size, joins: Joins, design: Design) -> Bool {
  for edge in 0..most_sides {
    if joins.free_patch(site_at(tile, edge)) is some(patch) and design.has_partner_for(patch) {
      return true
    }
  }

  false
}

fn join_count(tile: Size, joins: Joins) -> Int {
  joins.partners[site_at(tile, 0)..site_at(tile + 1, 0)].count(partner => partner is not none)
}

// Keeps the cards where an earlier report had them, so that they don't dodge a pointer.
pub fn Report.keep_order_of(edit self, earlier: Report) {
  for at, edit section in @sections {
    var places = Map<Shape, Int>()
    for place, card in earlier.sections[at].cards { places[card.shape] = place }
    section.cards.sort_by(card => places.get(card.shape) else places.size)
  }
}
