// What it means for a report to be true, and what follows for the page.
part of report

// All that a reader of the shelf relies on, apart from the verdicts.
pub spec fn Report.is_true_to(self, joins: Joins, pieces: [Piece]) -> Bool {
  @shows_each_tile_once(joins.tile_count())
    and @has_true_cards(joins, pieces)
    and @has_one_card_per_shape()
    and @is_filed_by_verdict()
}

spec fn Report.shows_each_tile_once(self, tile_count: Size) -> Bool {
  @tiles_shown() == tile_count and every tile in 0..tile_count { @times_shown(tile) == 1 }
}

spec fn Report.has_true_cards(self, joins: Joins, pieces: [Piece]) -> Bool {
  every section in @sections {
    every card in section.cards { are_copies_of(card.shape, card.copies, joins, pieces) }
  }
}

spec fn Report.has_one_card_per_shape(self) -> Bool {
  every shape: Shape { @cards_with(shape) <= 1 }
}

spec fn Report.cards_with(self, shape: Shape) -> Int {
  @sections.sum(section => section.cards.sum(card => Int(card.shape == shape)))
}

proof fn distinct_shapes_count_once(cards: [Card], shape: Shape) {
  require cards.all_distinct(card => card.shape)
  claim cards.sum(card => Int(card.shape == shape)) <= 1
}

proof fn same_copies_count_alike(cards: [Card], lists: [List<Assembly>]) {
  require cards.size == lists.size and every at, card in cards { card.copies == lists[at] }
  claim every tile: Size {
    cards.sum(card => times_listed(card.copies, tile))
      == lists.sum(copies => times_listed(copies, tile))
  }

  claim cards.sum(card => card.copies.sum(tiles => tiles.size))
    == lists.sum(copies => copies.sum(tiles => tiles.size))

  if cards.size > 0 {
    same_copies_count_alike(cards[..cards.size - 1], lists[..cards.size - 1])
  }
}

spec fn Report.is_filed_by_verdict(self) -> Bool {
  @sections.size == Verdict.all.size and every at, section in @sections {
    Int(section.verdict) == at and every card in section.cards { card.verdict == section.verdict }
  }
}

pub spec fn Report.has_true_builds(
  self,
  pieces: [Piece],
  kinds: [Size],
  forecast: Forecast,
) -> Bool {
  every section in @sections {
    every card in section.cards { card.has_true_builds(pieces, kinds, forecast) }
  }
}

spec fn Card.has_true_builds(self, pieces: [Piece], kinds: [Size], forecast: Forecast) -> Bool {
  are_builds_of(@builds, @copies, kinds, pieces, forecast)
}

pub spec fn Report.has_right_verdicts(
  self,
  joins: Joins,
  pieces: [Piece],
  kinds: [Size],
  forecast: Forecast,
) -> Bool {
  every section in @sections {
    every card in section.cards { card.has_right_verdict(joins, pieces, kinds, forecast) }
  }
}

// This takes `outlook`, `join_count` and `is_part_of` on trust. Tests compare them with a model.
spec fn Card.has_right_verdict(
  self,
  joins: Joins,
  pieces: [Piece],
  kinds: [Size],
  forecast: Forecast,
) -> Bool {
  opaque

  target = forecast.target
  is_unfinished = @shape != target and @shape.size() != 1
  can_grow = any tiles in @copies { outlook_of(tiles, kinds, pieces, forecast).can_grow }

  can_finish = any tiles in @copies { outlook_of(tiles, kinds, pieces, forecast).can_finish }

  is_part = target is some(wanted) and @shape.is_part_of(wanted)
  branches = any tiles in @copies {
    any tile in tiles { join_count(tile, joins) >= 3 }
  }

  match @verdict {
    :finished => @shape == target
    :loose => @shape != target and @shape.size() == 1
    :dead_end => is_unfinished and not can_grow
    :promising => is_unfinished and can_grow and is_part and can_finish
    :false_start => is_unfinished and can_grow and is_part and not can_finish
    :clump => is_unfinished and can_grow and not is_part and branches
    :chain => is_unfinished and can_grow and not is_part and not branches
  }
}

spec fn Card.is_right(
  self,
  joins: Joins,
  pieces: [Piece],
  kinds: [Size],
  forecast: Forecast,
) -> Bool {
  are_copies_of(@shape, @copies, joins, pieces)
    and @has_true_builds(pieces, kinds, forecast)
    and @has_right_verdict(joins, pieces, kinds, forecast)
}

pub spec fn Report.times_shown(self, tile: Size) -> Int {
  @sections.sum(section => section.cards.sum(card => times_listed(card.copies, tile)))
}

// These count the tiles one by one, where the page's figures multiply.
spec fn Card.tiles_shown(self) -> Int { @copies.sum(tiles => tiles.size) }
spec fn Section.tiles_shown(self) -> Int { @cards.sum(card => card.tiles_shown()) }
pub spec fn Report.tiles_shown(self) -> Int { @sections.sum(section => section.tiles_shown()) }

spec fn Card.has_equal_copies(self) -> Bool {
  every tiles in @copies { tiles.size == @shape.size() }
}

spec fn Section.has_equal_copies(self) -> Bool {
  every card in @cards { card.has_equal_copies() }
}

spec fn Report.has_equal_copies(self) -> Bool {
  every section in @sections { section.has_equal_copies() }
}

// Each figure that the page prints is the number of tiles that are really there.
pub proof fn figures_count_the_tiles(report: Report, joins: Joins, pieces: [Piece]) {
  require report.is_true_to(joins, pieces)
  claim if report.tiles() returns total { total == joins.tile_count() }
  claim every section in report.sections {
    if section.tiles() returns figure { figure == section.tiles_shown() }
  }

  claim every section in report.sections {
    every card in section.cards {
      if card.tiles() returns figure { figure == card.tiles_shown() }
    }
  }

  claim if joins.tile_count() > 0 and report.percent_finished() returns percent {
    percent == report.sections[Int(Verdict.finished)].tiles_shown() * 100 / joins.tile_count()
  }

  claim if report.percent_finished() returns percent { 0 <= percent <= 100 }

  prove report.has_equal_copies()
}

// A card's figures for its copies count those that have that outlook, taken one by one.
pub proof fn figures_count_the_copies(
  card: Card,
  pieces: [Piece],
  kinds: [Size],
  forecast: Forecast,
) {
  require card.has_true_builds(pieces, kinds, forecast)
  claim if card.copies_that_can_finish() returns figure {
    figure == card.copies.count(tiles => outlook_of(tiles, kinds, pieces, forecast).can_finish)
  }

  claim if card.endless_copies() returns figure {
    figure == card.copies.count(tiles => outlook_of(tiles, kinds, pieces, forecast).is_endless)
  }

  builds_count_their_copies(
    card.builds,
    card.copies,
    kinds,
    pieces,
    forecast,
    outlook => outlook.can_finish,
  )
  builds_count_their_copies(
    card.builds,
    card.copies,
    kinds,
    pieces,
    forecast,
    outlook => outlook.is_endless,
  )
}

// Each section has the cards that it had, in any order.
spec fn Report.is_reordering_of(self, other: Report) -> Bool {
  @sections.size == other.sections.size and every at, section in @sections {
    section.verdict == other.sections[at].verdict
      and is_permutation(section.cards, other.sections[at].cards)
  }
}

pub proof fn reordering_keeps_a_report_true(
  before: Report,
  after: Report,
  joins: Joins,
  pieces: [Piece],
) {
  require before.is_true_to(joins, pieces) and after.is_reordering_of(before)
  claim after.is_true_to(joins, pieces)

  reordering_keeps_a_sum(before, after, card => card.tiles_shown())
  prove every tile: Size { after.times_shown(tile) == before.times_shown(tile) } by {
    reordering_keeps_a_sum(before, after, card => times_listed(card.copies, tile))
  }

  prove every shape: Shape { after.cards_with(shape) == before.cards_with(shape) } by {
    reordering_keeps_a_sum(before, after, card => Int(card.shape == shape))
  }
}

proof fn reordering_keeps_a_sum(before: Report, after: Report, measure: fn(Card) -> Int) {
  require after.is_reordering_of(before)
  claim after.sections.sum(section => section.cards.sum(measure))
    == before.sections.sum(section => section.cards.sum(measure))

  prove every at, section in after.sections {
    section.cards.sum(measure) == before.sections[at].cards.sum(measure)
  } by {
    permutation_sum(section.cards, before.sections[at].cards, measure)
  }
}
