// What it means for a card's builds to be true, and what follows for the page.
part of builds

pub spec fn outlook_of(
  assembly: [Size],
  kinds: [Size],
  pieces: [Piece],
  forecast: Forecast,
) -> Outlook {
  forecast.outlook(layout_of(assembly, kinds, pieces, forecast.design))
}

// Each build has all the copies that have its layout and no others, and no two share a layout.
pub spec fn are_builds_of(
  builds: [Build],
  copies: [Assembly],
  kinds: [Size],
  pieces: [Piece],
  forecast: Forecast,
) -> Bool {
  opaque

  builds.all_distinct(build => build.layout)
    and (every tiles in copies {
      any build in builds {
        build.layout == layout_of(tiles, kinds, pieces, forecast.design)
      }
    })
    and every build in builds { build.is_true_to(copies, kinds, pieces, forecast) }
}

spec fn Build.is_true_to(
  self,
  copies: [Assembly],
  kinds: [Size],
  pieces: [Piece],
  forecast: Forecast,
) -> Bool {
  @copies.size > 0
    and @copies
      == copies.filter(tiles => layout_of(tiles, kinds, pieces, forecast.design) == @layout)
    and @outlook == forecast.outlook(@layout)
}

// Holding the builds still only reorders them.
pub proof fn reordering_keeps_builds_true(
  before: [Build],
  after: [Build],
  copies: [Assembly],
  kinds: [Size],
  pieces: [Piece],
  forecast: Forecast,
) {
  require are_builds_of(before, copies, kinds, pieces, forecast) and is_permutation(after, before)
  claim are_builds_of(after, copies, kinds, pieces, forecast)
}

// Whatever is counted of each copy, counting it build by build gives the same.
proof fn builds_add_up(
  builds: [Build],
  copies: [Assembly],
  key: fn(Assembly) -> Layout,
  measure: fn(Assembly) -> Int,
) {
  require builds.all_distinct(build => build.layout)
  require every build in builds {
    build.copies == copies.filter(tiles => key(tiles) == build.layout)
  }

  claim builds.sum(build => build.copies.sum(measure))
    == copies.sum(tiles => if builds.any(build => build.layout == key(tiles)) {
      measure(tiles)
    } else {
      0
    })

  if builds.size > 0 {
    builds_add_up(builds[..builds.size - 1], copies, key, measure)
  }
}

// Between them, the builds have each copy as often as the card does, which is once.
pub proof fn builds_hold_each_copy_once(
  builds: [Build],
  copies: [Assembly],
  kinds: [Size],
  pieces: [Piece],
  forecast: Forecast,
  wanted: Assembly,
) {
  require are_builds_of(builds, copies, kinds, pieces, forecast)
  claim builds.sum(build => build.copies.count_of(wanted)) == copies.count_of(wanted)

  builds_add_up(
    builds,
    copies,
    tiles => layout_of(tiles, kinds, pieces, forecast.design),
    tiles => Int(tiles == wanted),
  )
}

// Adding up the builds that have some outlook counts just the copies that have it.
pub proof fn builds_count_their_copies(
  builds: [Build],
  copies: [Assembly],
  kinds: [Size],
  pieces: [Piece],
  forecast: Forecast,
  test: fn(Outlook) -> Bool,
) {
  require are_builds_of(builds, copies, kinds, pieces, forecast)
  claim builds.sum(build => if test(build.outlook) { build.copies.size } else { 0 })
    == copies.count(tiles => test(outlook_of(tiles, kinds, pieces, forecast)))

  builds_add_up(
    builds,
    copies,
    tiles => layout_of(tiles, kinds, pieces, forecast.design),
    tiles => Int(test(outlook_of(tiles, kinds, pieces, forecast))),
  )
  prove every build in builds {
    build.copies.sum(tiles => Int(test(outlook_of(tiles, kinds, pieces, forecast))))
      == if test(build.outlook) { build.copies.size } else { 0 }
  }
}
