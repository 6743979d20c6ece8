// The shape that she has picked, and the build of it that she has chosen.
import ../rules/builds { Build }
import ../rules/layout { Layout }
import ../rules/order
import ../rules/report { Card }
import ../rules/shape { Shape }
import ./holding
import ./reports

// The shape that's lit up in the bath, for as long as any copy of it lasts.
pub var shape: Shape? = none
pub live card = reports.latest.card_for(@shape)

// That shape's builds, in the order in which they're shown.
pub var builds = List<Build>()

// If she has chosen one of those, only its copies are lit, for as long as any lasts.
pub var chosen: Layout? = none

pub fn pick(wanted: Card?) {
  @shape = wanted?.shape
  @builds = wanted?.builds else []

  // A closer look that goes from under the pointer never hears it leave.
  holding.hear_pointer_leave(:closer_look)
  choose(none)
}

// It takes a report to light the tiles.
pub fn choose(layout: Layout?) {
  @chosen = layout
  reports.make_due()
}

pub fn forget_chosen() { @chosen = none }

// Call this after each report. It lets go of a shape or a build that has no copy left.
pub fn follow_report() {
  latest = @card else {
    @shape = none
    @chosen = none
    return
  }

  if latest.build_for(@chosen) is none { @chosen = none }
  var fresh = copy latest.builds
  if holding.is_held(:closer_look) { order.keep(edit fresh, @builds, build => build.layout) }
  @builds = fresh
}
