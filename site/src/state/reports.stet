// The report that the shelf shows, and when the next one is due.
import ../lab { Lab }
import ../rules/report { Report }
import ./chart
import ./controls
import ./holding
import ./picked
import ./session
import ./workbench

const seconds_between_reports = 0.4

pub var latest = Report {}

var seconds_until_due = 0.0

// Brings the next report forward to the next frame.
pub fn make_due() { @seconds_until_due = 0.0 }

// Call this on each frame, with the seconds since the last.
pub fn keep_schedule(edit bath: Lab, seconds: F64) {
  @seconds_until_due -= seconds
  if @seconds_until_due <= 0.0 { refresh_and_chart(edit bath) }
}

// A scheduled report. Only these go in the chart, so that a try or a tap doesn't shift it.
pub fn refresh_and_chart(edit bath: Lab) {
  refresh(edit bath)
  @seconds_until_due = seconds_between_reports
  if not controls.is_paused { chart.add_point(@latest) }
}

// Takes a report at once, and brings the shelf, what's picked and the stars up to date with it.
pub fn refresh(edit bath: Lab) {
  var fresh = bath.take_stock(picked.shape, picked.chosen)
  if holding.is_held(:shelf) { fresh.keep_order_of(@latest) }
  holding.keep_place()
  if picked.card is some(card) {
    holding.keep_place_in_builds(card.verdict, @latest.index_of(card))
  }

  @latest = fresh
  picked.follow_report()
  workbench.award_stars(session.design_in_bath, @latest.percent_finished())
}
