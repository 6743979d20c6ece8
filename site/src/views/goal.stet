// The row of puzzles, and the card that shows the chosen one's target.
import widgets/tabs
import ../rules/puzzles { Puzzle }
import ../state/reports
import ../state/session
import ../state/workbench
import ./ideas { Hint, Recipes }
import ./sketch { Sketch }
import ./words

pub view PuzzleTabs() {
  <tabs.Tabs
    id="puzzles"
    class="puzzles"
    aria-label="Puzzles"
    items={Puzzle.all}
    selected={workbench.puzzle}
    on.select={session.open(value)}
  >
    view label(puzzle) { <TabLabel puzzle={puzzle}/> }
  </tabs.Tabs>
}

view TabLabel(puzzle: Puzzle) {
  live target = puzzle.target()
  live earned = workbench.stars(puzzle)

  if @target is some(shape) { <Sketch shape={shape}/> }
  <span class="name">
    <span class="title">{puzzle.title}</span>
    if @target is not none {
      <span class="stars" role="img" aria-label={words.star_count(@earned)}>
        <b>{"★".repeat(@earned.own)}</b>
        <span class="helped">{words.helped_star.repeat(@earned.helped)}</span>
        {"☆".repeat(3 - @earned.total())}
      </span>
    }
  </span>
}

pub view Goal() {
  live target = workbench.puzzle.target()

  <section class="goal" aria-label="Target">
    if @target is some(shape) { <Sketch shape={shape}/> }
    <div class="brief">
      <h2>{workbench.puzzle.title}</h2>
      <p>{words.brief(workbench.puzzle)}</p>
    </div>
    if @target is not none { <Yield/> } else { <Recipes/> }
  </section>
}

view Yield() {
  (percent, goal) = (reports.latest.percent_finished(), workbench.puzzle.goal)
  earned = workbench.stars(workbench.puzzle)

  <div class="yield">
    <div class="track" aria-hidden="true">
      <div class="filled" style.width="{min(percent * 100 / goal, 100)}%"></div>
      for star in 1..=3 {
        is_helped = earned.own < star <= earned.total()
        <span
          class.earned={star <= earned.total()}
          class.helped={is_helped}
          style.left="{star * 100 / 3}%"
        >
          if is_helped { {words.helped_star} } else { "★" }
        </span>
      }
    </div>
    <p><b>"{percent}%"</b>" of tiles in targets · goal {goal}%"</p>
    <Hint/>
    if session.design_in_bath == workbench.puzzle.first_try() {
      <p class="first-try">"Change the design to earn stars."</p>
    }
  </div>
}
