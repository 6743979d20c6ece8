// Help for a player who's stuck: a hint and a solution for a puzzle, and recipes for free play.
import widgets/dialog
import ../rules/design { Design }
import ../rules/recipes { Recipe }
import ../state/controls
import ../state/session
import ../state/workbench
import ./words

fn adopt_and_pour(design: Design, celsius: Int = controls.usual_celsius) {
  workbench.adopt(design)
  controls.set_celsius(celsius)
  session.pour()
}

pub view Hint() {
  var is_open = false

  fn close_and_pour(design: Design) {
    @is_open = false
    adopt_and_pour(design)
  }

  fn show(solution: Design) {
    workbench.mark_seen()
    close_and_pour(solution)
  }

  <button class="link" on.click={@is_open = true}>"Hint"</button>
  if @is_open {
    <dialog.Dialog aria-label="A hint" on.close={@is_open = false}>
      <h2>"A hint for the {workbench.puzzle.name}"</h2>
      <p>{words.hint(workbench.puzzle)}</p>
      <p id="solution-cost" class="muted">
        "Reading this hint costs nothing. But once you've been shown a solution, every further star "
        "in this puzzle is a helped star ({words.helped_star}), whatever your design, and that can't be "
        "undone. The stars that you already have stay your own."
      </p>
      <footer>
        <button on.click={close_and_pour(workbench.puzzle.first_try())}>"Start over"</button>
        if workbench.puzzle.solution() is some(solution) {
          <button aria-describedby="solution-cost" on.click={show(solution)}>
            "Show me a solution"
          </button>
        }
        <button class="primary" autofocus on.click={@is_open = false}>"Let me try"</button>
      </footer>
    </dialog.Dialog>
  }
}

pub view Recipes() {
  <div class="row recipes" role="group" aria-label="Recipes">
    for recipe in Recipe.all {
      <button class="small" on.click={adopt_and_pour(recipe.design(), recipe.celsius)}>
        {recipe.title}
      </button>
    }
    <button class="small" on.click={adopt_and_pour(recipes.surprise(Random.below(1_000_000)))}>
      "Surprise me"
    </button>
  </div>
}
