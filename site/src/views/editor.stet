// The controls that change the design, and pour it or try it.
import icons { Icon }
import ../rules/design { Strength, most_kinds }
import ../rules/form { Form }
import ../rules/patch { Glue }
import ../rules/piece { Piece }
import ../rules/shape { Shape }
import ../state/session
import ../state/workbench
import ./kind_card { KindCard }
import ./sketch { Sketch }

pub view Editor() {
  var glue = Glue.all.first_where(used => workbench.draft.uses_glue(used)) else Glue.red

  <Glues in_hand={edit @glue}/>
  <div class="kinds">
    for index, kind in workbench.draft.kinds key index {
      <KindCard index={index} kind={kind} glue={@glue}/>
    }
    if workbench.draft.kinds.size < most_kinds { <NewKind/> }
  </div>
  <p class="tip">"Press an edge for a key, again for a lock, and again to clear it."</p>
  <footer>
    <p id="needs-pour" role="status">
      if session.needs_pour { "This change needs a new pour." }
    </p>
    <button
      class="icon"
      aria-label="Undo"
      data-tip="Undo"
      disabled={not workbench.can_undo}
      on.click={workbench.undo_change()}
    >
      <Icon name={icons.undo_2}/>
    </button>
    is_new = workbench.draft != session.design_in_bath
    // With `disabled`, pressing this would lose the focus.
    <button
      class="try"
      aria-describedby="needs-pour"
      aria-disabled={not session.can_try}
      on.click={session.try_in_bath()}
    >
      "Try in this bath"
    </button>
    <button class="pour" class.primary={is_new} on.click={session.pour()}>
      if is_new { "Pour this design" } else { "Pour again" }
    </button>
  </footer>
}

view Glues(edit in_hand: Glue) {
  <div class="glues">
    <div class="pots" role="group" aria-label="Glue in hand">
      for glue in Glue.all {
        <button
          class="plain pot glue-{glue.name}"
          aria-label="{glue.name} glue"
          data-tip="{glue.name} glue"
          aria-pressed={glue == @in_hand}
          on.click={@in_hand = glue}
        ></button>
      }
    </div>
    held = @in_hand
    <div
      class="segmented glue-{held.name}"
      role="group"
      aria-label="Strength of the {held.name} glue"
    >
      for strength in Strength.all {
        <button
          class="small"
          data-tip="The {held.name} glue melts near {strength.melting_point} °C"
          aria-pressed={workbench.draft.strength(held) == strength}
          on.click={workbench.change((edit design) => design.strengths[Int(held)] = strength)}
        >
          {strength.name}
        </button>
      }
    </div>
  </div>
}

view NewKind() {
  <div class="new-kind">
    <span>"Add a tile"</span>
    for form in Form.all {
      <button
        class="plain"
        aria-label="Add a {form.name}"
        on.click={workbench.change((edit design) => design.add_kind(form))}
      >
        <Sketch shape={Shape.of([Piece { form }])}/>
      </button>
    }
  </div>
}
