// The builds of the shape that's picked.
import ../rules/layout { Layout }
import ../rules/report { Card }
import ../state/picked
import ../state/screen
import ../state/session
import ../state/workbench
import ./build_drawing { BuildDrawing }
import ./held_panel { HeldPanel }
import ./words

pub view CloserLook(card: Card) {
  <HeldPanel panel={:closer_look} id="closer-look" class="closer-look" aria-label="A closer look">
    <header>
      <h2>"A closer look"</h2>
      <p class="count">{card.builds.size.with_noun("build", "builds")}</p>
    </header>
    <div class="builds">
      for build in picked.builds {
        <BuildButton
          layout={build.layout}
          copies={build.copies.size}
          prospects={words.prospects(build.outlook, card.verdict, workbench.puzzle)}
        />
      }
    </div>
    used_up = card.kinds_used_up(session.design_in_bath)
    if not used_up.is_empty() { <p class="used-up">{words.none_left(used_up)}</p> }
  </HeldPanel>
}

view BuildButton(layout: Layout, copies: Size, prospects: [Text]) {
  // Each report brings a new copy of the same layout, which mustn't redraw a whole crystal.
  live steady = layout
  live makeup = words.makeup(@steady, session.design_in_bath)
  live is_chosen = picked.chosen == layout

  fn toggle() {
    if @is_chosen { return picked.choose(none) }
    picked.choose(layout)
    screen.look_at(picked.card?.build_for(layout)?.copies else [])
  }

  figure = copies.with_noun("copy", "copies")

  <button
    class="plain build"
    aria-label="{figure}. {prospects.join(". ")}. {@makeup}"
    aria-pressed={@is_chosen}
    on.click={toggle()}
  >
    <span class="facts">
      <b>{figure}</b>
      for prospect in prospects { <span>{prospect}</span> }
    </span>
    <BuildDrawing layout={@steady} design={session.design_in_bath}/>
  </button>
}
