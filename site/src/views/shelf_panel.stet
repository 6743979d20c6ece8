// The live shelf.
import ../rules/report { Card, Section }
import ../state/holding { Place }
import ../state/picked
import ../state/reports
import ../state/screen
import ../state/session
import ./held_panel { HeldPanel }
import ./sketch { Sketch }
import ./trend { Trend }
import ./words

const cards_at_first = 8
const cards_per_press = 40

pub view ShelfPanel() {
  live shape_count = reports.latest.sections.sum(section => section.cards.size)

  <HeldPanel panel={:shelf} class="panel shelf" role="complementary" aria-label="Shelf">
    <header>
      <h2>"Shelf"</h2>
      <p class="total">
        "{reports.latest.tiles().with_commas()} tiles in {@shape_count.with_noun("shape", "shapes")}"
      </p>
    </header>
    if session.is_hopeless {
      <p class="hopeless" role="alert">"This design can never make the target."</p>
    }
    <Trend/>
    <p class="may-miss">"A shape without ∞ may still be endless."</p>
    for section in reports.latest.sections {
      if not section.cards.is_empty() { <Row section={section}/> }
    }
  </HeldPanel>
}

view Row(section: Section) {
  var room = cards_at_first

  fn make_room(cards: Int) {
    holding.keep_place()
    @room = cards
  }

  // The button for the rest takes the last place, unless the keyboard is on the card that's there.
  last_place = Place { verdict: section.verdict, index: @room - 1, is_card: true }
  is_last_folded = section.cards.size > @room and holding.place != last_place
  shown = if is_last_folded { @room - 1 } else { min(section.cards.size, @room) }
  rest = section.cards[shown..]

  <section class="verdict-{section.verdict.name}">
    <header data-tip={section.verdict.meaning}>
      <h3>{section.verdict.title}</h3>
      if @room > cards_at_first {
        <button class="link" on.click={make_room(cards_at_first)}>"Show fewer"</button>
      }
      <span class="figures">
        <span class="tiles">{section.tiles().with_noun("tile", "tiles")}</span>
        <span class="dot">" · "</span>
        <span class="endless-tiles">"{section.endless_tiles().with_commas()} found endless"</span>
      </span>
    </header>
    <div class="cards">
      for card in section.cards[..shown] key card.shape { <ShapeCard card={card}/> }
      if not rest.is_empty() {
        <button class="plain rest" on.click={make_room(@room + cards_per_press)}>
          <b>"{rest.size} more"</b>
          <span>"{rest.sum(card => card.tiles()).with_commas()} tiles"</span>
        </button>
      }
    </div>
  </section>
}

// The closer look takes room from the shelf, which mustn't hide the card. In a narrow window it's
// below the bath, and so may be far from the card.
action show_closer_look() {
  restart if running

  await next_draw()
  Window.scroll_into_view("picked-card")
  Window.scroll_into_view("closer-look")
}

view ShapeCard(card: Card) {
  live is_picked = picked.shape == card.shape

  fn toggle() {
    if @is_picked { return picked.pick(none) }
    picked.pick(card)
    screen.look_at(card.copies)
    show_closer_look()
  }

  <button
    id={if @is_picked { "picked-card" } else { none }}
    class="plain shape"
    aria-label={words.card_label(card)}
    aria-pressed={@is_picked}
    on.click={toggle()}
  >
    <Sketch shape={card.shape}/>
    <span><b>"{card.copies.size}"</b>" × {card.shape.size()}"</span>
    if words.some_can_finish(card) is some(count) { <small>"{count} can finish"</small> }
    if card.endless_copies() > 0 { <span class="endless">"∞"</span> }
  </button>
}
