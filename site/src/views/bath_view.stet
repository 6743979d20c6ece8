// The canvas that shows the bath.
import browser
import icons { Icon }
import page
import vectors { vec2 }
import extra/zoomable/buttons
import ../rules/point { Vec }
import ../rules/report { Card }
import ../state/hand
import ../state/picked
import ../state/screen
import ./sketch { Sketch }
import ./toolbar { Toolbar }
import ./words

fn size_of_bath() -> Vec {
  box = page.rect("#bath") else panic("the bath has the focus")
  vec2(box.width, box.height)
}

pub view BathView() {
  <section id="bath" class="bath" aria-label="Bath">
    <canvas
      role="application"
      tabindex="0"
      aria-describedby="bath-keys"
      aria-label="A warm bath full of tiles, which jostle and snap together."
      on.mount={screen.attach(element)}
      on.pointerdown={hand.pointer_down(event)}
      on.pointermove={hand.pointer_move(event)}
      on.pointerup={hand.pointer_up(event)}
      on.pointercancel={hand.pointer_cancel(event)}
      on.wheel.prevent={hand.wheel(event)}
      on.keydown={hand.move_by_key(event, size_of_bath())}
      on.keydown.space.prevent={hand.space_down(event)}
      on.keyup={if event.key == " " { hand.space_up() }}
      on.blur={hand.lose_focus()}
    ></canvas>
    <p id="bath-keys" class="keys">
      "Arrows move the view. Hold Space to use the tool in its middle."
    </p>
    <div class="zoom">
      <buttons.Buttons
        can_zoom_in={screen.lens.can_zoom_in()}
        can_zoom_out={screen.lens.can_zoom_out()}
        on.zoom={screen.zoom(value)}
      />
    </div>
    if picked.card is some(card) { <Caption card={card}/> }
    <Toolbar/>
    if screen.has_gpu == false {
      <p class="no-gpu">
        "This browser has no WebGPU, so the bath can't be drawn. The shelf still shows what forms."
      </p>
    }
  </section>
}

view Caption(card: Card) {
  <div class="caption verdict-{card.verdict.name}">
    <Sketch shape={card.shape}/>
    <p><b>{words.tally(card)}</b><span>{card.verdict.meaning}</span></p>
    <button class="icon ghost" aria-label="Light everything" on.click={picked.pick(none)}>
      <Icon name={icons.x}/>
    </button>
  </div>
}
