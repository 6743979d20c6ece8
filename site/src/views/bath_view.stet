// The canvas that shows the bath.
import browser
import icons { Icon }
import page
import vectors { vec2 }
import extra/gestures
import extra/zoomable/buttons
import ../rules/point { Vec }
import ../rules/report { Card }
import ../state/controls
import ../state/picked
import ../state/screen
import ../state/session
import ./sketch { Sketch }
import ./toolbar { Toolbar }
import ./words

fn size_of(event: PointerEvent) -> Vec { vec2(event.width, event.height) }

fn point_under(event: PointerEvent) -> Vec {
  screen.lens.point_under(vec2(event.x, event.y), size_of(event))
}

pub view BathView() {
  var pointers = gestures.Pointers.new()

  // Any button but the main one is the browser's.
  fn press(event: PointerEvent) {
    if event.button != 0 { return }
    @pointers.press(event)
    controls.land(:pointer(event.id), point_under(event), event.time_stamp)
  }

  fn drag(event: PointerEvent) {
    motion = @pointers.move(event) else return
    controls.move(:pointer(event.id), point_under(event), vec2(motion.dx, motion.dy))
    is_pinch = controls.press.purpose == :pinch and motion.pointer_count > 1
    if controls.tool is none or is_pinch { screen.follow(motion, size_of(event)) }
  }

  fn lift(event: PointerEvent) {
    may_pick = controls.lift(:pointer(event.id), event.time_stamp)
    if @pointers.lift(event) and may_pick {
      session.pick_tile(screen.tile_at_or_near(point_under(event)))
    }
  }

  // Space holds the tool in the middle of the view.
  fn press_space(event: KeyEvent) {
    if not event.repeat {
      controls.land(:space, screen.lens.view.center, event.time_stamp)
    }
  }

  fn move_by_key(event: KeyEvent) {
    box = page.rect("#bath") else panic("the bath has the focus")
    motion = gestures.key(event, box.width, box.height) else return
    event.prevent_default()
    screen.follow(motion, vec2(box.width, box.height))
    controls.move(:space, screen.lens.view.center, vec2(motion.dx, motion.dy))
  }

  <section id="bath" class="bath" aria-label="Bath">
    <canvas
      role="application"
      tabindex="0"
      aria-describedby="bath-keys"
      aria-label="A warm bath full of tiles, which jostle and snap together."
      on.mount={screen.attach(element)}
      on.pointerdown={press(event)}
      on.pointermove={drag(event)}
      on.pointerup={lift(event)}
      on.pointercancel={
        @pointers.cancel(event)
        controls.cancel(:pointer(event.id))
      }
      on.wheel.prevent={screen.follow(gestures.wheel(event, always_zooms: true), size_of(event))}
      on.keydown={move_by_key(event)}
      on.keydown.space.prevent={press_space(event)}
      on.keyup={if event.key == " " { controls.cancel(:space) }}
      on.blur={
        controls.cancel(:space)
        controls.put_tool_away()
      }
    ></canvas>
    <p id="bath-keys" class="keys">
      "Arrows move the view. Hold Space to use the tool in its middle."
    </p>
    <div class="zoom">
      <buttons.Buttons
        can_zoom_in={screen.lens.can_zoom_in()}
        can_zoom_out={screen.lens.can_zoom_out()}
        on.zoom={screen.zoom(value)}
      />
    </div>
    if picked.card is some(card) { <Caption card={card}/> }
    <Toolbar/>
    if screen.has_gpu == false {
      <p class="no-gpu">
        "This browser has no WebGPU, so the bath can't be drawn. The shelf still shows what forms."
      </p>
    }
  </section>
}

view Caption(card: Card) {
  <div class="caption verdict-{card.verdict.name}">
    <Sketch shape={card.shape}/>
    <p><b>{words.tally(card)}</b><span>{card.verdict.meaning}</span></p>
    <button class="icon ghost" aria-label="Light everything" on.click={picked.pick(none)}>
      <Icon name={icons.x}/>
    </button>
  </div>
}
