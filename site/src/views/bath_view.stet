// The canvas that shows the bath.
import browser
import icons { Icon }
import page
import vectors { vec2 }
import extra/gestures
import extra/zoomable/buttons
import ../rules/point { Vec }
import ../rules/report { Card }
import ../state/controls
import ../state/screen
import ../state/session
import ./sketch { Sketch }
import ./toolbar { Toolbar }
import ./words

// A tool that's held any longer is being used, and picks nothing.
const longest_tap_ms = 350.0

fn size_of(event: PointerEvent) -> Vec { vec2(event.width, event.height) }

fn point_under(event: PointerEvent) -> Vec {
  screen.lens.point_under(vec2(event.x, event.y), size_of(event))
}

fn card_under(event: PointerEvent) -> Card? {
  session.latest.card_with(try screen.tile_at(point_under(event)))
}

pub view BathView() {
  var pointers = gestures.Pointers.new()
  var pressed_since = 0.0
  var is_space_down = false

  // One pointer holds the tool, and a second puts it away to pinch.
  fn hold_tool(event: PointerEvent) {
    controls.press(if @pointers.count() == 1 { point_under(event) } else { none })
  }

  // Any button but the main one is the browser's.
  fn press(event: PointerEvent) {
    if event.button != 0 { return }
    @pointers.press(event)
    @pressed_since = event.time_stamp
    hold_tool(event)
  }

  fn drag(event: PointerEvent) {
    motion = @pointers.move(event) else return
    hold_tool(event)
    if controls.tool is none or motion.pointer_count > 1 { screen.follow(motion, size_of(event)) }
  }

  fn lift(event: PointerEvent) {
    controls.press(none)
    has_used_tool = controls.tool is not none and event.time_stamp - @pressed_since > longest_tap_ms
    if @pointers.lift(event) and not has_used_tool { session.pick(card_under(event)) }
  }

  // Space holds the tool in the middle of the view.
  fn set_space(is_down: Bool) {
    @is_space_down = is_down
    controls.press(if is_down { screen.lens.view.center } else { none })
  }

  fn move_by_key(event: KeyEvent) {
    box = page.rect("#bath") else panic("the bath has the focus")
    motion = gestures.key(event, box.width, box.height) else return
    event.prevent_default()
    screen.follow(motion, vec2(box.width, box.height))
    if @is_space_down { controls.press(screen.lens.view.center) }
  }

  <section id="bath" class="bath" aria-label="Bath">
    <canvas
      role="application"
      tabindex="0"
      aria-describedby="bath-keys"
      aria-label="A warm bath full of tiles, which jostle and snap together."
      on.mount={screen.attach(element)}
      on.pointerdown={press(event)}
      on.pointermove={drag(event)}
      on.pointerup={lift(event)}
      on.pointercancel={
        @pointers.cancel(event)
        controls.press(none)
      }
      on.wheel.prevent={screen.follow(gestures.wheel(event, always_zooms: true), size_of(event))}
      on.keydown={move_by_key(event)}
      on.keydown.space.prevent={set_space(true)}
      on.keyup={if event.key == " " { set_space(false) }}
      on.blur={set_space(false)}
    ></canvas>
    <p id="bath-keys" class="keys">
      "Arrows move the view. Hold Space to use the tool in its middle."
    </p>
    <div class="zoom">
      <buttons.Buttons
        can_zoom_in={screen.lens.can_zoom_in()}
        can_zoom_out={screen.lens.can_zoom_out()}
        on.zoom={screen.zoom(value)}
      />
    </div>
    if session.picked_card is some(card) { <Caption card={card}/> }
    <Toolbar/>
    if screen.has_gpu == false {
      <p class="no-gpu">
        "This browser has no WebGPU, so the bath can't be drawn. The shelf still shows what forms."
      </p>
    }
  </section>
}

view Caption(card: Card) {
  <div class="caption verdict-{card.verdict.name}">
    <Sketch shape={card.shape}/>
    <p><b>{words.tally(card)}</b><span>{card.verdict.meaning}</span></p>
    <button class="icon ghost" aria-label="Light everything" on.click={session.pick(none)}>
      <Icon name={icons.x}/>
    </button>
  </div>
}
