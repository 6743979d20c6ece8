// The canvas that shows the bath.
import browser
import vectors { vec2 }
import extra/gestures
import extra/zoomable/buttons
import ../state/screen

pub view BathView() {
  var pointers = gestures.Pointers.new()

  fn drag(event: PointerEvent) {
    motion = @pointers.move(event) else return
    screen.follow(motion, vec2(event.width, event.height))
  }

  <section class="bath" aria-label="Bath">
    <canvas
      role="img"
      aria-label="A warm bath full of tiles, which jostle and snap together."
      on.mount={screen.attach(element)}
      on.pointerdown={@pointers.press(event)}
      on.pointermove={drag(event)}
      on.pointerup={@pointers.lift(event)}
      on.pointercancel={@pointers.cancel(event)}
      on.wheel.prevent={screen.follow(
        gestures.wheel(event, always_zooms: true),
        vec2(event.width, event.height),
      )}
    ></canvas>
    <div class="zoom">
      <buttons.Buttons
        can_zoom_in={screen.lens.can_zoom_in()}
        can_zoom_out={screen.lens.can_zoom_out()}
        on.zoom={screen.zoom(value)}
      />
    </div>
    if screen.has_gpu == false {
      <p class="no-gpu">
        "This browser has no WebGPU, so the bath can't be drawn. The shelf still shows what forms."
      </p>
    }
  </section>
}
