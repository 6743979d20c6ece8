// The canvas that shows the bath.
import browser
import vectors { vec2 }
import extra/gestures
import extra/zoomable/buttons
import ../rules/point { Vec }
import ../state/controls
import ../state/screen
import ./toolbar { Toolbar }

fn size_of(event: PointerEvent) -> Vec { vec2(event.width, event.height) }

fn point_under(event: PointerEvent) -> Vec {
  screen.lens.point_under(vec2(event.x, event.y), size_of(event))
}

pub view BathView() {
  var pointers = gestures.Pointers.new()

  // One pointer holds the tool, and a second puts it away to pinch.
  fn hold_tool(event: PointerEvent) {
    controls.press(if @pointers.count() == 1 { point_under(event) } else { none })
  }

  fn drag(event: PointerEvent) {
    motion = @pointers.move(event) else return
    hold_tool(event)
    if controls.tool is none or motion.pointer_count > 1 { screen.follow(motion, size_of(event)) }
  }

  <section class="bath" aria-label="Bath">
    <canvas
      role="img"
      aria-label="A warm bath full of tiles, which jostle and snap together."
      on.mount={screen.attach(element)}
      on.pointerdown={
        @pointers.press(event)
        hold_tool(event)
      }
      on.pointermove={drag(event)}
      on.pointerup={
        @pointers.lift(event)
        controls.press(none)
      }
      on.pointercancel={
        @pointers.cancel(event)
        controls.press(none)
      }
      on.wheel.prevent={screen.follow(gestures.wheel(event, always_zooms: true), size_of(event))}
    ></canvas>
    <div class="zoom">
      <buttons.Buttons
        can_zoom_in={screen.lens.can_zoom_in()}
        can_zoom_out={screen.lens.can_zoom_out()}
        on.zoom={screen.zoom(value)}
      />
    </div>
    <Toolbar/>
    if screen.has_gpu == false {
      <p class="no-gpu">
        "This browser has no WebGPU, so the bath can't be drawn. The shelf still shows what forms."
      </p>
    }
  </section>
}
