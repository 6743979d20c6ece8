// The canvas that shows the bath.
import browser
import ../state/screen

pub view BathView() {
  <section class="bath" aria-label="Bath">
    <canvas
      role="img"
      aria-label="A warm bath full of tiles, which jostle and snap together."
      on.mount={screen.attach(element)}
    ></canvas>
    if screen.has_gpu == false {
      <p class="no-gpu">
        "This browser has no WebGPU, so the bath can't be drawn. The shelf still shows what forms."
      </p>
    }
  </section>
}
