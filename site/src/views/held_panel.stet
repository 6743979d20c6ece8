// A panel whose cards or builds are held still while the pointer or the keyboard is on it.
import ../state/holding { Panel }

pub view HeldPanel(panel: Panel, children: view(), ...section) {
  <section
    ...
    on.pointerenter={holding.hear_pointer_enter(panel)}
    on.pointerleave={holding.hear_pointer_leave(panel)}
    on.pointerdown={holding.hear_click()}
    on.focusin={holding.hear_focus(panel)}
    on.keydown={holding.hear_key(event)}
  >
    children()
  </section>
}
