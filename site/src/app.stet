// The page: the workbench, the bath and the shelf, side by side.
import site
import widgets/tooltips
import ./views/bath_view { BathView }
import ./views/shelf_panel { ShelfPanel }

const config = site.Config { wasm: ["site/src/lab"] }

view Page() {
  <main class="dark">
    <BathView/>
    <ShelfPanel/>
    <tooltips.Tooltips/>
  </main>
}
