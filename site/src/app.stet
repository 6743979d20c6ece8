// The page: the workbench, the bath and the shelf, side by side.
import site
import widgets/tabs
import widgets/toasts
import widgets/tooltips
import ./views/bath_view { BathView }
import ./views/closer_look { CloserLook }
import ./views/editor { Editor }
import ./views/goal { Goal, PuzzleTabs }
import ./views/shelf_panel { ShelfPanel }
import ./state/picked
import ./state/workbench

const config = site.Config { wasm: ["site/src/lab"] }

view Page() {
  <main class="dark">
    <header class="top">
      <h1>"Keys " <i>"looking for"</i> " Locks"</h1>
      <PuzzleTabs/>
    </header>
    <tabs.Panel id="puzzles" class="room">
      <aside class="panel bench" aria-label="Workbench">
        <Goal/>
        <Editor key={workbench.puzzle}/>
      </aside>
      <BathView/>
      <ShelfPanel/>
      if picked.card is some(card) { <CloserLook key={card.shape} card={card}/> }
    </tabs.Panel>
    <toasts.ToastList/>
    <tooltips.Tooltips/>
  </main>
}
