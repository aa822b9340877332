import site
import widgets/dialog
import widgets/toasts
import widgets/tooltips
import ./caption { tab_title }
import ./controls { Menu, ShowControls }
import ./focus
import ./help { Help }
import ./keys
import ./paintbox { Paintbox }
import ./stage { Stage }
import ./studio
import ./workshop

const config = site.Config { base: "./", wasm: ["site/src/pair"] }

view Page() {
  <title>{tab_title(workshop.show.progress, workshop.recipe)}</title>
  <main
    class="dark"
    on.keydown={
      focus.note_key(event)
      keys.press(event)
    }
    on.pointerdown={focus.note_press(event.handle)}
    on.focusin={focus.note_move(event.handle)}
  >
    <header><h1>"The Noodle Window"</h1><Help/><Menu/></header>
    <Stage/>
    <footer>
      if studio.is_open { <Paintbox/> } else { <ShowControls/> }
    </footer>
    <dialog.ConfirmDialog/>
    <toasts.ToastList/>
    <tooltips.Tooltips/>
  </main>
}
