import site
import widgets/dialog
import widgets/toasts
import widgets/tooltips
import ./controls { Menu, ShowControls }
import ./help { Help }
import ./keys
import ./paintbox { Paintbox }
import ./stage { Stage }
import ./studio

const config = site.Config { base: "./", wasm: ["site/src/pair"] }

view Page() {
  <main class="dark" on.keydown={keys.press(event)}>
    <header><h1>"The Noodle Window"</h1><Help/><Menu/></header>
    <Stage/>
    <footer>
      if studio.is_open { <Paintbox/> } else { <ShowControls/> }
    </footer>
    <dialog.ConfirmDialog/>
    <toasts.ToastList/>
    <tooltips.Tooltips/>
  </main>
}
