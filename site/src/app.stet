import site
import ./controls { Menu, ShowControls }
import ./stage { Stage }

const config = site.Config { base: "./", wasm: ["site/src/pair"] }

view Page() {
  <main class="dark">
    <header><h1>"The Noodle Window"</h1><Menu/></header>
    <Stage/>
    <footer><ShowControls/></footer>
  </main>
}
