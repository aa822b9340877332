import ./progress { finished }
import ./stage { Stage }

view Page() {
  <main class="dark">
    <header><h1>"The Noodle Window"</h1></header>
    <Stage/>
    <footer>
      <input
        type="range"
        aria-label="Folds"
        min="0"
        max={finished}
        step="0.01"
        value={stage.progress}
        on.input={stage.move_to(value)}
      />
    </footer>
  </main>
}
