// A button that explains the trick and lists the keys.
import icons { Icon }
import widgets/dialog { Dialog }
import widgets/shortcuts
import ./keys { paint_commands, show_commands }

const all_commands = show_commands + paint_commands

pub view Help() {
  var is_open = false

  <button
    class="small ghost icon"
    aria-label="How it works"
    data-tip="How it works"
    on.click={@is_open = true}
  >
    <Icon name={icons.info}/>
  </button>
  if @is_open {
    <Dialog aria-label="How it works" on.close={@is_open = false}>
      <div class="stack">
        <h2>"The picture is there all along"</h2>
        <p>
          "Each fold stretches a noodle to twice its length and lays one half beside the other. "
          "After nine folds, flecks that began far apart lie side by side. "
          "These noodles were made by unfolding a window, so folding them brings it back."
        </p>
        <shortcuts.Sheet commands={all_commands}/>
        <button on.click={@is_open = false}>"Close"</button>
      </div>
    </Dialog>
  }
}
