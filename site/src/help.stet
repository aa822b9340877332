// A button that explains the trick and lists the keys.
import icons { Icon }
import widgets/dialog { Dialog }
import widgets/shortcuts
import ./keys { paint_commands, show_commands }
import ./tool { Tool }

const all_commands = show_commands + paint_commands

pub view Help() {
  var is_open = false

  <button
    class="small ghost icon"
    aria-label="How it works"
    data-tip="How it works"
    on.click={@is_open = true}
  >
    <Icon name={icons.info}/>
  </button>
  if @is_open {
    <Dialog aria-label="How it works" on.close={@is_open = false}>
      <div class="stack">
        <h2 tabindex="-1" autofocus>"The picture is there all along"</h2>
        <p>
          "Each fold stretches a noodle to twice its length and lays one half beside the other. "
          "After nine folds, flecks that began far apart lie side by side. "
          "These noodles were made by unfolding a window, so folding them brings it back."
        </p>
        <h3>"The paintbox"</h3>
        for tool in Tool.all {
          <p><strong>{tool.label}</strong>" "<Explanation tool={tool}/></p>
        }
        <h3>"Keys"</h3>
        <shortcuts.Sheet commands={all_commands}/>
        <button on.click={@is_open = false}>"Close"</button>
      </div>
    </Dialog>
  }
}

view Explanation(tool: Tool) {
  match tool {
    :brush => "paints a ribbon of glass wherever you drag."
    :shape => "closes the outline that you drag, and fills it with glass."
    :words => {
      "makes leaded capitals of up to 60 characters that you type, and <3 makes a heart. "
      "Press the glass to move them, or use Up and Down, and then press Enter to place them."
    }
    :remove => "takes off the topmost stroke, shape or words that you press."
  }
}
