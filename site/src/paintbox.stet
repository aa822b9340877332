// The controls for painting.
import icons { Icon }
import ./breadth { Breadth }
import ./brush { Brush }
import ./focus { Control }
import ./glass { Hue }
import ./history
import ./palette
import ./placing
import ./studio
import ./tool { Tool }
import ./typing
import ./workshop

pub view Paintbox() {
  <div class="paintbox">
    <Tools/>
    if studio.tool == :words { <WordsField/> }
    <Swatches/>
    <div class="options">
      <Brushes/>
      <button
        class="ghost"
        aria-pressed={workshop.recipe.is_plain}
        on.click={studio.toggle_plain()}
      >
        "Plain glass"
      </button>
    </div>
    <div class="steps">
      <button
        id={Control.undo.name}
        class="ghost"
        disabled={not history.can_undo}
        on.click={studio.undo()}
      >
        "Undo"
      </button>
      <button
        id={Control.redo.name}
        class="ghost"
        disabled={not history.can_redo}
        on.click={studio.redo()}
      >
        "Redo"
      </button>
      <button class="ghost" disabled={not workshop.recipe.is_painted()} on.click={studio.wipe()}>
        "Wipe"
      </button>
    </div>
    <button class="primary fold" autofocus on.click={studio.fold_away()}>
      <Icon name={icons.fold_horizontal}/>
      "Fold it away"
    </button>
  </div>
}

view Tools() {
  <div class="segmented tools" role="group" aria-label="Tool">
    for tool in Tool.all {
      <button aria-pressed={tool == studio.tool} on.click={choose(tool)}>{tool.label}</button>
    }
  </div>
}

fn choose(tool: Tool) {
  studio.take_up(tool)
  if tool == :words { Window.focus(Control.words.name) }
}

// A browser that remembered what's typed here might suggest it to the person it's for.
view WordsField() {
  <div class="words">
    <input
      id={Control.words.name}
      aria-label="Your words"
      placeholder="Your words"
      aria-describedby="hint"
      aria-invalid={placing.draft.refusal is not none}
      autocomplete="off"
      enterkeyhint="done"
      value={typing.text}
      on.input={typing.set_text(value)}
    />
    <button on.click={_ = placing.place_words()}>"Place words"</button>
  </div>
}

view Swatches() {
  <div class="swatches" role="group" aria-label="Color">
    for hue in Hue.all {
      <button
        class="plain"
        aria-label={hue.label}
        aria-pressed={hue == palette.brush.hue}
        data-tip={hue.label}
        style.background-color="rgb({hue.red} {hue.green} {hue.blue})"
        on.click={palette.pick(Brush { ..palette.brush, hue })}
      ></button>
    }
  </div>
}

view Brushes() {
  <div class="brushes" role="group" aria-label="Size and mirror">
    for breadth in Breadth.all {
      <button
        class="ghost icon"
        aria-label={breadth.label}
        aria-pressed={breadth == palette.brush.breadth}
        data-tip={breadth.label}
        on.click={palette.pick(Brush { ..palette.brush, breadth })}
      >
        <span class="nib" style.width="{3.0 + breadth.radius / 2.0}px"></span>
      </button>
    }
    <button
      class="ghost"
      aria-pressed={palette.brush.is_mirrored}
      on.click={palette.pick(Brush { ..palette.brush, is_mirrored: not palette.brush.is_mirrored })}
    >
      "Mirror"
    </button>
  </div>
}
