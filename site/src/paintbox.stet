// The controls for painting.
import icons { Icon }
import ./glass { Hue }
import ./stroke { Breadth, Brush }
import ./studio
import ./tool { Tool }
import ./workshop

pub view Paintbox() {
  <Tools/>
  <Swatches/>
  <Brushes/>
  <div class="tools">
    <button class="ghost" aria-pressed={workshop.recipe.is_plain} on.click={studio.toggle_plain()}>
      "Plain glass"
    </button>
    <StepButton label="Undo" is_on={studio.can_undo} on.step={studio.take_back(value)}/>
    <StepButton label="Redo" is_on={studio.can_redo} on.step={studio.put_back(value)}/>
    <button class="ghost" disabled={not workshop.recipe.is_painted()} on.click={studio.wipe()}>
      "Wipe"
    </button>
  </div>
  <button class="primary" autofocus on.click={studio.fold_away()}>
    <Icon name={icons.fold_horizontal}/>
    "Fold it away"
  </button>
}

// Holding Enter presses a button again and again, so `on.step` says whether a press is a repeat.
view StepButton(label: Str, is_on: Bool, on.step: Bool) {
  <button
    class="ghost"
    disabled={not is_on}
    on.click={on.step(false)}
    on.keydown.enter.prevent={on.step(event.repeat)}
  >
    {label}
  </button>
}

view Tools() {
  <div class="segmented" role="group" aria-label="Tool">
    for tool in Tool.all {
      <button aria-pressed={tool == studio.tool} on.click={studio.take_up(tool)}>
        {tool.label}
      </button>
    }
  </div>
}

view Swatches() {
  <div class="swatches" role="group" aria-label="Color">
    for hue in Hue.all {
      <button
        class="plain"
        aria-label={hue.label}
        aria-pressed={hue == studio.brush.hue}
        data-tip={hue.label}
        style.background-color="rgb({hue.red} {hue.green} {hue.blue})"
        on.click={studio.pick(Brush { ..studio.brush, hue })}
      ></button>
    }
  </div>
}

view Brushes() {
  <div class="tools" role="group" aria-label="Size and mirror">
    for breadth in Breadth.all {
      <button
        class="ghost icon"
        aria-label={breadth.label}
        aria-pressed={breadth == studio.brush.breadth}
        data-tip={breadth.label}
        on.click={studio.pick(Brush { ..studio.brush, breadth })}
      >
        <span class="nib" style.width="{3.0 + breadth.radius / 2.0}px"></span>
      </button>
    }
    <button
      class="ghost"
      aria-pressed={studio.brush.is_mirrored}
      on.click={studio.pick(Brush { ..studio.brush, is_mirrored: not studio.brush.is_mirrored })}
    >
      "Mirror"
    </button>
  </div>
}
