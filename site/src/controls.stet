// The controls for watching the show.
import icons { Icon }
import ./caption { caption, strands_in_all }
import ./design { festival }
import ./focus { Control }
import ./folding { last_fold }
import ./progress { finished, folds_made, rest_after }
import ./sharing { ShareButton }
import ./studio
import ./workshop

pub view Menu() {
  <div class="menu" role="group" aria-label="New window">
    <span class="muted">"New window"</span>
    for design in festival {
      <button class="small" disabled={studio.is_open} on.click={workshop.order(design)}>
        {design.label}
      </button>
    }
  </div>
}

pub view ShowControls() {
  // Once there's a drawing, the thing to do is to pull it.
  live is_painted = workshop.recipe.is_painted()

  <button
    class="icon play"
    class.primary={@is_painted}
    aria-label={if workshop.show.is_playing { "Pause" } else { "Play" }}
    on.click={workshop.play_or_pause()}
  >
    <Icon name={if workshop.show.is_playing { icons.pause } else { icons.play }}/>
  </button>
  <Track/>
  <label class="pace">
    <input
      id={Control.pace.name}
      type="range"
      aria-label="Pace"
      min="0.25"
      max="3"
      step="0.25"
      value={workshop.pace}
      on.input={workshop.set_pace(value)}
    />
    <span>"Pace {workshop.pace.to_fixed(2)}×"</span>
  </label>
  <button class.primary={not @is_painted} on.click={studio.open()}>
    <Icon name={icons.paintbrush}/>"Paint"
  </button>
  <ShareButton/>
}

// A slider through the folds, with a button under it for each place where the noodles rest.
view Track() {
  live progress = workshop.show.progress

  <div class="track">
    <input
      type="range"
      aria-label="Folds"
      aria-valuetext={caption(@progress, "The finished window")}
      min="0"
      max={finished}
      step="0.005"
      value={@progress}
      on.input={workshop.hold_at(value)}
    />
    <div class="rests">
      for folds in 0..=last_fold {
        <button
          class="plain"
          aria-label="{strands_in_all(folds)} strands"
          aria-current={if folds == folds_made(@progress) { "step" }}
          style.left="{100.0 * rest_after(folds) / finished}%"
          on.click={workshop.glide_to(rest_after(folds))}
        >
          {strands_in_all(folds)}
        </button>
      }
    </div>
  </div>
}
