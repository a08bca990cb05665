// The filter's controls, and a key to the colors that it gives.
import icons { Icon }
import ../filter
import ../light

pub view Dial() {
  <div class="dial">
    <div class="turn">
      <label for="filter">"Filter"</label>
      <input
        id="filter"
        type="range"
        min="0"
        max="180"
        value={filter.whole_degrees}
        on.input={filter.set(F64(value))}
      />
      <span class="degrees">"{filter.whole_degrees}°"</span>
      <button class="ghost small" aria-pressed={filter.is_spinning} on.click={filter.toggle_spin()}>
        <Icon name={if filter.is_spinning { icons.pause } else { icons.rotate_cw }}/>"Spin"
      </button>
    </div>
    <div class="key">
      <span id="key-name">"Layers"</span>
      <ol aria-labelledby="key-name">
        for layers in 0..=6 { <li><Swatch layers={layers}/></li> }
      </ol>
    </div>
  </div>
}

// A thickness, written on the color that it has at the filter's angle.
pub view Swatch(layers: Int) {
  live tint = light.tint(layers, filter.angle)
  live ink = @tint.ink()

  <span
    class="swatch"
    style.background-color="rgb({@tint.r} {@tint.g} {@tint.b})"
    style.color="rgb({@ink.r} {@ink.g} {@ink.b})"
  >
    "{layers}"
  </span>
}
