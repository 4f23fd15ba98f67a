// Where someone says which tanker they're asking about, and in what light.
import ../../share/fit { Length, Light }
import ../../src/fleet { Tanker }
import ./badges { LightIcon, light_label }
import ./fleet_views { TankerChips }

pub view TripPicker(tankers: [Tanker], edit length: Length?, edit light: Light) {
  <div class="card picker">
    if not tankers.is_empty() {
      <div role="group" aria-labelledby="trip-tanker">
        <span id="trip-tanker">"Tanker"</span>
        <TankerChips tankers={tankers} chosen={@length} on.pick={@length = value}/>
      </div>
    }
    <div>
      <label for="trip-length">"Tanker length"</label>
      <div class="input length">
        <input id="trip-length" inputmode="decimal" autocomplete="off" value={edit @length}/>
        <span>"m"</span>
      </div>
    </div>
    <div role="group" aria-labelledby="trip-light">
      <span id="trip-light">"Time of day"</span>
      <div class="segmented">
        for choice in Light.all {
          <button type="button" aria-pressed={choice == @light} on.click={@light = choice}>
            <LightIcon light={choice}/>{light_label(choice)}
          </button>
        }
      </div>
    </div>
  </div>
}
