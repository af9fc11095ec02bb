// Sliders for lining up a shot exactly.
import ../aim
import ../rules/slide { full_power, least_power }

pub view Controls() {
  live heading: Int = aim.shown?.heading else 0
  live power: Int = aim.shown?.power else least_power

  <fieldset class="controls" aria-label="Aim" disabled={aim.shot is none}>
    <span>"Puck"</span>
    <div class="segmented">
      for i, puck in aim.own_pucks {
        <button
          aria-label="Puck {i + 1}"
          aria-pressed={aim.shown?.puck == puck.id}
          on.click={aim.pick(puck)}
        >
          "{i + 1}"
        </button>
      }
    </div>
    <label for="heading">"Direction"</label>
    <input
      id="heading"
      type="range"
      min="0"
      max="359"
      value={@heading}
      on.input={aim.set_heading(value)}
    />
    <span class="figure">"{@heading}°"</span>
    <label for="power">"Power"</label>
    <input
      id="power"
      type="range"
      min={least_power}
      max={full_power}
      value={@power}
      on.input={aim.set_power(value)}
    />
    <span class="figure">"{@power}%"</span>
    <button class="shoot" on.click={aim.shoot()}>"Shoot"</button>
  </fieldset>
}
