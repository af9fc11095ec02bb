// Sliders for lining up a shot exactly.
import ../aim
import ../board/pucks { Spots }
import ../input/button_presses
import ../rules/slide { full_power, least_power }
import ../session

pub view Controls() {
  live shot = aim.shown else session.last_shot
  live heading: Int = @shot?.heading else 0
  live power: Int = @shot?.power else least_power

  <fieldset class="controls" aria-label="Aim" disabled={aim.shot is none}>
    <span>"Puck"</span>
    <div class="segmented">
      for i, puck in aim.own_pucks {
        <button
          aria-label="Puck {i + 1}"
          aria-pressed={aim.shown?.puck == puck.id}
          on.click={aim.pick(puck)}
        >
          <svg viewBox="-25 -25 50 50" aria-hidden="true">
            <circle class="disc" r="23"/>
            <Spots count={i + 1}/>
          </svg>
        </button>
      }
    </div>
    <label for="heading">"Direction"</label>
    <input
      id="heading"
      type="range"
      min="0"
      max="359"
      value={@heading}
      on.input={aim.set_heading(value)}
    />
    <span class="figure">"{@heading}°"</span>
    <label for="power">"Power"</label>
    <input
      id="power"
      type="range"
      min={least_power}
      max={full_power}
      value={@power}
      on.input={aim.set_power(value)}
    />
    <span class="figure">"{@power}%"</span>
    <div class="moves" role="presentation" on.mousedown={button_presses.deny_focus_if_stray(event)}>
      <button class="shoot" on.click={button_presses.shoot(event)}>"Shoot"</button>
      if session.round.setup is :duel(_) {
        <button class="pass" on.click={button_presses.pass(event)}>"Pass"</button>
      }
    </div>
  </fieldset>
}
