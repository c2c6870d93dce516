// The supply's switch, its current limit and its meter.
import icons { Icon }
import ../controls
import ../rules/meter { Reading }

pub view SupplyControls() {
  <div class="group" role="group" aria-label="Power supply">
    <button
      class="ghost icon"
      aria-label="Power"
      aria-pressed={controls.is_on}
      data-tip="Switch the supply on or off"
      on.click={controls.switch_power()}
    >
      <Icon name={icons.power}/>
    </button>
    <input
      type="range"
      aria-label="Current limit"
      data-tip="More current keeps more branches lit"
      min="10"
      max="100"
      step="5"
      value={controls.limit}
      on.input={controls.set_limit(value)}
    />
    <output class="limit">"{controls.limit} mA"</output>
    <button
      class="ghost icon"
      aria-label="Show the charge"
      aria-pressed={controls.shows_charge}
      data-tip="See charge run from high voltage, in red, to low, in blue"
      on.click={controls.switch_view()}
    >
      <Icon name={icons.zap}/>
    </button>
  </div>
}

pub view Meter(reading: Reading) {
  <p class="meter">
    <b>{reading.entered.with_commas()}</b>" mC in = "
    <b>{reading.left.with_commas()}</b>" out + "
    <b>{reading.stored.with_commas()}</b>" stored"
    if reading.cut_away > 0 {
      " "<span class="cut-away">"+ "<b>{reading.cut_away.with_commas()}</b>" cut away"</span>
    }
  </p>
}
