// The controls for pouring by hand.
import icons { Icon }
import ./hand
import ./motor
import ./physics/bottle { Nozzle }
import ./physics/grip { top_speed }
import ./speed
import ./studio

pub view PourControls() {
  <div class="field">
    <span id="nozzle-label">"Nozzle"</span>
    <div class="segmented" role="group" aria-labelledby="nozzle-label">
      for nozzle in Nozzle.all {
        <button
          aria-pressed={nozzle == hand.nozzle and not hand.has_sponge}
          on.click={hand.choose_nozzle(nozzle)}
        >
          {nozzle.label}
        </button>
      }
      <button aria-pressed={hand.has_sponge} on.click={hand.choose_sponge()}>"Sponge"</button>
    </div>
  </div>
  <div class="field">
    <label for="speed">"Speed"</label>
    <input
      id="speed"
      type="range"
      min="0"
      max={top_speed}
      value={speed.on_slider}
      on.input={speed.set(value)}
    />
    <span class="rpm number">"{studio.machine.spin.abs()} rpm"</span>
  </div>
  <div class="buttons">
    <button on.click={speed.stop_or_start()}>
      if speed.is_stopped {
        <Icon name={icons.play}/>
        "Start"
      } else {
        <Icon name={icons.square}/>
        "Stop"
      }
    </button>
    <button on.click={speed.turn_other_way()}>
      <Icon name={if motor.is_clockwise { icons.rotate_ccw } else { icons.rotate_cw }}/>
      "Reverse"
    </button>
    <button class="primary" on.click={speed.whirl()}><Icon name={icons.tornado}/>"Whirl"</button>
  </div>
}
