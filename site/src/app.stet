// The page: the machine on one side, and its controls on the other.
import icons { Icon }
import widgets/tabs
import widgets/toasts
import ./autopilot
import ./hand
import ./help { Help }
import ./hints
import ./keys
import ./ledger { Ledger }
import ./physics/color { Color, rgb_of }
import ./pour_controls { PourControls }
import ./sketch_controls { SketchControls }
import ./stage { Stage }
import ./studio { Mode }
import ./toolbar { Toolbar }

// Nothing is kept after a reload.
claim never uses Storage

view Page() {
  <main class="booth dark" on.keydown={keys.press(event)}>
    <header>
      <h1>"Paint on the " <em>"Spin"</em></h1>
      <p>"Drip paint on a whirling card, and watch it break into rays."</p>
    </header>
    <div class="stage">
      <Stage/>
      <p class="hint" role="status">{hints.hint}</p>
    </div>
    <div class="controls">
      <tabs.Tabs
        id="modes"
        aria-label="Mode"
        items={Mode.all}
        selected={studio.mode}
        on.select={studio.choose_mode(value)}
      >
        view label(mode) { {mode.label} }
      </tabs.Tabs>
      <tabs.Panel id="modes">
        <Palette/>
        match studio.mode {
          :pour => <PourControls/>
          :sketch => <SketchControls/>
        }
      </tabs.Panel>
      <label class="strobe">
        <input
          type="checkbox"
          role="switch"
          checked={studio.machine.is_strobing}
          on.change={studio.set_strobe(checked)}
        />
        <span>"Strobe " <small>"makes the card seem to stand still"</small></span>
      </label>
      <Toolbar/>
      <Ledger/>
      <div class="buttons">
        <button on.click={autopilot.start_show()}>
          <Icon name={icons.sparkles}/>"Surprise me"
        </button>
        <Help/>
      </div>
    </div>
    <toasts.ToastList/>
  </main>
}

view Palette() {
  <div class="swatches" role="group" aria-label="Color">
    for color in Color.all {
      rgb = rgb_of(color.tint)
      <button
        class="plain swatch"
        aria-label={color.label}
        aria-pressed={color == hand.color}
        style.background-color="rgb({rgb.red} {rgb.green} {rgb.blue})"
        on.click={hand.choose_color(color)}
      ></button>
    }
  </div>
}
