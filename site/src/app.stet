// The page: the machine on one side, and its controls on the other.
import widgets/toasts
import ./hand
import ./ledger { Ledger }
import ./physics/color { Color, rgb_of }
import ./pour_controls { PourControls }
import ./stage { Stage }
import ./studio
import ./toolbar { Toolbar }

view Page() {
  <main class="booth dark">
    <header>
      <h1>"Paint on the " <em>"Spin"</em></h1>
      <p>"Drip paint on a whirling card, and watch it break into rays."</p>
    </header>
    <div class="stage"><Stage/></div>
    <div class="controls">
      <Palette/>
      <PourControls/>
      <label class="strobe">
        <input
          type="checkbox"
          role="switch"
          checked={studio.machine.is_strobing}
          on.change={studio.set_strobe(checked)}
        />
        <span>"Strobe " <small>"makes the card seem to stand still"</small></span>
      </label>
      <Ledger/>
      <Toolbar/>
    </div>
    <toasts.ToastList/>
  </main>
}

view Palette() {
  <div class="swatches" role="group" aria-label="Color">
    for color in Color.all {
      rgb = rgb_of(color.tint)
      <button
        class="plain swatch"
        aria-label={color.label}
        aria-pressed={color == hand.color}
        style.background-color="rgb({rgb.red} {rgb.green} {rgb.blue})"
        on.click={hand.choose_color(color)}
      ></button>
    }
  </div>
}
