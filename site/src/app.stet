// The page: the machine on one side, and its controls on the other.
import ./physics/color { Color, rgb_of }
import ./pour_controls { PourControls }
import ./stage { Stage }
import ./studio

view Page() {
  <main class="booth dark">
    <header>
      <h1>"Paint on the " <em>"Spin"</em></h1>
      <p>"Drip paint on a whirling card, and watch it break into rays."</p>
    </header>
    <div class="stage"><Stage/></div>
    <div class="controls">
      <Palette/>
      <PourControls/>
    </div>
  </main>
}

view Palette() {
  <div class="swatches" role="group" aria-label="Color">
    for color in Color.all {
      rgb = rgb_of(color.tint)
      <button
        class="plain swatch"
        aria-label={color.label}
        aria-pressed={color == studio.color}
        style.background-color="rgb({rgb.red} {rgb.green} {rgb.blue})"
        on.click={studio.choose_color(color)}
      ></button>
    }
  </div>
}
