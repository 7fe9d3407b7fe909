import ./physics/color { Color }
import ./stage { Stage }
import ./studio

view Page() {
  <main>
    <Stage/>
    <input
      type="range"
      aria-label="Speed"
      min="0"
      max="180"
      value={studio.speed}
      on.input={studio.set_speed(value)}
    />
    for color in Color.all {
      <button on.click={studio.choose(color)}>{color.label}</button>
    }
  </main>
}
