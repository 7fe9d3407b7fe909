// A button that explains the machine.
import icons { Icon }
import widgets/dialog
import widgets/shortcuts
import ./keys

pub view Help() {
  var is_open = false

  <button on.click={@is_open = true}>
    <Icon name={icons.circle_question_mark}/>"How it works"
  </button>
  if @is_open {
    <dialog.Dialog class="help" aria-label="How it works" on.close={@is_open = false}>
      // Otherwise the focus would start at Close, and scroll the dialog to its end.
      <h2 tabindex="-1" autofocus>"How it works"</h2>
      <p>
        "A drop runs only when its thickness, its distance from the center and the spin overcome "
        "its grip. It picks up the wet colors that it crosses, and curls above 100 rpm. Paint dries "
        "in about half a minute, and then never moves. Even paint that keeps running is dry within "
        "a minute if you leave it alone. If the motor would throw wet paint when you come back to "
        "Pour paint, it's stopped."
      </p>
      <p>
        "The sponge soaks up the wet paint that it passes over, and is wrung out into the drum, so "
        "that paint counts as flung off."
      </p>
      <p>
        "To get just the rays that you want, sketch them. The machine chooses the drips and the "
        "spins. Strokes that want different spins, or crowd each other, are painted in separate "
        "passes, up to the number that you allow. The card is blow-dried between passes, so a later "
        "one lies on top. Press a pass's line to see just its drips."
      </p>
      <p>
        "A line that no drop could follow is made from many short runs. Where a pass's rays are "
        "crowded, some start further out, and one that has no room at all is left out. The score "
        "is for the paint that's on top after the last pass."
      </p>
      <h3>"Keys"</h3>
      <shortcuts.Sheet commands={keys.commands}/>
      <p>
        "While the card has the focus, the arrow keys move your hand and Space presses it down. "
        "When you're pouring, the wheel changes the speed."
      </p>
      <footer><button class="primary" on.click={@is_open = false}>"Close"</button></footer>
    </dialog.Dialog>
  }
}
