// The buttons that act on the whole card.
import browser
import icons { Icon }
import widgets/toasts
import ./cards
import ./drawing/painting { portrait }
import ./studio

pub action save_picture() {
  skip if running

  if await portrait(studio.machine.card, studio.machine.angle).blob("image/png") is some(picture) {
    Files.download(File([picture], "spin-painting.png", type: "image/png"))
  } else {
    toasts.show("This browser couldn't make the picture.", kind: :error)
  }
}

pub view Toolbar() {
  <div class="toolbar">
    <button class="ghost" disabled={not cards.can_undo} on.click={cards.undo()}>
      <Icon name={icons.undo_2}/>"Undo"
    </button>
    <button class="ghost" disabled={not cards.can_redo} on.click={cards.redo()}>
      <Icon name={icons.redo_2}/>"Redo"
    </button>
    <button class="ghost" disabled={not studio.is_wet} on.click={studio.blow_dry()}>
      <Icon name={icons.wind}/>"Blow dry"
    </button>
    <button class="ghost" disabled={studio.is_blank} on.click={cards.start_new()}>
      <Icon name={icons.circle_plus}/>"New card"
    </button>
    <button class="ghost" disabled={studio.is_blank} on.click={save_picture()}>
      <Icon name={icons.download}/>"Save"
    </button>
  </div>
}
