// Puts the drum, the card and the bottle together on the page's canvas.
import browser
import ../physics/bottle { Bottle }
import ../physics/drop { Drop }
import ../physics/machine { Machine, turn_at }
import ./bottle_picture { draw_bottle, draw_ring_guide }
import ./drum { Drum, room_size }
import ./painting { Painting }
import ./pen { Pen }

pub type Scene { pen: Pen, drum: Drum, painting: Painting }

pub fn Scene.new(pen: Pen) -> Scene { Scene { pen, drum: Drum(), painting: Painting() } }

pub fn Scene.catch_drops(self, flown: [Drop], machine: Machine) {
  for drop in flown { @drum.stain(drop, machine.angle, machine.spin) }
}

// A screen may show several frames to a tick, so `progress` says how much of the next has passed.
pub fn Scene.draw_machine(edit self, machine: Machine, progress: F64) {
  size = F64(@pen.canvas.width)
  @pen.reset_transform()
  @pen.clear_rect(0, 0, size, size)
  @pen.translate(size / 2.0, size / 2.0)
  @pen.scale(size / F64(room_size), size / F64(room_size))
  @drum.draw(@pen, machine.spin)

  @pen.save()
  @pen.rotate(machine.angle + turn_at(machine.spin) * progress)
  @painting.draw(@pen, machine.card)
  @pen.restore()
}

pub fn Scene.draw_bottle(self, bottle: Bottle, machine: Machine) {
  is_squeezed = machine.stream is not none
  if not is_squeezed and machine.spin != 0 and bottle.position.is_on_card() {
    draw_ring_guide(@pen, bottle.position)
  }

  draw_bottle(@pen, bottle, is_squeezed)
}
