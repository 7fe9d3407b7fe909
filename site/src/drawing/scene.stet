// Puts the drum, the card and the bottle or sponge together on the page's canvas.
import browser
import ../physics/bottle { Bottle }
import ../physics/card { Card, sponge_reach }
import ../physics/color { Color, css_of }
import ../physics/drop { Drop }
import ../physics/geometry { Point }
import ../physics/machine { Machine, turn_at }
import ./bottle_picture { draw_bottle }
import ./drum { Drum, draw_clips, room_size }
import ./marks { draw_marks }
import ./painting { Painting }
import ./pen { Pen, fill_circle, ink }
import ./sponge_picture { draw_sponge }

pub type Scene { pen: Pen, drum: Drum, painting: Painting, card_number: Int = 0 }

pub fn Scene.new(pen: Pen) -> Scene { Scene { pen, drum: Drum(), painting: Painting() } }

// Starts the picture afresh if another card has been put on the machine.
pub fn Scene.follow_card(edit self, card: Card, card_number: Int) {
  if card_number == @card_number { return }
  @card_number = card_number
  @painting.forget()
  if card.flung == 0 { @drum.wipe() }
}

pub fn Scene.catch_drops(self, flown: [Drop], machine: Machine) {
  for drop in flown { @drum.stain(drop, machine.angle, machine.spin) }
}

// A screen may show several frames to a tick, so `progress` says how much of the next has passed.
// `draw_over_card` gets a pen that turns with the card.
pub fn Scene.draw_machine(edit self, machine: Machine, progress: F64, draw_over_card: fn(Pen)) {
  size = F64(@pen.canvas.width)
  @pen.reset_transform()
  @pen.clear_rect(0, 0, size, size)
  @pen.translate(size / 2.0, size / 2.0)
  @pen.scale(size / F64(room_size), size / F64(room_size))
  @drum.draw(@pen, machine.spin)

  extra_turn = if machine.is_strobing { 0.0 } else { turn_at(machine.spin) * progress }
  @pen.save()
  @pen.rotate(machine.angle + extra_turn)
  @painting.draw(@pen, machine.card)
  draw_over_card(@pen)
  draw_clips(@pen)
  @pen.restore()
}

pub fn Scene.draw_pen_tip(self, position: Point, color: Color) {
  fill_circle(@pen, position, 7.0, ink)
  fill_circle(@pen, position, 5.0, css_of(color.tint))
}

pub fn Scene.draw_bottle(self, bottle: Bottle, machine: Machine) {
  landing = machine.stream_landing()
  draw_marks(@pen, machine, bottle.position, landing, 13.0)
  draw_bottle(@pen, bottle, landing is not none)
}

pub fn Scene.draw_sponge(self, position: Point, machine: Machine) {
  landing = machine.sponge_landing()
  draw_marks(@pen, machine, position, landing, sponge_reach - 1.5)
  draw_sponge(@pen, position, landing is not none)
}
