// Puts the drum, the card and the bottle or sponge together on the page's canvas.
import browser
import ../physics/bottle { Bottle }
import ../physics/card { Card, sponge_reach }
import ../physics/color { Color, css_of }
import ../physics/drop { Drop }
import ../physics/geometry { Point }
import ../physics/machine { Machine, turn_at }
import ./bottle_picture { draw_bottle, draw_ring_guide }
import ./drum { Drum, draw_clips, room_size }
import ./painting { Painting }
import ./pen { Pen, fill_circle, ink, stroke_circle }
import ./sponge_picture { draw_sponge }

pub type Scene { pen: Pen, drum: Drum, painting: Painting, card_number: Int = 0 }

pub fn Scene.new(pen: Pen) -> Scene { Scene { pen, drum: Drum(), painting: Painting() } }

// Starts the picture afresh if another card has been put on the machine.
pub fn Scene.follow_card(edit self, card: Card, card_number: Int) {
  if card_number == @card_number { return }
  @card_number = card_number
  @painting.forget()
  if card.flung == 0 { @drum.wipe() }
}

pub fn Scene.catch_drops(self, flown: [Drop], machine: Machine) {
  for drop in flown { @drum.stain(drop, machine.angle, machine.spin) }
}

// A screen may show several frames to a tick, so `progress` says how much of the next has passed.
// `draw_over_card` gets a pen that turns with the card.
pub fn Scene.draw_machine(edit self, machine: Machine, progress: F64, draw_over_card: fn(Pen)) {
  size = F64(@pen.canvas.width)
  @pen.reset_transform()
  @pen.clear_rect(0, 0, size, size)
  @pen.translate(size / 2.0, size / 2.0)
  @pen.scale(size / F64(room_size), size / F64(room_size))
  @drum.draw(@pen, machine.spin)

  extra_turn = if machine.is_strobing { 0.0 } else { turn_at(machine.spin) * progress }
  @pen.save()
  @pen.rotate(machine.angle + extra_turn)
  @painting.draw(@pen, machine.card)
  draw_over_card(@pen)
  draw_clips(@pen)
  @pen.restore()
}

pub fn Scene.draw_pen_tip(self, position: Point, color: Color) {
  fill_circle(@pen, position, 7.0, ink)
  fill_circle(@pen, position, 5.0, css_of(color.tint))
}

pub fn Scene.draw_bottle(self, bottle: Bottle, machine: Machine) {
  is_squeezed = machine.stream is not none
  if not is_squeezed and machine.spin != 0 and bottle.position.is_on_card() {
    draw_ring_guide(@pen, bottle.position)
  }

  // Under the strobe, the stream seems to circle the card.
  if machine.is_strobing and machine.stream is some(stream) {
    stroke_circle(@pen, stream.landing().turned(machine.angle), 13.0, ink, 3.0)
  }

  draw_bottle(@pen, bottle, is_squeezed)
}

// `landing` is where the sponge is on the card, if it's pressed down.
pub fn Scene.draw_sponge(self, position: Point, landing: Point?, machine: Machine) {
  if landing is none and machine.spin != 0 and position.is_on_card() {
    draw_ring_guide(@pen, position)
  }

  // Under the strobe, the patch that's being wiped seems to circle the card.
  if machine.is_strobing and landing is some(place) {
    stroke_circle(@pen, place.turned(machine.angle), sponge_reach - 1.5, ink, 3.0)
  }

  draw_sponge(@pen, position, landing is not none)
}
