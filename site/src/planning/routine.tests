import ../physics/geometry { Point }
import ./helpers { line, only_pass, painted_by_plain_ticks, play, sketch_of }
import ./sketch { Sketch }

test "a plan's routine pours just what the plan says, paints the sketch and parks the card" {
  for copies in [1, 7, 45] {
    var sketch = Sketch(), machine = Machine { spin: 40 }
    sketch.add(line([Point { x: 200.0 }, Point { x: 330.0 }]), copies)
    plan = only_pass(sketch)
    var routine = routine_for([plan], 2.0)
    expect play(edit routine, edit machine) < 10 * 60
    expect machine.card.poured == plan.drips.sum(drip => Int(drip.units)) and machine.spin == 0
    expect machine.angle.is_near(2.0, 0.002)
    expect sketch.percent_painted(routine.layers) == 100
    expect routine.layers.map(layer => layer.wet) == [machine.card.film.wet]
  }
}

test "parking ends even if the strobe hides the turning" {
  var machine = Machine { is_strobing: true }, routine = Routine([:park(2.0)])
  expect play(edit routine, edit machine) == 1
}

test "drips wait for the card to stop, and all lie where they're planned before it spins" {
  var sketch = Sketch(), machine = Machine { spin: -180, angle: 1.0 }
  sketch.add(line([Point { x: 200.0 }, Point { x: 330.0 }], :green), 45)
  plan = only_pass(sketch)
  var routine = routine_for([plan], 1.0)
  while machine.spin < 0 {
    expect machine.card.poured == 0
    _ = routine.tick(edit machine)
  }

  while machine.spin == 0 {
    before = machine.card.poured
    _ = routine.tick(edit machine)
    if machine.card.poured == before { continue }

    // The bottle is seen over the paint that it has just let go.
    bottle = routine.bottle else panic("the machine should be holding a bottle")
    under = bottle.position.turned(-machine.angle).cell()
    expect machine.spin == 0 and machine.card.film.tint_at(under) == bottle.color.tint
  }

  expect plan.drips.size == 45 and routine.bottle is none
  for drip in plan.drips {
    expect machine.card.film.tint_at(drip.position().cell()) == Color.green.tint
  }
}

test "one gesture isn't joined to the next by a line" {
  var machine = Machine { spin: 40 }
  rings = [100.0, 200.0].map(distance => {
    Move.pour(Gesture { color: :red, nozzle: :fine, distance, sway: 0.0, petals: 0 }, 40)
  })

  var routine = Routine(rings)
  _ = play(edit routine, edit machine)
  for step in 0..1000 {
    wet = [100.0, 150.0, 200.0].map(distance => {
      machine.card.film.wet[polar(distance, tau * F64(step) / 1000.0).cell()] > 0
    })

    expect wet == [true, false, true]
  }
}

test "each pass leaves the paint that it would on a blank card, and all but the last is dried" {
  set_time_limit(120s)
  plan = [
    sketch_of(8, [line([Point { x: 90.0 }, Point { x: 300.0, y: 90.0 }], :blue)]),
    sketch_of(8, [line([Point { x: 60.0, y: 10.0 }, Point { x: 336.0, y: 56.0 }], :orange)]),
    sketch_of(45, [line([Point { x: 200.0, y: 90.0 }, Point { x: 330.0, y: 80.0 }], :green)]),
  ].map(only_pass)

  var machine = Machine { spin: 90 }, routine = routine_for(plan, 0.0)
  var numbers = List<Int>(), top_speeds = [0, 0, 0]
  machine.card.pour(Point {}, 20.0, 100.0, 50_000, Color.red.tint)
  while not routine.is_finished() {
    number = routine.pass_number()
    if numbers.last() != number { numbers.push(number) }
    _ = routine.tick(edit machine)
    if machine.spin.abs() > top_speeds[number - 1].abs() { top_speeds[number - 1] = machine.spin }
  }

  expect numbers == [1, 2, 3] and top_speeds[..] == plan.map(pass => Int(pass.spin))
  expect plan[0].spin < -100 and plan[1].spin == 100 and plan[2].spin > 100
  alone = plan.map(pass => painted_by_plain_ticks(pass).film)
  expect routine.layers.map(layer => layer.wet_total) == alone.map(film => film.wet_total)
  for index, layer in routine.layers {
    tint = plan[index].drips[0].color.tint
    for cell, units in layer.wet {
      if units > 0 { expect layer.wet_tint[cell] == tint }
    }
  }

  expect machine.card.film.wet == routine.layers[2].wet
  for cell, units in machine.card.film.dry {
    expect units
      == routine.layers[0].dry[cell] + routine.layers[0].wet[cell] + routine.layers[1].wet[cell]
  }
}
