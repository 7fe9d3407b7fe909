import ../physics/geometry { Point }
import ./planner { plan_for }
import ./sketch { Sketch, line }

// Returns how many ticks it took.
pub fn play(take routine: Routine, edit machine: Machine) -> Int {
  for ticks in 0..3000 {
    if routine.is_finished() { return ticks }
    _ = routine.tick(edit machine)
  }

  panic("the routine didn't finish")
}

test "a plan's routine pours just what the plan says, paints the sketch and parks the card" {
  for copies in [1, 7, 45] {
    var sketch = Sketch(), machine = Machine { spin: 40 }
    sketch.add(line(Point { x: 200.0 }, Point { x: 330.0 }), copies)
    plan = plan_for(sketch)
    expect play(routine_for(plan, 2.0), edit machine) < 10 * 60
    expect machine.card.poured == plan.drips.sum(drip => Int(drip.units)) and machine.spin == 0
    expect machine.angle.is_near(2.0, 0.002)
    expect sketch.percent_painted([machine.card.film]) == 100
  }
}

test "parking ends even if the strobe hides the turning" {
  var machine = Machine { is_strobing: true }
  expect play(Routine([:park(2.0)]), edit machine) == 1
}

test "drips wait for the card to stop, and all lie where they're planned before it spins" {
  var sketch = Sketch(), machine = Machine { spin: -180, angle: 1.0 }
  sketch.add(line(Point { x: 200.0 }, Point { x: 330.0 }, color: :green), 45)
  plan = plan_for(sketch)
  var routine = routine_for(plan, 1.0)
  while machine.spin < 0 {
    expect machine.card.poured == 0
    _ = routine.tick(edit machine)
  }

  while machine.spin == 0 {
    before = machine.card.poured
    _ = routine.tick(edit machine)
    if machine.card.poured == before { continue }

    // The bottle is seen over the paint that it has just let go.
    bottle = routine.bottle else panic("the machine should be holding a bottle")
    under = bottle.position.turned(-machine.angle).cell()
    expect machine.spin == 0 and machine.card.film.tint_at(under) == bottle.color.tint
  }

  expect plan.drips.size == 45 and routine.bottle is none
  for drip in plan.drips {
    expect machine.card.film.tint_at(drip.position().cell()) == Color.green.tint
  }
}

test "one gesture isn't joined to the next by a line" {
  var machine = Machine { spin: 40 }
  rings = [100.0, 200.0].map(distance => {
    Move.pour(Gesture { color: :red, nozzle: :fine, distance, sway: 0.0, petals: 0 }, 40)
  })

  _ = play(Routine(rings), edit machine)
  for step in 0..1000 {
    wet = [100.0, 150.0, 200.0].map(distance => {
      machine.card.film.wet[polar(distance, tau * F64(step) / 1000.0).cell()] > 0
    })

    expect wet == [true, false, true]
  }
}
