import ../physics/geometry { Point }
import ./planner { plan_for }
import ./sketch { Sketch, line }

// Returns how many ticks it took.
pub fn play(take routine: Routine, edit machine: Machine) -> Int {
  for ticks in 0..3000 {
    if routine.is_finished() { return ticks }
    _ = routine.tick(edit machine)
  }

  panic("the routine didn't finish")
}

test "a plan's routine pours just what the plan says, paints the sketch and parks the card" {
  for copies in [1, 7, 45] {
    var sketch = Sketch(), machine = Machine { spin: 40 }
    sketch.add(line(Point { x: 200.0 }, Point { x: 330.0 }), copies)
    plan = plan_for(sketch)
    expect play(routine_for(plan, 2.0), edit machine) < 10 * 60
    expect machine.card.poured == plan.drips.sum(drip => Int(drip.units)) and machine.spin == 0
    expect machine.angle.is_near(2.0, 0.002)
    expect sketch.percent_painted(machine.card) == 100
  }
}

test "parking ends even if the strobe hides the turning" {
  var machine = Machine { is_strobing: true }
  expect play(Routine([:park(2.0)]), edit machine) == 1
}
