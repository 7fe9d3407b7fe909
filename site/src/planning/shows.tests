import ../physics/machine { Machine }

test "a show comes to rest in under 25 seconds, with paint on the card and some flung off" {
  set_time_limit(120s)
  for seed in 0..palettes.size {
    var routine = show_for(seed), machine = Machine {}
    for _ in 0..25 * 60 {
      if not routine.is_resting() { _ = routine.tick(edit machine) }
    }

    expect routine.is_resting() and not routine.is_finished()
    expect machine.card.wet_units() > machine.card.flung > 0
  }
}
