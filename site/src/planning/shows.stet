// Makes up routines for the machine to show off with. It pours as a person would.
import random { Rng }
import ../physics/bottle { Nozzle }
import ../physics/color { Color }
import ./routine { Gesture, Move, Routine }

const pouring_spin = 55

// The finished card goes on turning, slowly enough to be admired.
const resting_spin = 4

// Each palette runs from the rim inward. Neighbors mix well, since inner rays cross outer ones.
const palettes: List<List<Color>> = [
  [:sky, :violet, :pink, :yellow, :blue],
  [:violet, :red, :orange, :yellow, :black],
  [:blue, :sky, :green, :yellow, :pink],
  [:black, :blue, :sky, :white, :orange],
  [:yellow, :orange, :pink, :violet, :sky],
  [:green, :sky, :blue, :pink, :yellow],
]

// The same seed always gives the same show.
pub fn show_for(seed: Size) -> Routine {
  var rng = random.new(seed)
  colors = palettes[seed % palettes.size]
  petals = rng.between(5, 9)
  whirl = rng.between(115, 165)
  Routine([
    :reach(pouring_spin),
    :pour(flower(colors[0], :thick, 215.0, petals, edit rng), pouring_spin),
    :pour(flower(colors[1], :thick, 150.0, petals, edit rng), pouring_spin),
    :run_out(whirl),
    :reach(pouring_spin),
    :pour(flower(colors[2], :medium, 105.0, petals, edit rng), pouring_spin),
    :pour(ring(colors[3], :medium, 55.0), pouring_spin),
    :run_out(whirl),
    :reach(pouring_spin),
    :pour(
      Gesture { color: colors[4], nozzle: :fine, distance: 52.0, sway: 40.0, petals },
      pouring_spin,
    ),
    :pour(ring(colors[1], :fine, 0.0), pouring_spin),
    :rest(resting_spin),
  ])
}

fn flower(color: Color, nozzle: Nozzle, distance: F64, petals: Int, edit rng: Rng) -> Gesture {
  Gesture { color, nozzle, distance, sway: distance * (0.1 + 0.2 * rng.float()), petals }
}

fn ring(color: Color, nozzle: Nozzle, distance: F64) -> Gesture {
  Gesture { color, nozzle, distance, sway: 0.0, petals: 0 }
}
