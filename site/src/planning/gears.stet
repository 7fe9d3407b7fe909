// The spins that the planner tries.
import ../physics/grip { Spin, top_speed }

// Drops run straight at this speed, so nothing is gained by going slower.
const slowest = 100

// The spins that are tried, from the slowest up. A gear is a place in this list.
pub const spins: List<Spin> = spins_to_try()

pub type Gear = Int where 0 <= it < spins.size
const gears: List<Gear> = List.filled_by(spins.size, gear => gear)

fn spins_to_try() -> List<Spin> {
  var all: List<Spin> = [slowest]
  for speed in slowest + 5..=top_speed by 5 { all.extend([speed, -speed]) }
  all
}

// In a tie, the slower gear wins.
pub fn best_gear<T: Ordered>(badness: fn(Gear) -> T) -> Gear {
  gears.min_by(badness) else panic("there are gears")
}
