// The whole living world, which moves on a tick at a time. The page only draws it and pokes it.
import random { Rng }
import ../rules/flower { Depth }
import ../rules/heredity
import ../rules/meadow { Meadow, plot_count }
import ./calendar { second }
import ./colony
import ./forager { Forager }
import ./layout
import ./plant { Plant }

pub const shallow_seed: Depth = 4
pub const deep_seed: Depth = 13

// `tick` is the time of year, and there's a place in `plants` for each plot.
pub type World {
  pub readonly tick: Int = 0,
  pub readonly meadow: Meadow,
  pub readonly plants: List<Plant?>,
  pub readonly foragers: List<Forager>,
  rng: Rng,
} where plants.size == plot_count

// A world whose first flowers have just opened.
pub fn World.new(seed: Int) -> World {
  var rng = random.new(seed)
  plants = List.filled_by(plot_count, plot => first_plant(layout.spots[plot].base.x, edit rng))
  bees = colony.hatch(heredity.bee_count / 2, edit rng)
  foragers = List.filled_by(bees.size, who => Forager(who, bees[who], edit rng))
  var world = World { meadow: Meadow(bees), plants, foragers, rng }
  world.run(8 * second)
  world
}

// The first meadow has mostly shallow flowers on the left, mostly deep ones on the right, and gaps.
fn first_plant(x: F32, edit rng: Rng) -> Plant? {
  if rng.chance(0.1) { return none }
  stock = if rng.chance(0.25 + 0.6 * F64(x / layout.size.x)) { deep_seed } else { shallow_seed }
  Plant(stock + rng.between(-1, 1), rng.below(4 * second))
}

pub fn World.run(edit self, ticks: Int) {
  for _ in 0..ticks { @step() }
}

fn World.step(edit self) {
  @tick += 1
  for plot in 0..plot_count {
    if edit @plants[plot] is some(plant) { plant.grow(plot, @tick, edit @meadow, edit @rng) }
  }

  for edit forager in @foragers {
    _ = forager.step(@tick, edit @plants, edit @meadow, edit @rng)
  }
}
