// What one summer hands on to the next: seedlings, and the sizes of the two bee colonies.
import random { Rng }
import ./flower { Depth, Shape, max_depth, min_depth }
import ./meadow { Plot, Seed, plot_count }

pub const bee_count = 26
pub const smallest_colony = 6

// How many of the bees belong to one colony. The rest belong to the other, so neither can die out.
pub type ColonySize = Int where smallest_colony <= it <= bee_count - smallest_colony

// A plant for next summer, and the seed that it came from.
pub data Seedling { seed: Seed, depth: Depth }

// A child is within a millimeter and a half of the depth that's midway between its parents'.
pub spec fn is_child(seedling: Seedling, seed: Seed) -> Bool {
  seedling.seed == seed and (2 * seedling.depth - seed.mother - seed.father).abs() <= 3
}

fn germinate(seed: Seed, edit rng: Rng) -> Seedling {
  claim is_child(result, seed)

  // A coin decides which way a half is rounded, so that chance favors neither shape.
  midway = (seed.mother + seed.father + rng.below(2)) / 2
  Seedling { seed, depth: (midway + rng.between(-1, 1)).clamp(min_depth, max_depth) }
}

// A seed that the wind has put down on a plot.
pub data Landing { seed: Seed, on: Plot }

// What comes up on each plot. Where several seeds have landed, each has the same chance.
pub fn sprout(landings: [Landing], edit rng: Rng) -> List<Seedling?> {
  claim result.size == plot_count
  claim every plot, place in result {
    match place {
      none => every landing in landings { landing.on != plot }
      some(child) => any landing in landings {
        landing.on == plot and is_child(child, landing.seed)
      }
    }
  }

  // No seed comes up twice.
  claim every shape: Shape {
    result.count(place => place?.seed.shape() == shape)
      <= landings.count(landing => landing.seed.shape() == shape)
  }

  var seedlings = List<Seedling?>()
  for plot in 0..plot_count {
    invariant every shape: Shape {
      seedlings.count(place => place?.seed.shape() == shape)
        <= landings.count(landing => landing.seed.shape() == shape and landing.on < plot)
    }

    seedlings.push(winner_at(plot, landings, edit rng))
    prove every shape: Shape {
      landings.count(landing => landing.seed.shape() == shape and landing.on < plot + 1)
        == landings.count(landing => landing.seed.shape() == shape and landing.on < plot)
          + landings.count(landing => landing.seed.shape() == shape and landing.on == plot)
    }
  }

  seedlings
}

fn winner_at(plot: Plot, landings: [Landing], edit rng: Rng) -> Seedling? {
  rivals = landings.filter(landing => landing.on == plot)
  if rivals.is_empty() { return none }
  germinate(rivals[rng.below(rivals.size)].seed, edit rng)
}

// A colony's share of next summer's bees is its share of this summer's brood, to the nearest bee.
pub fn next_colony(size: ColonySize, brood: Size, rival_brood: Size) -> ColonySize {
  claim if brood + rival_brood == 0 { result == size }
  claim if brood > rival_brood { 2 * result >= bee_count }
  claim if brood < rival_brood { 2 * result <= bee_count }

  total = brood + rival_brood
  if total == 0 { return size }
  ((bee_count * brood + total / 2) / total).clamp(smallest_colony, bee_count - smallest_colony)
}

// A colony never loses a bee by having a larger brood, or gains one by its rival's having that.
pub proof fn brood_pays(size: ColonySize, less: Size, more: Size, other: Size) {
  require less <= more
  claim next_colony(size, more, other) >= next_colony(size, less, other)
  claim next_colony(size, other, more) <= next_colony(size, other, less)
}
