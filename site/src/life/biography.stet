// One plant's summer so far, over all its blossoms.
import ../rules/flower { Flower, Traffic }
import ../rules/heredity { Seedling }
import ../rules/meadow { Meadow, Plot }
import ./plant { Plant }

// `seedlings` are the plots where its own seed will come up, once that has flown.
pub data Biography {
  seeds: Size = 0,
  by_front: Traffic = Traffic {},
  by_side: Traffic = Traffic {},
  seedlings: List<Plot> = [],
}

pub fn Biography.of(plant: Plant, plot: Plot, meadow: Meadow, seedlings: [Seedling?]) -> Biography {
  // A plant that has had no blossom has no figures and no seedlings.
  claim if plant.first_dead_index == meadow.dead.size
      and meadow.flowers[plot] is none
      and seedlings.all(
        place => place is none or (place?.seed.dead_index else 0) < plant.first_dead_index
      ) {
    result == Biography {}
  }

  var life = Biography {}
  for gone in meadow.dead[plant.first_dead_index..] {
    if gone.plot == plot { life.add(gone.blossom) }
  }

  if meadow.flowers[plot] is some(blossom) { life.add(blossom) }
  for bed, place in seedlings {
    if place is some(child)
        and child.seed.plot == plot
        and child.seed.dead_index >= plant.first_dead_index {
      life.seedlings.push(bed)
    }
  }

  life
}

fn Biography.add(edit self, blossom: Flower) {
  @seeds += blossom.fathers.size
  @by_front = sum_of(@by_front, blossom.by_front)
  @by_side = sum_of(@by_side, blossom.by_side)
}

fn sum_of(a: Traffic, b: Traffic) -> Traffic {
  Traffic { visits: a.visits + b.visits, drops: a.drops + b.drops }
}
