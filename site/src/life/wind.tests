import ../rules/flower { Depth }
import ../rules/meadow { Plot }

fn seeds_at(plot: Plot, depth: Depth, count: Size) -> List<Seed> {
  List.filled(count, Seed { plot, dead_index: 0, mother: depth, father: depth })
}

test "no seed makes no landings" {
  var rng = random.new(1)
  expect scatter([], edit rng).is_empty()
}

test "the weevil eats a larger share of whichever seed is commoner" {
  var rng = random.new(1)
  (common, rare) = each((Depth(4), Depth(13)), (13, 4))
  landings = scatter(seeds_at(40, common, 4500) + seeds_at(40, rare, 500), edit rng)
  commons = F64(landings.count(landing => landing.seed.mother == common)) / 4500.0
  rares = F64(landings.count(landing => landing.seed.mother == rare)) / 500.0
  expect (commons - (1.0 - 0.9 * appetite)).abs() < 0.04
  expect (rares - (1.0 - 0.1 * appetite)).abs() < 0.04
  expect commons < rares
}

test "seeds land all around their mother, and mostly near her" {
  var rng = random.new(1)
  plot = each(27, 43, 58)
  home = layout.spots[plot].base
  flights =
    scatter(seeds_at(plot, 9, 1000), edit rng).map(landing => layout.spots[landing.on].base - home)
  expect flights.count(flight => flight.length() < 2 * drift) > flights.size * 8 / 10
  for way in [vec2(1, 0), vec2(-1, 0), vec2(0, 1), vec2(0, -1)] {
    expect flights.count(flight => flight.dot(way) > 4) > flights.size / 5
  }
}

test "every seed of a mixed crop has at least the chance that the weevil leaves it" (
  early: List<Seed>,
  late: List<Seed>,
  luck: Int,
) {
  var rng = random.new(luck)

  // A summer sets some 400 seeds, so these are also tried on either side of that many others.
  seeds = early + seeds_at(40, 9, each(0, 400)) + late
  var sown = Map<Seed, Int>(), landed = Map<Seed, Int>()
  for _ in 0..400 {
    for seed in seeds { sown.get_or_insert(seed, 0) += 1 }
    for landing in scatter(seeds, edit rng) { landed.get_or_insert(landing.seed, 0) += 1 }
  }

  // Three in five are spared at the worst, and luck all but never brings that down to 45%.
  for seed, count in sown { expect 100 * (landed.get(seed) else 0) > 45 * count }
}
