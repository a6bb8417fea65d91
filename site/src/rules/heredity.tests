fn landing(mother: Depth, father: Depth, on: Plot) -> Landing {
  Landing { seed: Seed { plot: 0, dead_index: 0, mother, father }, on }
}

// What comes up on the first plot, in each of a thousand trials.
fn depths_from(landings: [Landing]) -> List<Int> {
  var rng = random.new(1)
  List.filled_by(1000, _ => winner_at(0, landings, edit rng)?.depth else 0)
}

test "only the plots where seeds landed have seedlings" {
  var rng = random.new(1)
  seedlings = sprout([landing(4, 4, 7), landing(12, 12, 30)], edit rng)
  expect seedlings.count(seedling => seedling is not none) == 2
  expect seedlings[7]?.depth is some(3..=5) and seedlings[30]?.depth is some(11..=13)
}

test "chance alone makes flowers neither deeper nor shallower" {
  depths = depths_from([landing(8, 11, 0)])
  expect (depths.min(), depths.max()) == (8, 11)
  expect 9400 < depths.sum() < 9600
}

test "a shape with three times the seed wins three plots in four" {
  depths = depths_from([landing(12, 12, 0), landing(4, 4, 0), landing(4, 4, 0), landing(4, 4, 0)])
  expect 700 < depths.count(depth => depth < 7) < 800
}

expect next_colony(13, 600, 400) == 16
expect next_colony(13, 1000, 0) == 20
expect next_colony(13, 0, 1000) == 6
