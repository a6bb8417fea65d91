import ../fixtures { run_until }

// A world whose seeds are about to fly.
fn late_autumn() -> World {
  var world = World(1)
  run_until(edit world, calendar.seeds_fly - 1)
  world
}

// The seedlings that it has once they've flown, if these were the summer's only seeds.
fn children_of(seeds: [Seed], take world: World) -> List<Seedling> {
  world.meadow = meadow.with_seeds(world.meadow, seeds)
  world.step()
  world.seedlings.filter_map(place => place)
}

test "the seed of two 8 mm flowers leaves seedlings of 7 to 9 mm" {
  children = children_of(
    List.filled(300, Seed { plot: 40, dead_index: 0, mother: 8, father: 8 }),
    late_autumn(),
  )
  expect not children.is_empty() and children.all(child => 7 <= child.depth <= 9)
}

test "the seed of any two depths that can cross leaves seedlings, from any plot" {
  autumn = late_autumn()
  for mother in flower.min_depth..=flower.max_depth {
    for gap in -flower.kinship..=flower.kinship {
      father = Depth.of(mother + gap) else continue
      for plot in 0..plot_count {
        children =
          children_of(List.filled(30, Seed { plot, dead_index: 0, mother, father }), autumn)
        expect not children.is_empty()
        expect children.all(
          child => child.seed.plot == plot and (2 * child.depth - mother - father).abs() <= 3
        )
      }
    }
  }
}

test "the almanac keeps the last 200 summers" {
  set_time_limit(4m)
  var world = World(7)
  world.run(201 * calendar.year)
  expect world.year == 202
  expect world.history.map(summer => summer.year) == List.filled_by(200, k => k + 2)
  expect world.history[0].seeds == 351
}
