fn run_until(edit world: World, tick: Int) { world.run(tick - world.tick) }

test "every plant is in bloom when the world begins, and its flower fills with nectar" {
  var world = World(1)
  expect world.plants.count(plant => plant?.stage == :open)
    == world.plants.count(p => p is not none)
  world.run(10 * second)
  blossoms = world.meadow.flowers.filter_map(place => place)
  expect blossoms.size > 70
  expect blossoms.all(blossom => blossom.nectar == flower.capacity(blossom.depth))
}

test "every flower has died by the time that the seeds fly" {
  var world = World(each(1, 2, 3))
  run_until(edit world, calendar.seeds_fly - 1)
  expect world.meadow.flowers.all(place => place is none)
  expect world.plants.all(plant => plant is none or plant?.stage == :spent)
}
