import ../fixtures { run_until }

// ## The first spring

test "every plant is in bloom when the world begins, and every bee is out" {
  world = World(1)
  expect world.plants.count(plant => plant?.stage == :open) > 70
  expect world.plants.all(plant => plant is none or plant?.stage == :open)
  expect world.foragers.all(forager => forager.task is not :resting(_))
}

test "a meadow begins with no hole that nobody made" {
  world = World(123456)
  expect world.meadow.guests.all(guest => guest.bee.habit(:cut).practice == 0)
  expect world.meadow.flowers.all(place => place?.is_holed() != true) and world.holes == Holes {}
}

test "in any meadow as it begins, the holes and their figures are just the cuts that bees finished" (
  seed: Int,
) {
  // A visitor's seed is below a million, unless the address gives one.
  world = World(each(seed, seed.floor_mod(1_000_000)))
  cuts = world.meadow.guests.sum(guest => guest.bee.habit(:cut).practice)
  var holes = Holes {}, seen = List<flower.Flower?>.filled(plot_count, none)
  summer.tally(edit holes, edit seen, world)
  expect holes == world.holes and holes.left + holes.right == cuts
}

// ## Every later spring

test "each summer starts with no holes and with bees who know nothing" {
  var world = World(1)
  run_until(edit world, calendar.year)
  expect (world.year, world.history.size, world.holes) == (2, 1, Holes {})
  expect world.history[0].left_holes + world.history[0].right_holes > 10
  expect world.meadow.guests.all(guest => guest.bee.lean == 0 and guest.harvest() == 0)
}

test "a summer with no bees leaves only the seeds that blow in" {
  var world = without_bees(World(1))
  world.meadow = Meadow([])
  world.run(calendar.year)
  expect 1 <= world.plants.count(plant => plant is not none) <= strays
}

test "each plant knows where it came from, and starts the year from nothing" {
  var world = World(7)
  expect world.plants.all(plant => plant is none or plant?.origin == :first_meadow)
  run_until(edit world, calendar.year - 1)
  world.sow(5, deep_seed)
  seedlings = copy world.seedlings
  world.run(1)
  expect world.plants[5]?.origin == :sown
  expect (world.plants[78]?.depth, world.plants[78]?.origin) == (3, :bred(5, 4))
  for plot, place in world.plants {
    plant = place else continue
    expect (plant.origin == :stray) == (plot != 5 and seedlings[plot] is none)
    expect world.biography(plot) == Biography {}
  }
}
