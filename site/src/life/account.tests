import ./calendar { second }
import ./world { World }

test Crop.tenths_each {
  Crop { blossoms: 4, seeds: 9 }  => 23
  Crop { blossoms: 20, seeds: 7 } => 4
  Crop { blossoms: 5, seeds: 9 }  => 18
  Crop { blossoms: 3, seeds: 1 }  => 3
  Crop { blossoms: 5, seeds: 0 }  => 0
  Crop { blossoms: 0, seeds: 0 }  => none
}

fn figures_of(account: Account) -> List<Int> {
  Account { whole, holed, sipped, stolen, eaten, crowded_out, seedlings, .. } = account
  [
    whole.blossoms,
    whole.seeds,
    holed.blossoms,
    holed.seeds,
    sipped,
    stolen,
    eaten,
    crowded_out,
    seedlings,
  ]
}

test "the first two summers of seed 7 have these accounts" {
  var world = World(7)
  world.run(2 * calendar.year)
  expect world.history[0].accounts.map(figures_of) == [
    [82, 151, 0, 0, 205, 0, 19, 95, 37],
    [0, 0, 0, 0, 0, 0, 0, 0, 0],
    [45, 192, 38, 52, 674, 425, 48, 148, 48],
  ]
  expect figures_of(world.history[1].accounts[2])[..4] == [36, 142, 65, 90]
}

test "a seedling counts even if the viewer sows on its plot, before the seeds fly or after" {
  var world = World(7)
  world.run(calendar.seeds_fly + each(-1, 1) - world.tick)
  for plot in 0..meadow.plot_count { world.sow(plot, 9) }
  world.run(20 * second)
  expect world.history[0].accounts.map(account => account.seedlings) == [37, 0, 48]
}
