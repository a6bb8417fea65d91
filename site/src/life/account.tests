import ../rules/meadow { plot_count }
import ./calendar { second }
import ./fixtures { run_until }
import ./world { World }

test Crop.tenths_each {
  Crop { blossoms: 4, seeds: 9 }  => 23
  Crop { blossoms: 20, seeds: 7 } => 4
  Crop { blossoms: 5, seeds: 9 }  => 18
  Crop { blossoms: 3, seeds: 1 }  => 3
  Crop { blossoms: 5, seeds: 0 }  => 0
  Crop { blossoms: 0, seeds: 0 }  => none
}

test "the first two summers of seed 7 have these accounts" {
  var world = World(7)
  world.run(2 * calendar.year)
  expect world.history[0].accounts == [
    Account {
      shape: :shallow,
      whole: Crop { blossoms: 82, seeds: 151 },
      holed: Crop { blossoms: 0, seeds: 0 },
      sipped: 205,
      stolen: 0,
      eaten: 19,
      crowded_out: 95,
      seedlings: 37,
    },
    Account { shape: :middling, eaten: 0, crowded_out: 0, seedlings: 0 },
    Account {
      shape: :deep,
      whole: Crop { blossoms: 45, seeds: 192 },
      holed: Crop { blossoms: 38, seeds: 52 },
      sipped: 674,
      stolen: 425,
      eaten: 48,
      crowded_out: 148,
      seedlings: 48,
    },
  ]
  Account { whole, holed, .. } = world.history[1].accounts[2]
  expect whole == Crop { blossoms: 36, seeds: 142 } and holed == Crop { blossoms: 65, seeds: 90 }
}

test "a seedling counts even if the viewer sows on its plot, before the seeds fly or after" {
  var world = World(7)
  run_until(edit world, calendar.seeds_fly + each(-1, 1))
  for plot in 0..plot_count { world.sow(plot, 9) }
  world.run(20 * second)
  expect world.history[0].accounts.map(account => account.seedlings) == [37, 0, 48]
}
