import ../rules/flower { Side }
import ./account { Crop }
import ./calendar { second }
import ./fixtures { four_seeds, run_until }
import ./world { World, deep_seed, shallow_seed }

test "a plant's summer adds up all its blossoms, and its seedlings are those of its own seed" {
  var world = World(7)
  run_until(edit world, 60 * second)
  early = Biography {
    seeds: 8,
    by_front: Traffic { visits: 4, drops: 18 },
    by_side: Traffic { visits: 1, drops: 5 },
  }

  expect world.biography(18) == early and world.biography(89) is none

  run_until(edit world, calendar.seeds_fly)
  expect world.biography(18) == Biography { ..early, by_side: Traffic { visits: 2, drops: 10 } }
  expect world.biography(88)
    == Biography { seeds: 10, by_front: Traffic { visits: 6, drops: 29 }, seedlings: [87, 88, 89] }
}

test "a blossom that's snipped and sown over is counted once, and its seed isn't the new plant's" {
  depth = each(shallow_seed, deep_seed)
  var orphans = 0
  for seed in 1..=10 {
    var world = World(seed)
    while four_seeds(world) is none { world.run(1) }
    plot = four_seeds(world) else panic("it's there")
    expect world.meadow.dead.is_empty()
    for side in Side.all { world.snip(plot, side) }
    world.sow(plot, depth)
    expect world.plants[plot]?.depth == depth and world.plants[plot]?.origin == :sown
    expect world.biography(plot) == Biography {}

    deep = account.Account.of(:deep, world.meadow, [], [])
    expect (deep.whole, deep.holed)
      == (Crop { blossoms: 0, seeds: 0 }, Crop { blossoms: 1, seeds: 4 })

    run_until(edit world, calendar.seeds_fly)
    for bed, place in world.seedlings {
      if place?.seed.plot != plot { continue }
      is_orphan = place?.seed.dead_index == 0
      expect world.biography(plot)?.seedlings.has(bed) == not is_orphan
      if is_orphan { orphans += 1 }
    }
  }

  expect orphans > 0
}
