import ../rules/flower { Side }
import ../rules/meadow { plot_count }
import ./account { Crop }
import ./calendar { second }
import ./fixtures { four_seeds, run_until }
import ./world { World, deep_seed, shallow_seed }

test "a plant's summer adds up all its blossoms, and its seedlings are those of its own seed" {
  var world = World(7)
  run_until(edit world, 60 * second)
  early = Biography {
    seeds: 8,
    by_front: Traffic { visits: 4, drops: 18 },
    by_side: Traffic { visits: 1, drops: 5 },
  }

  expect world.biography(18) == early and world.biography(89) is none

  run_until(edit world, calendar.seeds_fly)
  expect world.biography(18) == Biography { ..early, by_side: Traffic { visits: 2, drops: 10 } }
  expect world.biography(88)
    == Biography { seeds: 10, by_front: Traffic { visits: 6, drops: 29 }, seedlings: [87, 88, 89] }
}

test "each plant knows where it came from, and starts the year from nothing" {
  var world = World(7)
  expect world.plants.all(plant => plant is none or plant?.origin == :first_meadow)
  run_until(edit world, calendar.year - 1)
  world.sow(5, deep_seed)
  seedlings = copy world.seedlings
  world.run(1)
  expect world.plants[5]?.origin == :sown
  expect (world.plants[78]?.depth, world.plants[78]?.origin) == (3, :bred(5, 4))
  for plot, place in world.plants {
    plant = place else continue
    expect (plant.origin == :stray) == (plot != 5 and seedlings[plot] is none)
    expect world.biography(plot) == Biography {}
  }
}

test "a blossom that's snipped and sown over is counted once, and its seed isn't the new plant's" {
  depth = each(shallow_seed, deep_seed)
  var orphans = 0
  for seed in 1..=10 {
    var world = World(seed)
    while four_seeds(world) is none { world.run(1) }
    plot = four_seeds(world) else panic("it's there")
    expect world.meadow.dead.is_empty()
    for side in Side.all { world.snip(plot, side) }
    world.sow(plot, depth)
    expect world.plants[plot]?.depth == depth and world.plants[plot]?.origin == :sown
    expect world.biography(plot) == Biography {}

    deep = account.Account.of(:deep, world.meadow, [], [])
    expect (deep.whole, deep.holed)
      == (Crop { blossoms: 0, seeds: 0 }, Crop { blossoms: 1, seeds: 4 })

    run_until(edit world, calendar.seeds_fly)
    for bed, place in world.seedlings {
      if place?.seed.plot != plot { continue }
      is_orphan = place?.seed.dead_index == 0
      expect world.biography(plot)?.seedlings.has(bed) == not is_orphan
      if is_orphan { orphans += 1 }
    }
  }

  expect orphans > 0
}

test "sowing on a bud of the same depth makes it the viewer's, and doesn't set it back" {
  var world = World(7)
  while world.plants[18]?.stage != :budding { world.run(1) }
  world.run(second)
  expect world.biography(18)?.seeds == 6
  world.sow(18, 13)
  expect world.plants[18] is some(Plant { origin: :sown, stage: :budding, seeds: 0, .. })
  expect world.plants[18]?.progress() == 0.5 and world.biography(18) == Biography {}
}

test "a seed waits for spring just if it won't come up this year" {
  var world = World(1)
  run_until(edit world, 68 * second)
  var waits = List<Bool?>()
  for plot in 0..plot_count {
    world.sow(plot, 9)
    waits.push(world.plants[plot]?.waits_for_spring(world.tick))
    world.run(1)
  }

  run_until(edit world, calendar.year - 1)
  expect waits.has(true) and waits.has(false)
  expect waits == world.plants.map(plant => some(plant?.stage == :seed))
  expect waits == world.plants.map(plant => plant?.waits_for_spring(world.tick))
  world.run(1)
  expect not world.plants.any(plant => plant?.waits_for_spring(world.tick) == true)
}
