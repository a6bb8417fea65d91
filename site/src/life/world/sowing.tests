import ../fixtures { run_until }

test "a sown seed replaces the flower that was there, holes and all, and soon blooms" {
  var world = World(1)
  plot = world.plants.find_where(plant => plant?.depth == 13) else panic("no deep flower")
  for _ in 0..2 { world.snip(plot, :left) }
  expect world.this_summer().left_holes == 1

  world.sow(plot, 4)
  world.run(3 * second)
  expect world.meadow.flowers[plot] is some(blossom)
    and blossom.depth == 4
    and not blossom.is_holed()
}

test "a bee leaves a flower that's dug up under her" {
  var world = World(1)
  run_until(edit world, 20 * second)
  for plot in 0..plot_count { world.sow(plot, 9) }
  world.step()
  expect world.foragers.all(forager => forager.task is :roaming(_))
}

test "a meadow that's sown with trumpets in midsummer still has about twenty shallow plants next year" {
  var shallow = 0
  for seed in 1..=20 {
    var world = World(seed)
    run_until(edit world, 40 * second)
    seeds = world.this_summer().seeds
    for plot in 0..plot_count { world.sow(plot, deep_seed) }
    expect world.meadow.seeds.size == seeds
    run_until(edit world, calendar.year + opening_tick)
    shallow += world.this_summer().shallow
  }

  expect 17 * 20 < shallow < 25 * 20
}

test "sowing on a bud of the same depth makes it the viewer's, and doesn't set it back" {
  var world = World(7)
  while world.plants[18]?.stage != :budding { world.run(1) }
  world.run(second)
  expect world.biography(18)?.seeds == 6
  world.sow(18, 13)
  expect world.plants[18] is some(Plant { origin: :sown, stage: :budding, seeds: 0, .. })
  expect world.plants[18]?.progress() == 0.5 and world.biography(18) == Biography {}
}

// ## Sowing late

test "a seed waits for spring just if it won't come up this year" {
  var world = World(1)
  run_until(edit world, 68 * second)
  var waits = List<Bool?>()
  for plot in 0..plot_count {
    world.sow(plot, 9)
    waits.push(world.plants[plot]?.waits_for_spring(world.tick))
    world.run(1)
  }

  run_until(edit world, calendar.year - 1)
  expect waits.has(true) and waits.has(false)
  expect waits == world.plants.map(plant => some(plant?.stage == :seed))
  expect waits == world.plants.map(plant => plant?.waits_for_spring(world.tick))
  world.run(1)
  expect not world.plants.any(plant => plant?.waits_for_spring(world.tick) == true)
}

test "a seed that's sown at any moment of late summer has no flower left when the seeds fly" {
  var world = World(1)

  // A plot is sown every other tick, so the sowing passes the last moment at which one can come up.
  for plot in 0..plot_count {
    run_until(edit world, calendar.autumn_begins - 6 * second + 2 * (plot - plot_count / 2))
    world.sow(plot, 9)
  }

  run_until(edit world, calendar.seeds_fly - 1)
  expect world.meadow.flowers.all(place => place is none)
  expect world.plants[0]?.stage == :spent and world.plants[plot_count - 1]?.stage == :seed
}

test "a seed that's sown in autumn or winter comes up in spring, in place of the wild ones" {
  var world = World(1)
  run_until(edit world, each(72, 80, 89) * second)
  for plot in 0..plot_count { world.sow(plot, 9) }
  run_until(edit world, calendar.year + 8 * second)
  expect world.year == 2 and world.this_summer().middling == plot_count
}
