import ./fixtures { run_until }
import ./world { World, without_bees }

test "a flower that no bee visits fills with nectar" {
  var world = without_bees(World(1))
  world.run(16 * second)
  blossoms = world.meadow.flowers.filter_map(place => place)
  expect blossoms.size > 70
  expect blossoms.all(blossom => blossom.nectar == flower.capacity(blossom.depth))
}

test "every flower has died by the time that the seeds fly" {
  var world = World(each(1, 2, 3))
  run_until(edit world, calendar.seeds_fly - 1)
  expect world.meadow.flowers.all(place => place is none)
  expect world.plants.all(plant => plant is none or plant?.stage == :spent)
}

type Meddling = sow(Plot, Depth) | snip(Plot, Side) | wait(u8)

// The proofs are about a Meadow. This checks that the world drives it as the rules intend.
test "whatever the viewer does, a blossom is shown just where the meadow has a flower" (
  steps: List<Meddling>,
) {
  var world = World(1)
  for step in steps {
    match step {
      :sow(plot, depth) => world.sow(plot, depth)
      :snip(plot, side) => world.snip(plot, side)
      :wait(time) => world.run(Int(time) * 4)
    }

    for plot, plant in world.plants {
      shown = if plant?.stage is some(:open | :wilting) { plant?.depth } else { none }
      expect world.meadow.flowers[plot]?.depth == shown
    }
  }
}
