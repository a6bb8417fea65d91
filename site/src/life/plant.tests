import ./world { World, deep_seed, shallow_seed }

// In seed 7's first year, the back row ends with a 13 mm plant, and the front row with bare ground.
const back_right = 18
const front_right = 89

fn run_until(edit world: World, tick: Int) { world.run(tick - world.tick) }

fn collared_plots(world: World) -> List<Int> {
  List.filled_by(plot_count, plot => plot).filter(plot => is_collared(world.plants[plot]))
}

test "a collar goes on one plant and comes off again, and bare ground takes none" {
  var world = World(7)
  for plot in [3, back_right, front_right] { world.toggle_collar(plot) }
  expect collared_plots(world) == [3, back_right] and world.plants[front_right] is none
  world.toggle_collar(3)
  expect collared_plots(world) == [back_right]
}

test "a snip does nothing to a collared plant, and cuts it once the collar is off" {
  var world = World(7)
  (side, summer) = (each(Side.left, Side.right), world.this_summer())
  world.toggle_collar(back_right)
  world.snip(back_right, side)
  expect world.meadow.flowers[back_right]?.is_holed() == false and world.this_summer() == summer

  world.toggle_collar(back_right)
  world.snip(back_right, side)
  expect world.meadow.flowers[back_right]?.maker_of(side) == :viewer
}

test "collars that are put on and taken off between two ticks leave the year as it would have been" {
  var world = World(7), untouched = World(7)
  while world.tick < calendar.seeds_fly {
    for turn in 0..2 * plot_count { world.toggle_collar(turn % plot_count) }
    world.run(second)
    untouched.run(second)
  }

  expect world.history == untouched.history and world.history[0].seeds == 395
}

test "sowing takes the collar off, whatever is sown, and however far the plant has grown" {
  var world = World(7)
  stage = each(Stage.seed, Stage.rising, Stage.budding, Stage.open, Stage.wilting, Stage.spent)
  world.sow(back_right, deep_seed)
  while world.plants[back_right]?.stage != stage { world.run(1) }
  for plot in [3, back_right] { world.toggle_collar(plot) }
  world.sow(back_right, each(deep_seed, shallow_seed))
  expect collared_plots(world) == [3]
}

test "a collar lasts until spring, and then only on a seed that was waiting for it" {
  var world = World(7)
  for plot in 0..plot_count { world.toggle_collar(plot) }
  run_until(edit world, each(72, 86) * second)
  for plot in [3, back_right] { world.sow(plot, deep_seed) }
  world.toggle_collar(back_right)
  run_until(edit world, calendar.year - 1)
  expect collared_plots(world).size == world.plants.count(place => place is not none) - 1

  world.run(8 * second)
  expect collared_plots(world) == [back_right] and world.plants[back_right]?.stage == :open
  world.run(calendar.year)
  expect collared_plots(world) == []
}
