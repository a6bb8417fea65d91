import ../../rules/flower { Traffic }
import ../fixtures { Moment, await_bee, back_right, front_right, plots_where, run_until }
import ../forager { Job }
import ../plant { Stage }

fn collared_plots(world: World) -> List<Plot> {
  plots_where(plot => is_collared(world.plants[plot]))
}

test "a collar goes on one plant and comes off again, and bare ground takes none" {
  var world = World(7)
  for plot in [3, back_right, front_right] { world.toggle_collar(plot) }
  expect collared_plots(world) == [3, back_right] and world.plants[front_right] is none
  world.toggle_collar(3)
  expect collared_plots(world) == [back_right]
}

test "a snip does nothing to a collared plant, and cuts it once the collar is off" {
  var world = World(7)
  (side, summer) = (each(Side.left, Side.right), world.this_summer())
  world.toggle_collar(back_right)
  world.snip(back_right, side)
  expect world.meadow.flowers[back_right]?.is_holed() == false and world.this_summer() == summer

  world.toggle_collar(back_right)
  world.snip(back_right, side)
  expect world.meadow.flowers[back_right]?.maker_of(side) == :viewer
}

test "collars that are put on and taken off between two ticks leave the year as it would have been" {
  var world = World(7), untouched = World(7)
  while world.tick < calendar.seeds_fly {
    for turn in 0..2 * plot_count { world.toggle_collar(turn % plot_count) }
    world.run(second)
    untouched.run(second)
  }

  expect world.history == untouched.history and world.history[0].seeds == 395
}

test "sowing takes the collar off, whatever is sown, and however far the plant has grown" {
  var world = World(7)
  stage = each(Stage.seed, Stage.rising, Stage.budding, Stage.open, Stage.wilting, Stage.spent)
  world.sow(back_right, deep_seed)
  while world.plants[back_right]?.stage != stage { world.run(1) }
  for plot in [3, back_right] { world.toggle_collar(plot) }
  world.sow(back_right, each(deep_seed, shallow_seed))
  expect collared_plots(world) == [3]
}

test "a collar lasts until spring, and then only on a seed that was waiting for it" {
  var world = World(7)
  for plot in 0..plot_count { world.toggle_collar(plot) }
  run_until(edit world, each(72, 86) * second)
  for plot in [3, back_right] { world.sow(plot, deep_seed) }
  world.toggle_collar(back_right)
  run_until(edit world, calendar.year - 1)
  expect collared_plots(world).size == world.plants.count(place => place is not none) - 1

  world.run(8 * second)
  expect collared_plots(world) == [back_right] and world.plants[back_right]?.stage == :open
  world.run(calendar.year)
  expect collared_plots(world) == []
}

test "from when the seeds fly until the thaw, only a sown seed can gain or lose a collar" {
  var world = World(7)
  (collared, sown_in_summer, sown_late) = (3, 4, 5)
  world.sow(sown_in_summer, deep_seed)
  run_until(edit world, calendar.seeds_fly - 1)
  world.toggle_collar(collared)
  run_until(edit world, each(calendar.seeds_fly, calendar.year - 1))
  world.sow(sown_late, deep_seed)
  for plot in 0..plot_count { world.toggle_collar(plot) }
  expect collared_plots(world) == [collared, sown_late]
  for plot in 0..plot_count { world.toggle_collar(plot) }
  expect collared_plots(world) == [collared]

  run_until(edit world, calendar.year - 1)
  world.run(1)
  world.toggle_collar(back_right)
  expect world.tick == 0 and collared_plots(world) == [back_right]
}

// ## Bees and collars

test "a collared plant's blossoms all stay whole, and it's still visited by the front" {
  var world = World(7)
  world.toggle_collar(back_right)
  run_until(edit world, calendar.seeds_fly)
  blossoms = world.meadow.dead.filter(gone => gone.plot == back_right)
  expect blossoms.size >= 2 and not blossoms.any(gone => gone.blossom.is_holed())

  life = world.biography(back_right) else panic("it's there")
  expect life.by_side == Traffic {} and life.by_front.drops > 0 and life.seeds > 0
  world.run(20 * second)
  expect world.plants[back_right]?.has_collar == false
}

fn collar_all(edit world: World) {
  for plot in 0..plot_count { world.toggle_collar(plot) }
}

test "a meadow that's collared in spring isn't robbed that summer, and both shapes set seed" {
  var world = World(7)
  run_until(edit world, calendar.year + each(0, second, 2 * second))
  collar_all(edit world)
  world.run(calendar.year)
  summer = world.history[1]
  expect (summer.left_holes, summer.right_holes, summer.stolen) == (0, 0, 0)
  expect summer.accounts.all(account => account.holed.blossoms == 0)
  for account in [summer.accounts[0], summer.accounts[2]] {
    expect account.sipped > 0 and account.whole.seeds > 0
  }

  expect world.year == 3 and collared_plots(world) == []
}

test "when the whole meadow is collared in midsummer, every bee goes on to feed by the front" {
  var world = World(each(1..=10))
  run_until(edit world, 35 * second)
  collar_all(edit world)
  guests = copy world.meadow.guests
  run_until(edit world, calendar.autumn_begins)
  for who, guest in world.meadow.guests {
    expect guest.sipped > guests[who].sipped and guest.stolen == guests[who].stolen
  }
}

test "a robber gives up a flower that's collared under her, and gets and learns nothing" {
  var world = World(each(1, 2, 3))
  is_cut = each(true, false)
  (who, Job { plot, .. }) = await_bee(
    edit world,
    each(Moment.on_her_way, Moment.just_landed, Moment.about_to_finish),
    visit => if is_cut { visit is :cut(_) } else { visit is :find(_, _) },
  )
  (guest, blossom) = (copy world.meadow.guests[who], copy world.meadow.flowers[plot])
  world.toggle_collar(plot)
  world.run(1)
  expect world.foragers[who].job()?.plot != plot and world.meadow.guests[who] == guest

  world.run(5 * second)
  expect world.meadow.flowers[plot]?.by_side == blossom?.by_side
  expect world.meadow.flowers[plot]?.is_holed() == not is_cut
}

test "a searcher doesn't turn to a hole that was snipped just before the collar went on" {
  var world = World(each(1, 2, 3))
  moment = each(Moment.on_her_way, Moment.just_landed, Moment.about_to_finish)
  (_, Job { plot, .. }) = await_bee(edit world, moment, visit => visit is :miss(_))
  world.snip(plot, each(Side.left, Side.right))
  world.toggle_collar(plot)
  world.run(8 * second)
  expect world.meadow.flowers[plot]?.by_side == Traffic {}
}

test "a bee who's going in by the front takes no notice of a collar" {
  var world = World(each(1, 2, 3))
  (who, Job { plot, .. }) = await_bee(edit world, :about_to_finish, visit => visit == :enter)
  var untouched = copy world
  world.toggle_collar(plot)
  world.run(1)
  untouched.run(1)
  expect world.news.any(news => news.who == who and news.tick == world.tick)
  expect world.meadow == untouched.meadow
}

test "a hole stays under a collar, and is robbed again once the collar is off" {
  var world = World(7)
  for plot in 0..plot_count { world.snip(plot, :left) }
  collar_all(edit world)
  stolen = world.this_summer().stolen
  world.run(10 * second)
  expect world.meadow.flowers.all(place => place?.has_hole(:left) != false)
  expect world.this_summer().stolen == stolen

  collar_all(edit world)
  world.run(10 * second)
  expect world.this_summer().stolen > stolen + 50
}
