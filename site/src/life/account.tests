import random
import ../rules/flower { Depth, Maker, Side, Traffic }
import ../rules/meadow { Plot, plot_count }
import ./biography { Biography }
import ./calendar { second }
import ./fixtures { run_until }
import ./world { World }

test Crop.tenths_each {
  Crop { blossoms: 4, seeds: 9 }  => 23
  Crop { blossoms: 20, seeds: 7 } => 4
  Crop { blossoms: 5, seeds: 9 }  => 18
  Crop { blossoms: 3, seeds: 1 }  => 3
  Crop { blossoms: 5, seeds: 0 }  => 0
  Crop { blossoms: 0, seeds: 0 }  => none
}

fn figures_of(account: Account) -> List<Int> {
  Account { whole, holed, sipped, stolen, eaten, crowded_out, seedlings, .. } = account
  [
    whole.blossoms,
    whole.seeds,
    holed.blossoms,
    holed.seeds,
    sipped,
    stolen,
    eaten,
    crowded_out,
    seedlings,
  ]
}

test "the first two summers of seed 7 have these accounts" {
  var world = World(7)
  world.run(2 * calendar.year)
  expect world.history[0].accounts.map(figures_of) == [
    [82, 151, 0, 0, 205, 0, 19, 95, 37],
    [0, 0, 0, 0, 0, 0, 0, 0, 0],
    [45, 192, 38, 52, 674, 425, 48, 148, 48],
  ]
  expect figures_of(world.history[1].accounts[2])[..4] == [36, 142, 65, 90]
}

test "a seedling counts even if the viewer sows on its plot, before the seeds fly or after" {
  var world = World(7)
  run_until(edit world, calendar.seeds_fly + each(-1, 1))
  for plot in 0..plot_count { world.sow(plot, 9) }
  world.run(20 * second)
  expect world.history[0].accounts.map(account => account.seedlings) == [37, 0, 48]
}

// ## A clerk who keeps the books by watching

// He reads none of the world's own counts. `tallies` has nine figures for each shape, in the order
// of `figures_of`, and `owners` says for each seed whether its plant is still on its plot.
// `collars` has the plots whose plants wear one.
data Clerk {
  tallies: List<List<Int>> = List.filled(3, List.filled(9, 0)),
  lives: List<Biography> = List.filled(plot_count, Biography {}),
  makers: Map<(Plot, Side), Maker> = Map(),
  owners: List<Plot?> = [],
  collars: Set<Plot> = Set(),
}

fn row_of(depth: Int) -> Int {
  if depth < 7 { 0 } else if depth < 10 { 1 } else { 2 }
}

fn Clerk.bury(edit self, plot: Plot, blossom: Flower) {
  holes = Side.all.filter_map(side => @makers.swap_remove((plot, side)))
  column = if holes.is_empty() { 0 } else { 2 }
  @tallies[row_of(blossom.depth)][column] += 1
  @tallies[row_of(blossom.depth)][column + 1] += blossom.fathers.size
  for _ in blossom.fathers { @owners.push(plot) }
}

fn Clerk.sow(edit self, edit world: World, plot: Plot, depth: Depth) {
  if world.meadow.flowers[plot] is some(blossom) { @bury(plot, blossom) }
  for edit owner in @owners {
    if owner == plot { owner = none }
  }

  @lives[plot] = Biography {}
  _ = @collars.swap_remove(plot)
  world.sow(plot, depth)
}

fn Clerk.toggle_collar(edit self, edit world: World, plot: Plot) {
  is_allowed = world.plants[plot] is some(plant)
    and (world.tick < calendar.seeds_fly or (plant.origin == :sown and plant.stage == :seed))
  if is_allowed and @collars.has(plot) {
    _ = @collars.swap_remove(plot)
  } else if is_allowed {
    @collars.add(plot)
  }

  world.toggle_collar(plot)
}

fn Clerk.snip(edit self, edit world: World, plot: Plot, side: Side) {
  if world.meadow.flowers[plot] is not none and not @collars.has(plot) {
    _ = @makers.get_or_insert((plot, side), :viewer)
  }

  world.snip(plot, side)
}

fn Clerk.watch_a_tick(edit self, edit world: World) {
  flowers = copy world.meadow.flowers
  harvests = world.meadow.guests.map(guest => guest.harvest())
  if world.tick + 1 == calendar.seeds_fly { @count_landings(world) }

  // Only a seed keeps its collar into the next year.
  if world.tick + 1 == calendar.year { @collars.retain(plot => world.plants[plot]?.stage == :seed) }
  world.run(1)
  if world.tick == 0 {
    self = Clerk { collars: @collars }
    return
  }

  for plot, place in flowers {
    was = place else continue
    match world.meadow.flowers[plot] {
      some(now) => @lives[plot].seeds += now.fathers.size - was.fathers.size
      none => @bury(plot, was)
    }
  }

  for news in world.news {
    if news.tick != world.tick or news.visit is :miss(_) { continue }
    expect news.visit == :enter or not @collars.has(news.plot)
    drops = world.meadow.guests[news.who].harvest() - harvests[news.who]
    edit route = if news.visit == :enter {
      @lives[news.plot].by_front
    } else {
      @lives[news.plot].by_side
    }

    route = Traffic { visits: route.visits + 1, drops: route.drops + drops }
    @tallies[row_of(news.depth)][if news.visit == :enter { 4 } else { 5 }] += drops
    if news.visit is :cut(side) { @makers[(news.plot, side)] = :bee(news.who) }
  }

  if world.tick == calendar.seeds_fly { @count_seedlings(world) }
}

// Each seed is taken for eaten until it lands, and then for crowded out until it comes up.
fn Clerk.count_landings(edit self, autumn: World) {
  for edit row in @tallies { row[6] = row[1] + row[3] }
  for landing in world.landings_to_come(autumn) { @move_on(landing.seed.mother, 6) }
}

fn Clerk.count_seedlings(edit self, world: World) {
  for bed, place in world.seedlings {
    child = place else continue
    @move_on(child.seed.mother, 7)
    number = world.meadow.seeds.find(child.seed) else panic("it was set")
    if @owners[number] is some(plot) { @lives[plot].seedlings.push(bed) }
  }
}

fn Clerk.move_on(edit self, mother: Depth, from: Int) {
  @tallies[row_of(mother)][from] -= 1
  @tallies[row_of(mother)][from + 1] += 1
}

fn Clerk.audit(self, world: World) {
  for plot, place in world.meadow.flowers {
    expect (world.biography(plot) else Biography {}) == @lives[plot]
    expect (world.plants[plot]?.has_collar else false) == @collars.has(plot)
    for side in Side.all {
      expect (place else Flower(3)).maker_of(side) == @makers.get((plot, side))
    }
  }

  if world.tick < calendar.seeds_fly { return }
  summer = world.history.last() else panic("it's over")
  expect summer.accounts.map(figures_of) == @tallies
  expect @tallies.sum(row => row[1] + row[3]) == summer.seeds
  expect (@tallies.sum(row => row[4]), @tallies.sum(row => row[5]))
    == (summer.sipped, summer.stolen)
}

test "the cards and the accounts agree with the clerk, whatever is sown, snipped or collared" {
  set_time_limit(4m)
  (seed, ticks_between) = (each(1..=4), each(5, 40, 300, 100_000))
  has_collars = each(false, true)
  var world = World(seed), clerk = Clerk {}, rng = random.new(seed)
  run_until(edit world, calendar.year)
  for tick in 1..=2 * calendar.year {
    plot = rng.below(plot_count)
    if rng.below(ticks_between) == 0 {
      match rng.below(4) {
        0 => clerk.sow(edit world, plot, rng.between(3, 15))
        1 => clerk.sow(edit world, plot, world.plants[plot]?.depth else 13)
        else => clerk.snip(edit world, plot, Side.all[rng.below(2)])
      }
    }

    if has_collars and rng.below(10) == 0 { clerk.toggle_collar(edit world, plot) }

    clerk.watch_a_tick(edit world)
    if tick % second == 0 { clerk.audit(world) }
  }
}
