// A slow model of the cards and the accounts: a clerk who keeps the books by watching the meadow.
// He reads none of the world's own counts, and must share no code with them.
import random
import ../rules/flower { Depth, Flower, Maker, Side, Traffic }
import ../rules/meadow { Plot, plot_count }
import ./account { Account }
import ./biography { Biography }
import ./calendar { second }
import ./fixtures { run_until }
import ./world { World }

// His figures for the flowers of one shape.
data Tally {
  whole_blossoms: Int = 0,
  whole_seeds: Int = 0,
  holed_blossoms: Int = 0,
  holed_seeds: Int = 0,
  sipped: Int = 0,
  stolen: Int = 0,
  eaten: Int = 0,
  crowded_out: Int = 0,
  seedlings: Int = 0,
}

fn Tally.seeds(self) -> Int { @whole_seeds + @holed_seeds }

fn Tally.of(account: Account) -> Tally {
  Account { whole, holed, sipped, stolen, eaten, crowded_out, seedlings, .. } = account
  Tally {
    whole_blossoms: whole.blossoms,
    whole_seeds: whole.seeds,
    holed_blossoms: holed.blossoms,
    holed_seeds: holed.seeds,
    sipped,
    stolen,
    eaten,
    crowded_out,
    seedlings,
  }
}

// `tallies` are the shallow, the middling and the deep. `owners` says for each seed whether its
// plant is still on its plot, and `collars` has the plots whose plants wear one.
data Clerk {
  tallies: List<Tally> = List.filled(3, Tally {}),
  lives: List<Biography> = List.filled(plot_count, Biography {}),
  makers: Map<(Plot, Side), Maker> = Map(),
  owners: List<Plot?> = [],
  collars: Set<Plot> = Set(),
}

fn Clerk.tally_for(self, depth: Depth) -> edit Tally {
  @tallies[if depth < 7 { 0 } else if depth < 10 { 1 } else { 2 }]
}

fn Clerk.bury(edit self, plot: Plot, blossom: Flower) {
  holes = Side.all.filter_map(side => @makers.swap_remove((plot, side)))
  edit tally = @tally_for(blossom.depth)
  if holes.is_empty() {
    tally.whole_blossoms += 1
    tally.whole_seeds += blossom.fathers.size
  } else {
    tally.holed_blossoms += 1
    tally.holed_seeds += blossom.fathers.size
  }

  for _ in blossom.fathers { @owners.push(plot) }
}

fn Clerk.sow(edit self, edit world: World, plot: Plot, depth: Depth) {
  if world.meadow.flowers[plot] is some(blossom) { @bury(plot, blossom) }
  for edit owner in @owners {
    if owner == plot { owner = none }
  }

  @lives[plot] = Biography {}
  _ = @collars.swap_remove(plot)
  world.sow(plot, depth)
}

fn Clerk.toggle_collar(edit self, edit world: World, plot: Plot) {
  is_allowed = world.plants[plot] is some(plant)
    and (world.tick < calendar.seeds_fly or (plant.origin == :sown and plant.stage == :seed))
  if is_allowed and @collars.has(plot) {
    _ = @collars.swap_remove(plot)
  } else if is_allowed {
    @collars.add(plot)
  }

  world.toggle_collar(plot)
}

fn Clerk.snip(edit self, edit world: World, plot: Plot, side: Side) {
  if world.meadow.flowers[plot] is not none and not @collars.has(plot) {
    _ = @makers.get_or_insert((plot, side), :viewer)
  }

  world.snip(plot, side)
}

fn Clerk.watch_a_tick(edit self, edit world: World) {
  flowers = copy world.meadow.flowers
  harvests = world.meadow.guests.map(guest => guest.harvest())
  if world.tick + 1 == calendar.seeds_fly { @count_landings(world) }

  // Only a seed keeps its collar into the next year.
  if world.tick + 1 == calendar.year { @collars.retain(plot => world.plants[plot]?.stage == :seed) }
  world.run(1)
  if world.tick == 0 {
    self = Clerk { collars: @collars }
    return
  }

  for plot, place in flowers {
    was = place else continue
    match world.meadow.flowers[plot] {
      some(now) => @lives[plot].seeds += now.fathers.size - was.fathers.size
      none => @bury(plot, was)
    }
  }

  for news in world.news {
    if news.tick != world.tick or news.visit is :miss(_) { continue }
    expect news.visit == :enter or not @collars.has(news.plot)
    drops = world.meadow.guests[news.who].harvest() - harvests[news.who]
    edit route = if news.visit == :enter {
      @lives[news.plot].by_front
    } else {
      @lives[news.plot].by_side
    }

    route = Traffic { visits: route.visits + 1, drops: route.drops + drops }
    edit tally = @tally_for(news.depth)
    if news.visit == :enter { tally.sipped += drops } else { tally.stolen += drops }
    if news.visit is :cut(side) { @makers[(news.plot, side)] = :bee(news.who) }
  }

  if world.tick == calendar.seeds_fly { @count_seedlings(world) }
}

// Each seed is taken for eaten until it lands, and then for crowded out until it comes up.
fn Clerk.count_landings(edit self, autumn: World) {
  for edit tally in @tallies { tally.eaten = tally.seeds() }
  for landing in world.landings_to_come(autumn) {
    edit tally = @tally_for(landing.seed.mother)
    tally.eaten -= 1
    tally.crowded_out += 1
  }
}

fn Clerk.count_seedlings(edit self, world: World) {
  for bed, place in world.seedlings {
    child = place else continue
    edit tally = @tally_for(child.seed.mother)
    tally.crowded_out -= 1
    tally.seedlings += 1
    number = world.meadow.seeds.find(child.seed) else panic("it was set")
    if @owners[number] is some(plot) { @lives[plot].seedlings.push(bed) }
  }
}

fn Clerk.audit(self, world: World) {
  for plot, place in world.meadow.flowers {
    expect (world.biography(plot) else Biography {}) == @lives[plot]
    expect (world.plants[plot]?.has_collar else false) == @collars.has(plot)
    for side in Side.all {
      expect (place else Flower(3)).maker_of(side) == @makers.get((plot, side))
    }
  }

  if world.tick < calendar.seeds_fly { return }
  summer = world.history.last() else panic("it's over")
  expect summer.accounts.map(Tally.of) == @tallies
  expect @tallies.sum(Tally.seeds) == summer.seeds
  expect (@tallies.sum(tally => tally.sipped), @tallies.sum(tally => tally.stolen))
    == (summer.sipped, summer.stolen)
}

test "the cards and the accounts agree with the clerk, whatever is sown, snipped or collared" {
  set_time_limit(4m)
  (seed, ticks_between) = (each(1..=4), each(5, 40, 300, 100_000))
  has_collars = each(false, true)
  var world = World(seed), clerk = Clerk {}, rng = random.new(seed)
  run_until(edit world, calendar.year)
  for tick in 1..=2 * calendar.year {
    plot = rng.below(plot_count)
    if rng.below(ticks_between) == 0 {
      match rng.below(4) {
        0 => clerk.sow(edit world, plot, rng.between(3, 15))
        1 => clerk.sow(edit world, plot, world.plants[plot]?.depth else 13)
        else => clerk.snip(edit world, plot, Side.all[rng.below(2)])
      }
    }

    if has_collars and rng.below(10) == 0 { clerk.toggle_collar(edit world, plot) }

    clerk.watch_a_tick(edit world)
    if tick % second == 0 { clerk.audit(world) }
  }
}
