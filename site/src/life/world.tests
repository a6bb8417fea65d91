import ../rules/habits { Method }
import ./fixtures { await_bee, plots_where, run_until }

test "every plant is in bloom when the world begins, and every bee is out" {
  world = World(1)
  expect world.plants.count(plant => plant?.stage == :open) > 70
  expect world.plants.all(plant => plant is none or plant?.stage == :open)
  expect world.foragers.all(forager => forager.task is not :resting(_))
}

test "a meadow begins with no hole that nobody made" {
  world = World(123456)
  expect world.meadow.guests.all(guest => guest.bee.habit(:cut).practice == 0)
  expect world.meadow.flowers.all(place => place?.is_holed() != true) and world.holes == Holes {}
}

test "in any meadow as it begins, the holes and their figures are just the cuts that bees finished" (
  seed: Int,
) {
  // A visitor's seed is below a million, unless the address gives one.
  world = World(each(seed, seed.floor_mod(1_000_000)))
  cuts = world.meadow.guests.sum(guest => guest.bee.habit(:cut).practice)
  var holes = Holes {}, seen = List<flower.Flower?>.filled(plot_count, none)
  tally(edit holes, edit seen, world)
  expect holes == world.holes and holes.left + holes.right == cuts
}

test "a flower that no bee visits fills with nectar" {
  var world = World(1)
  world.foragers.clear()
  world.run(16 * second)
  blossoms = world.meadow.flowers.filter_map(place => place)
  expect blossoms.size > 70
  expect blossoms.all(blossom => blossom.nectar == flower.capacity(blossom.depth))
}

test "no two bees are ever after the same flower" {
  var world = World(1)
  for _ in 0..30 * second {
    world.step()
    plots = world.foragers.filter_map(forager => forager.job()?.plot)
    expect Set.of(plots).size == plots.size
  }
}

test "in one summer, every bee feeds, and short tongues steal the most" {
  var world = World(each(1, 2, 3))
  run_until(edit world, calendar.autumn_begins)
  guests = world.meadow.guests
  expect guests.all(guest => guest.harvest() > 10)
  short = guests.filter(guest => colony.of(guest.bee) == :short).sum(guest => guest.stolen)
  expect short > guests.sum(guest => guest.stolen) / 2
}

test "every flower has died by the time that the seeds fly" {
  var world = World(each(1, 2, 3))
  run_until(edit world, calendar.seeds_fly - 1)
  expect world.meadow.flowers.all(place => place is none)
  expect world.plants.all(plant => plant is none or plant?.stage == :spent)
}

test "a seed that's sown at any moment of late summer has no flower left when the seeds fly" {
  var world = World(1)

  // A plot is sown every other tick, so the sowing passes the last moment at which one can come up.
  for plot in 0..plot_count {
    run_until(edit world, calendar.autumn_begins - 6 * second + 2 * (plot - plot_count / 2))
    world.sow(plot, 9)
  }

  run_until(edit world, calendar.seeds_fly - 1)
  expect world.meadow.flowers.all(place => place is none)
  expect world.plants[0]?.stage == :spent and world.plants[plot_count - 1]?.stage == :seed
}

// About seven summers in ten are as one-sided as this. The sample is large, so that a change which
// only shuffles the random numbers still passes.
test "a summer's holes mostly come to be on one side, which may be either" {
  set_time_limit(2m)
  var lefts = 0, rights = 0
  for seed in 1..=200 {
    var world = World(seed)
    run_until(edit world, 70 * second)
    blossoms = world.meadow.flowers.filter_map(place => place)
    (left, right) =
      (blossoms.count(b => b.has_hole(:left)), blossoms.count(b => b.has_hole(:right)))
    if left > 2 * right + 5 { lefts += 1 }
    if right > 2 * left + 5 { rights += 1 }
  }

  expect lefts >= 50 and rights >= 50 and lefts + rights >= 120
}

// A world whose first summer has only the bees of one colony, carried into the next year.
fn summer_after_only(kind: colony.Colony, seed: Int) -> Summer {
  var world = World(seed)
  world.foragers =
    world.foragers.filter(forager => colony.of(world.meadow.guests[forager.who].bee) == kind)
  world.run(calendar.year)
  world.this_summer()
}

test "robbers alone leave a meadow of shallow flowers, and long tongues alone one of deep" {
  set_time_limit(2m)
  var shallow = 0, deep = 0
  for seed in 1..=30 {
    (robbed, served) = (summer_after_only(:short, seed), summer_after_only(:long, seed))
    expect robbed.year == 2 and robbed.deep < 12 and robbed.shallow > robbed.deep
    expect served.shallow < 25 and served.deep > served.shallow
    expect (robbed.short_bees, served.short_bees) == (20, 6)
    shallow += robbed.shallow
    deep += served.deep
  }

  // How many come up varies widely from one meadow to the next, so these are averages.
  expect shallow > 25 * 30 and deep > 55 * 30
}

test "a summer with no bees leaves only the seeds that blow in" {
  var world = World(1)
  world.foragers.clear()
  world.meadow = Meadow([])
  world.run(calendar.year)
  expect 1 <= world.plants.count(plant => plant is not none) <= strays
}

// A world whose seeds are about to fly.
fn late_autumn() -> World {
  var world = World(1)
  run_until(edit world, calendar.seeds_fly - 1)
  world
}

// The seedlings that it has once they've flown, if these were the summer's only seeds.
fn children_of(seeds: [Seed], take world: World) -> List<Seedling> {
  world.meadow = meadow.with_seeds(world.meadow, seeds)
  world.step()
  world.seedlings.filter_map(place => place)
}

test "the seed of two 8 mm flowers leaves seedlings of 7 to 9 mm" {
  children = children_of(
    List.filled(300, Seed { plot: 40, dead_index: 0, mother: 8, father: 8 }),
    late_autumn(),
  )
  expect not children.is_empty() and children.all(child => 7 <= child.depth <= 9)
}

test "the seed of any two depths that can cross leaves seedlings, from any plot" {
  autumn = late_autumn()
  for mother in flower.min_depth..=flower.max_depth {
    for gap in -flower.kinship..=flower.kinship {
      father = Depth.of(mother + gap) else continue
      for plot in 0..plot_count {
        children =
          children_of(List.filled(30, Seed { plot, dead_index: 0, mother, father }), autumn)
        expect not children.is_empty()
        expect children.all(
          child => child.seed.plot == plot and (2 * child.depth - mother - father).abs() <= 3
        )
      }
    }
  }
}

test "each summer starts with no holes and with bees who know nothing" {
  var world = World(1)
  run_until(edit world, calendar.year)
  expect (world.year, world.history.size, world.holes) == (2, 1, Holes {})
  expect world.history[0].left_holes + world.history[0].right_holes > 10
  expect world.meadow.guests.all(guest => guest.bee.lean == 0 and guest.harvest() == 0)
}

test "left to itself for ten years, a meadow keeps both trades, and most keep both shapes" {
  set_time_limit(4m)
  var thinned = 0, emptied = 0
  for seed in 1..=60 {
    var world = World(seed)
    world.run(10 * calendar.year)
    expect world.history.size == 10
    for summer in world.history { expect summer.sipped > 200 and summer.stolen > 200 }
    if world.history.any(summer => min(summer.shallow, summer.deep) <= 10) { thinned += 1 }
    if world.history.any(summer => min(summer.shallow, summer.deep) == 0) { emptied += 1 }
  }

  // Of 300 meadows, 25 had a summer with ten or fewer of one shape, and 8 had one with no shallow.
  expect thinned <= 15 and emptied <= 6
}

// test/century.stet takes a larger sample.
test "left to itself for a century, a meadow keeps both shapes, and its robbers" {
  set_time_limit(6m)
  var summers = List<Summer>()
  for seed in 1..=8 {
    var world = World(seed)
    world.run(100 * calendar.year)
    summers.extend(world.history.filter(summer => summer.year is 50 | 100))
  }

  expect summers.size == 16
  expect summers.count(summer => summer.deep > 10) >= 15
  expect summers.count(summer => summer.shallow > 10) >= 12
  expect summers.count(summer => summer.percent_stolen() >= 20) >= 12
}

test "a sown seed replaces the flower that was there, holes and all, and soon blooms" {
  var world = World(1)
  plot = world.plants.find_where(plant => plant?.depth == 13) else panic("no deep flower")
  for _ in 0..2 { world.snip(plot, :left) }
  expect world.this_summer().left_holes == 1

  world.sow(plot, 4)
  world.run(3 * second)
  expect world.meadow.flowers[plot] is some(blossom)
    and blossom.depth == 4
    and not blossom.is_holed()
}

test "a meadow that's sown with trumpets in midsummer still has about twenty shallow plants next year" {
  var shallow = 0
  for seed in 1..=20 {
    var world = World(seed)
    run_until(edit world, 40 * second)
    seeds = world.this_summer().seeds
    for plot in 0..plot_count { world.sow(plot, deep_seed) }
    expect world.meadow.seeds.size == seeds
    run_until(edit world, calendar.year + opening_tick)
    shallow += world.this_summer().shallow
  }

  expect 17 * 20 < shallow < 25 * 20
}

test "a snip makes one hole, on one side of one flower" {
  var world = World(1)
  (plot, side) = (each(0..plot_count), each(Side.left, Side.right))
  var expected = copy world.meadow.flowers
  if edit expected[plot] is some(blossom) { blossom.pierce(side, :viewer) }
  world.snip(plot, side)
  expect world.meadow.flowers == expected
}

test "a seed that's sown in autumn or winter comes up in spring, in place of the wild ones" {
  var world = World(1)
  run_until(edit world, each(72, 80, 89) * second)
  for plot in 0..plot_count { world.sow(plot, 9) }
  run_until(edit world, calendar.year + 8 * second)
  expect world.year == 2 and world.this_summer().middling == plot_count
}

test "a bee leaves a flower that's dug up under her" {
  var world = World(1)
  run_until(edit world, 20 * second)
  for plot in 0..plot_count { world.sow(plot, 9) }
  world.step()
  expect world.foragers.all(forager => forager.task is :roaming(_))
}

type Meddling = sow(Plot, Depth) | snip(Plot, Side) | wait(u8)

// The proofs are about a Meadow. This checks that the world drives it as the rules intend.
test "whatever the viewer does, a blossom is shown just where the meadow has a flower" (
  steps: List<Meddling>,
) {
  var world = World(1)
  for step in steps {
    match step {
      :sow(plot, depth) => world.sow(plot, depth)
      :snip(plot, side) => world.snip(plot, side)
      :wait(time) => world.run(Int(time) * 4)
    }

    for plot, plant in world.plants {
      shown = if plant?.stage is some(:open | :wilting) { plant?.depth } else { none }
      expect world.meadow.flowers[plot]?.depth == shown
    }
  }
}

// Adds the holes that have appeared since the flowers were last `seen`.
fn tally(edit holes: Holes, edit seen: List<flower.Flower?>, world: World) {
  for plot, place in world.meadow.flowers {
    if place?.has_hole(:left) == true and seen[plot]?.has_hole(:left) != true { holes.left += 1 }
    if place?.has_hole(:right) == true and seen[plot]?.has_hole(:right) != true { holes.right += 1 }
  }

  seen = copy world.meadow.flowers
}

test "the summer's figures count each hole once, on its own side, whoever made it" {
  var world = World(each(1, 2, 3))
  var holes = copy world.holes, seen = copy world.meadow.flowers
  while world.tick < calendar.seeds_fly {
    side: Side = if world.tick % 60 == 0 { :left } else { :right }
    if world.tick % 20 == 0 { world.snip(world.tick / 20 % plot_count, side) }
    tally(edit holes, edit seen, world)
    world.step()
    tally(edit holes, edit seen, world)
  }

  expect (world.history[0].left_holes, world.history[0].right_holes) == (holes.left, holes.right)
}

test "a dozen snips in early summer decide which side the bees take up" {
  var world = World(each(1, 2, 3, 4))
  side = each(Side.left, Side.right)
  deep = plots_where(plot => (world.plants[plot]?.depth else 0) > 9)
  for k in 0..12 { world.snip(deep[k * deep.size / 12], side) }
  run_until(edit world, calendar.autumn_begins)
  expect world.this_summer().hand() == side
  expect world.meadow.guests.count(guest => guest.bee.favorite_side() == side) >= 9
}

// Runs until this bee finishes a visit.
fn await_visit(edit world: World, who: Size) -> Outcome {
  for _ in 0..30 * second {
    world.step()
    if world.news.last_where(visit => visit.who == who and visit.tick == world.tick)
        is some(outcome) {
      return outcome
    }
  }

  panic("she finished no visit")
}

test "a hole that the viewer snips while a bee is chewing it is counted once" {
  var world = World(7)
  (who, job) = await_bee(edit world, :at_work, visit => visit is :cut(_))
  :cut(side) = job.visit else panic("she's cutting")
  world.snip(job.plot, side)
  expect await_visit(edit world, who).visit == :find(side, false)
  expect world.holes.left + world.holes.right
    == world.meadow.flowers.count(place => place?.is_holed() == true)
}

test "a bee uses a hole that was snipped while she was on her way to cut or to search" {
  var world = World(each(1, 2, 3))
  (method, side) = (each(Method.cut, Method.search), each(Side.left, Side.right))
  (who, job) = await_bee(
    edit world,
    :on_her_way,
    visit => visit.method() == method and visit is not :find(_, _),
  )
  world.snip(job.plot, side)
  went_round = job.visit != :cut(side) and job.visit != :miss(side)
  outcome = await_visit(edit world, who)
  expect (outcome.plot, outcome.visit) == (job.plot, :find(side, went_round))
}

test "a bee uses a hole that's snipped while she's cutting, or searching in vain" {
  var world = World(each(1, 2, 3))
  (method, side) = (each(Method.cut, Method.search), each(Side.left, Side.right))
  (who, job) =
    await_bee(edit world, :at_work, visit => visit.method() == method and visit is not :find(_, _))
  world.snip(job.plot, side)
  went_round = job.visit != :cut(side) and job.visit != :miss(side)
  outcome = await_visit(edit world, who)
  expect (outcome.plot, outcome.visit) == (job.plot, :find(side, went_round))
  expect world.meadow.flowers[job.plot]?.has_hole(side.opposite()) == false
}

test "sowing for next spring leaves this summer's plants in the almanac" {
  var world = World(1)
  run_until(edit world, each(70, 77) * second)
  grown = world.this_summer()
  for plot in 0..plot_count { world.sow(plot, 9) }
  run_until(edit world, calendar.seeds_fly)
  noted = world.history[0]
  expect (noted.shallow, noted.middling, noted.deep) == (grown.shallow, 0, grown.deep)
}

test "a seed is counted in place of the plant before it once it comes up, and only for that year" {
  var world = World(1)
  grown = world.this_summer()
  for depth in [Depth(4), 9] {
    for plot in 0..plot_count { world.sow(plot, depth) }
  }

  expect world.this_summer() == grown
  world.run(second)
  expect world.this_summer() is Summer { shallow: 0, middling: 90, deep: 0, .. }

  run_until(edit world, calendar.autumn_begins)
  for plot in 0..plot_count { world.sow(plot, 4) }
  run_until(edit world, calendar.year)
  expect world.this_summer() is Summer { shallow: 0, middling: 0, deep: 0, .. }
}

// A number that depends on every plant and figure of three years, in which the viewer sows and
// snips this often.
fn fingerprint(seed: Int, every_ticks: Int) -> Int {
  var world = World(seed), print = 0
  for turn in 1..=3 * calendar.year / every_ticks {
    world.run(every_ticks)
    world.sow(turn * 7 % plot_count, if turn % 4 == 0 { shallow_seed } else { deep_seed })
    world.snip(turn * 11 % plot_count, if turn % 3 == 0 { :left } else { :right })
    now = world.this_summer()
    depths = world.plants.map(place => place?.depth else 0)
    for figure in depths + [now.sipped, now.stolen, now.seeds, now.left_holes, now.short_bees] {
      print = (print * 31 + figure) % 1_000_003
    }
  }

  print
}

// These were taken before plants and summers kept any records. Retuning the meadow changes them.
test fingerprint {
  7, 16000    => 76151
  7, 20       => 818804
  1, 97       => 478344
  123456, 500 => 145709
}

// Where the seed will land, if it flies on the next tick.
pub fn landings_to_come(world: World) -> List<heredity.Landing> {
  var rng = copy world.rng
  wind.scatter(world.meadow.seeds, edit rng)
}
