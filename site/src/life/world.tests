// What comes of whole summers and years. The tests of each way that a world changes are in world/.
import ./fixtures { run_until }

// About seven summers in ten are as one-sided as this. The sample is large, so that a change which
// only shuffles the random numbers still passes.
test "a summer's holes mostly come to be on one side, which may be either" {
  set_time_limit(2m)
  var lefts = 0, rights = 0
  for seed in 1..=200 {
    var world = World(seed)
    run_until(edit world, 70 * second)
    blossoms = world.meadow.flowers.filter_map(place => place)
    (left, right) =
      (blossoms.count(b => b.has_hole(:left)), blossoms.count(b => b.has_hole(:right)))
    if left > 2 * right + 5 { lefts += 1 }
    if right > 2 * left + 5 { rights += 1 }
  }

  expect lefts >= 50 and rights >= 50 and lefts + rights >= 120
}

// A world whose first summer has only the bees of one colony, carried into the next year.
fn summer_after_only(kind: colony.Colony, seed: Int) -> Summer {
  var world = World(seed)
  world.foragers =
    world.foragers.filter(forager => colony.of(world.meadow.guests[forager.who].bee) == kind)
  world.run(calendar.year)
  world.this_summer()
}

test "robbers alone leave a meadow of shallow flowers, and long tongues alone one of deep" {
  set_time_limit(2m)
  var shallow = 0, deep = 0
  for seed in 1..=30 {
    (robbed, served) = (summer_after_only(:short, seed), summer_after_only(:long, seed))
    expect robbed.year == 2 and robbed.deep < 12 and robbed.shallow > robbed.deep
    expect served.shallow < 25 and served.deep > served.shallow
    expect (robbed.short_bees, served.short_bees) == (20, 6)
    shallow += robbed.shallow
    deep += served.deep
  }

  // How many come up varies widely from one meadow to the next, so these are averages.
  expect shallow > 25 * 30 and deep > 55 * 30
}

test "left to itself for ten years, a meadow keeps both trades, and most keep both shapes" {
  set_time_limit(4m)
  var thinned = 0, emptied = 0
  for seed in 1..=60 {
    var world = World(seed)
    world.run(10 * calendar.year)
    expect world.history.size == 10
    for summer in world.history { expect summer.sipped > 200 and summer.stolen > 200 }
    if world.history.any(summer => min(summer.shallow, summer.deep) <= 10) { thinned += 1 }
    if world.history.any(summer => min(summer.shallow, summer.deep) == 0) { emptied += 1 }
  }

  // Of 300 meadows, 25 had a summer with ten or fewer of one shape, and 8 had one with no shallow.
  expect thinned <= 15 and emptied <= 6
}

// test/century.stet takes a larger sample.
test "left to itself for a century, a meadow keeps both shapes, and its robbers" {
  set_time_limit(6m)
  var summers = List<Summer>()
  for seed in 1..=8 {
    var world = World(seed)
    world.run(100 * calendar.year)
    summers.extend(world.history.filter(summer => summer.year is 50 | 100))
  }

  expect summers.size == 16
  expect summers.count(summer => summer.deep > 10) >= 15
  expect summers.count(summer => summer.shallow > 10) >= 12
  expect summers.count(summer => summer.percent_stolen() >= 20) >= 12
}

// A number that depends on every plant and figure of three years, in which the viewer sows and
// snips this often.
fn fingerprint(seed: Int, every_ticks: Int) -> Int {
  var world = World(seed), print = 0
  for turn in 1..=3 * calendar.year / every_ticks {
    world.run(every_ticks)
    world.sow(turn * 7 % plot_count, if turn % 4 == 0 { shallow_seed } else { deep_seed })
    world.snip(turn * 11 % plot_count, if turn % 3 == 0 { :left } else { :right })
    now = world.this_summer()
    depths = world.plants.map(place => place?.depth else 0)
    for figure in depths + [now.sipped, now.stolen, now.seeds, now.left_holes, now.short_bees] {
      print = (print * 31 + figure) % 1_000_003
    }
  }

  print
}

// These were taken before plants and summers kept any records. Retuning the meadow changes them.
test fingerprint {
  7, 16000    => 76151
  7, 20       => 818804
  1, 97       => 478344
  123456, 500 => 145709
}

// Nothing outside the world can take its bees away.
pub fn without_bees(take world: World) -> World {
  world.foragers.clear()
  world
}

// Where the seed will land, if it flies on the next tick.
pub fn landings_to_come(world: World) -> List<heredity.Landing> {
  var rng = copy world.rng
  wind.scatter(world.meadow.seeds, edit rng)
}
