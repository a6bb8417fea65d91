import ../rules/meadow { plot_count }
import ./calendar { second }
import ./fixtures { run_until }
import ./world { World }

fn with_holes(left: Size, right: Size) -> Summer {
  Summer.of(1, [], Meadow([]), Holes { left, right })
}

expect with_holes(7, 0).hand() is none
expect with_holes(8, 4).hand() == :left
expect with_holes(7, 4).hand() is none
expect with_holes(4, 8).hand() == :right

expect with_holes(0, 0).percent_stolen() == 0
expect Summer { ..with_holes(0, 0), sipped: 1, stolen: 2 }.percent_stolen() == 67

// Adds the holes that have appeared since the flowers were last `seen`.
pub fn tally(edit holes: Holes, edit seen: List<flower.Flower?>, world: World) {
  for plot, place in world.meadow.flowers {
    if place?.has_hole(:left) == true and seen[plot]?.has_hole(:left) != true { holes.left += 1 }
    if place?.has_hole(:right) == true and seen[plot]?.has_hole(:right) != true { holes.right += 1 }
  }

  seen = copy world.meadow.flowers
}

test "the summer's figures count each hole once, on its own side, whoever made it" {
  var world = World(each(1, 2, 3))
  opening = world.this_summer()
  var holes = Holes { left: opening.left_holes, right: opening.right_holes }
  var seen = copy world.meadow.flowers
  while world.tick < calendar.seeds_fly {
    side: Side = if world.tick % 60 == 0 { :left } else { :right }
    if world.tick % 20 == 0 { world.snip(world.tick / 20 % plot_count, side) }
    tally(edit holes, edit seen, world)
    world.run(1)
    tally(edit holes, edit seen, world)
  }

  expect (world.history[0].left_holes, world.history[0].right_holes) == (holes.left, holes.right)
}

test "sowing for next spring leaves this summer's plants in the almanac" {
  var world = World(1)
  run_until(edit world, each(70, 77) * second)
  grown = world.this_summer()
  for plot in 0..plot_count { world.sow(plot, 9) }
  run_until(edit world, calendar.seeds_fly)
  noted = world.history[0]
  expect (noted.shallow, noted.middling, noted.deep) == (grown.shallow, 0, grown.deep)
}

test "a seed is counted in place of the plant before it once it comes up, and only for that year" {
  var world = World(1)
  grown = world.this_summer()
  for depth in [flower.Depth(4), 9] {
    for plot in 0..plot_count { world.sow(plot, depth) }
  }

  expect world.this_summer() == grown
  world.run(second)
  expect world.this_summer() is Summer { shallow: 0, middling: 90, deep: 0, .. }

  run_until(edit world, calendar.autumn_begins)
  for plot in 0..plot_count { world.sow(plot, 4) }
  run_until(edit world, calendar.year)
  expect world.this_summer() is Summer { shallow: 0, middling: 0, deep: 0, .. }
}
