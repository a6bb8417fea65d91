import ../life/calendar
import ../life/layout { millimeter }
import ../rules/meadow

fn light_of(world: World) -> Light { Light(world.tick, 0, 0.2) }

// A meadow where every plot has an open flower of this depth.
fn all_in_bloom(depth: Depth) -> World {
  var world = World(1)
  for plot in 0..meadow.plot_count { world.sow(plot, depth) }
  world.run(3 * calendar.second)
  world
}

test "a tap on a trumpet's petals is for that trumpet, and not for the flower behind it" {
  world = all_in_bloom(deep_seed)
  (plot, light) = (each(78..meadow.plot_count), light_of(world))
  petal = flora.swayed(layout.spots[plot], light).point(2.5, F32(deep_seed) * millimeter + 1)
  expect of(:snip, petal, world, light) == :snip(plot, :right)
  expect of(:sow_shallow, petal, world, light) == :sow(plot, shallow_seed)
}

test "a seed that's sown on a seed replaces that one" {
  var world = World(1)
  world.sow(70, deep_seed)
  expect of(:sow_shallow, layout.spots[70].seedbed(), world, light_of(world))
    == :sow(70, shallow_seed)
}
