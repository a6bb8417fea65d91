import ../life/calendar
import ../life/layout { millimeter }
import ../rules/meadow

fn light_of(world: World) -> Light { Light(world.tick, 0, 0.2) }

// A meadow where every plot has an open flower of this depth.
fn all_in_bloom(depth: Depth) -> World {
  var world = World(1)
  for plot in 0..meadow.plot_count { world.sow(plot, depth) }
  world.run(3 * calendar.second)
  world
}

test "a tap on a trumpet's petals is for that trumpet, and not for the flower behind it" {
  world = all_in_bloom(deep_seed)
  (plot, light) = (each(78..meadow.plot_count), light_of(world))
  petal = flora.swayed(layout.spots[plot], light).point(-2.5, F32(deep_seed) * millimeter + 1)
  expect of(:snip, petal, world, light) == :snip(plot, :left)
  expect of(:sow_shallow, petal, world, light) == :sow(plot, shallow_seed)
}

test "a seed that's sown on a seed replaces that one" {
  var world = World(1)
  world.sow(70, deep_seed)
  expect of(:sow_shallow, layout.spots[70].seedbed(), world, light_of(world))
    == :sow(70, shallow_seed)
}

// Whether a place is in the box round a plot's blossom.
fn is_beside(plot: Plot, depth: Depth, at: Vec2, light: Light) -> Bool {
  spot = flora.swayed(layout.spots[plot], light)
  on_flower = (at - spot.base).rotate(shading.direction(-spot.tilt)) / spot.scale
  on_flower.x.abs() < 5 and -1 < -on_flower.y < F32(depth) * millimeter + 4
}

test "a tap on any part of any flower is for that flower, unless a nearer one is in the way" {
  depth = each(flower.min_depth..=flower.max_depth)
  world = all_in_bloom(depth)
  (light, length) = (Light(world.tick, each(F32(0), 7), 0.2), F32(depth) * millimeter)
  tube = List.filled_by(5, k => vec2(0.5, length * F32(k + 1) / 5))
  for plot, spot in layout.spots {
    for part in tube + [vec2(2.5, length + 1), vec2(3, length), vec2(0.3, length + 2.5)] {
      for side in Side.all {
        at = flora.swayed(spot, light).point(if side == :left { -part.x } else { part.x }, part.y)
        some(:snip(hit, hit_side)) = of(:snip, at, world, light) else panic("it's a flower")
        expect (hit, hit_side) == (plot, side) or (hit > plot and is_beside(hit, depth, at, light))
        expect of(:sow_deep, at, world, light) == :sow(hit, deep_seed)
        expect of(:inspect, at, world, light) == :inspect(hit)
      }
    }
  }
}

test "a tap on any seed that's lying on the ground is for that seed's plot" {
  var world = World(each(1, 2))
  world.run(each(86, 90) * calendar.second - world.tick)
  for plot, spot in layout.spots {
    if world.waiting_seed(plot) is none and world.seedlings.get(plot) is not some(some(_)) {
      continue
    }

    grain = spot.seedbed() + vec2(0, 1.4 * spot.scale)
    expect of(:sow_deep, grain, world, light_of(world)) == :sow(plot, deep_seed)
    expect of(:inspect, grain, world, light_of(world)) == :inspect(plot)
  }
}

test "a tap on bare ground sows the plot whose flower would stand there" {
  var world = World(1)
  world.run(calendar.seeds_fly - world.tick)
  for plot, spot in layout.spots {
    expect of(:sow_deep, spot.point(0, 3), world, light_of(world)) == :sow(plot, deep_seed)
  }
}
