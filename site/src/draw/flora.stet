// Turns the world's plants into the stems and blossoms that are drawn.
import shading { Vec2, mix, smoothstep, vec2 }
import ../life/layout { Spot, millimeter }
import ../life/plant { Plant }
import ../life/world { World }
import ../rules/flower { Flower }
import ../rules/meadow { Plot, plot_count }
import ./blossoms { Blossom }
import ./colors
import ./light { Light }
import ./stems { Stem }

pub data Flora { stems: List<Stem> = [], blossoms: List<Blossom> = [] }

pub fn in_row(row: Size, world: World, light: Light) -> Flora {
  var flora = Flora {}
  for plot in 0..plot_count {
    if layout.spots[plot].row != row { continue }
    if stem_on(plot, world, light) is some(stem) { flora.stems.push(stem) }
    if blossom_on(plot, world, light) is some(blossom) { flora.blossoms.push(blossom) }
  }

  flora
}

// A seed has no stem yet, and the snow buries last year's.
pub fn stem_on(plot: Plot, world: World, light: Light) -> Stem? {
  plant = try world.plants[plot]
  if plant.stage == :seed or (plant.stage == :spent and light.snow > 0.9) { return none }

  pods = plant.seeds + (world.meadow.flowers[plot]?.fathers.size else 0)
  stem_of(plant, swayed(layout.spots[plot], light), pods, light)
}

pub fn blossom_on(plot: Plot, world: World, light: Light) -> Blossom? {
  plant = try world.plants[plot]
  if plant.stage is not :budding | :open | :wilting { return none }

  spot = swayed(layout.spots[plot], light)
  blossom_of(plant, spot, world.meadow.flowers[plot], tongue_in(plot, world))
}

// The spot as the wind has moved it.
pub fn swayed(spot: Spot, light: Light) -> Spot {
  wind = light.wind(spot.root)
  Spot { ..spot, base: spot.base + vec2(wind * spot.scale, 0), tilt: spot.tilt + wind * 0.1 }
}

fn stem_of(plant: Plant, spot: Spot, pods: Size, light: Light) -> Stem {
  // Last year's stalks sink under the snow.
  grown = match plant.stage {
    :rising => smoothstep(0, 1, plant.progress())
    :spent => 1 - light.snow
    else => 1
  }

  Stem {
    root: spot.root,
    tip: spot.root.mix(spot.base, max(grown, 0.01)),
    scale: spot.scale,
    grown,
    dry: light.dry,
    pods: F32(pods),
    hand: if spot.root.x < spot.base.x { -1 } else { 1 },
  }
}

// How far a bee has put her tongue down this plot's flower, in millimeters.
fn tongue_in(plot: Size, world: World) -> F32 {
  for forager in world.foragers {
    if forager.task is :working(job) and job.plot == plot and job.visit == :enter {
      return F32(world.meadow.guests[forager.who].bee.tongue) * smoothstep(0.2, 0.9, job.progress())
    }
  }

  0
}

fn blossom_of(plant: Plant, spot: Spot, bloom: Flower?, tongue: F32) -> Blossom {
  swell = if plant.stage == :budding { plant.progress() } else { 1 }
  wilt = if plant.stage == :wilting { plant.progress() } else { 0 }
  Blossom {
    base: spot.base,
    tilt: spot.tilt + wilt * wilt * (if spot.tilt < 0 { -1.6 } else { 1.6 }),
    scale: spot.scale * mix(0.15, 1, smoothstep(0, 0.8, swell)) * (1 - wilt * 0.25),
    color: colors.of_depth(plant.depth),
    length: F32(plant.depth) * millimeter,
    nectar: plant.level * millimeter,
    tongue: tongue * millimeter,
    spread: smoothstep(0.55, 1, swell),
    wilt,
    left_hole: if bloom?.has_hole(:left) == true { 1 } else { 0 },
    right_hole: if bloom?.has_hole(:right) == true { 1 } else { 0 },
    collar: if plant.has_collar { 1 } else { 0 },
  }
}
