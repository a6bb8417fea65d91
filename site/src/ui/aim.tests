import shading { direction, white }
import ../draw/blossoms { Blossom }
import ../draw/effects
import ../draw/motes { Mote }
import ../draw/stems { Stem }
import ../life/calendar
import ../life/fixtures { run_until }
import ../life/layout { millimeter }
import ../life/world { deep_seed, shallow_seed }
import ../rules/flower { Depth }
import ../rules/meadow

pub fn light_of(world: World) -> Light { Light(world.tick, 0, 0.2) }

// A meadow where every plot has an open flower of this depth.
fn all_in_bloom(depth: Depth) -> World {
  var world = World(1)
  for plot in 0..meadow.plot_count { world.sow(plot, depth) }
  world.run(3 * calendar.second)
  world
}

test "a tap on a trumpet's petals is for that trumpet, and not for the flower behind it" {
  world = all_in_bloom(deep_seed)
  (plot, light) = (each(78..meadow.plot_count), light_of(world))
  petal = flora.swayed(layout.spots[plot], light).point(-2.5, F32(deep_seed) * millimeter + 1)
  expect of(:snip, petal, world, light) == :snip(plot, :left)
  expect of(:sow_shallow, petal, world, light) == :sow(plot, shallow_seed)
}

test "a seed that's sown on a seed replaces that one" {
  var world = World(1)
  world.sow(70, deep_seed)
  expect of(:sow_shallow, layout.spots[70].seedbed(), world, light_of(world))
    == :sow(70, shallow_seed)
}

// Whether a place is in the box round a plot's blossom.
fn is_beside(plot: Plot, depth: Depth, at: Vec2, light: Light) -> Bool {
  spot = flora.swayed(layout.spots[plot], light)
  on_flower = (at - spot.base).rotate(direction(-spot.tilt)) / spot.scale
  on_flower.x.abs() < 5 and -1 < -on_flower.y < F32(depth) * millimeter + 4
}

test "a tap on any part of any flower is for that flower, unless a nearer one is in the way" {
  depth = each(flower.min_depth..=flower.max_depth)
  world = all_in_bloom(depth)
  (light, length) = (Light(world.tick, each(F32(0), 7), 0.2), F32(depth) * millimeter)
  tube = List.filled_by(5, k => vec2(0.5, length * F32(k + 1) / 5))
  for plot, spot in layout.spots {
    for part in tube + [vec2(2.5, length + 1), vec2(3, length), vec2(0.3, length + 2.5)] {
      for side in Side.all {
        at = flora.swayed(spot, light).point(if side == :left { -part.x } else { part.x }, part.y)
        some(:snip(hit, hit_side)) = of(:snip, at, world, light) else panic("it's a flower")
        expect (hit, hit_side) == (plot, side) or (hit > plot and is_beside(hit, depth, at, light))
        expect of(:sow_deep, at, world, light) == :sow(hit, deep_seed)
        expect of(:inspect, at, world, light) == :inspect(hit)
      }
    }
  }
}

test "a tap on any seed that's lying on the ground is for that seed's plot" {
  var world = World(each(1, 2))
  run_until(edit world, each(86, 90) * calendar.second)
  for plot, spot in layout.spots {
    if world.plants[plot]?.stage != :seed and world.seedlings.get(plot) is not some(some(_)) {
      continue
    }

    grain = spot.seedbed() + vec2(0, 1.4 * spot.scale)
    expect of(:sow_deep, grain, world, light_of(world)) == :sow(plot, deep_seed)
    expect of(:inspect, grain, world, light_of(world)) == :inspect(plot)
  }
}

test "a tap on bare ground sows the plot whose flower would stand there" {
  var world = World(1)
  run_until(edit world, calendar.seeds_fly)

  // A few such places are on the pods of the row behind, unless snow has buried those.
  light = Light { ..light_of(world), snow: each(F32(0), 1) }
  stems = List.filled_by(layout.rows.size, row => flora.in_row(row, world, light).stems)
  pods = stems.flat_map(row => row.flat_map(pods_of))
  for plot, spot in layout.spots {
    at = spot.point(0, 3)
    if pods.any(pod => (pod - at).length() < 2 * spot.scale) { continue }
    expect of(:sow_deep, at, world, light) == :sow(plot, deep_seed)
  }
}

// ## Whatever is drawn, at any time of year

// A meadow at some moment, and what the scene is given to draw for it. `inspected` is the plot
// whose card is open.
pub data Picture {
  world: World,
  light: Light,
  stems: List<Stem>,
  blossoms: List<Blossom>,
  seeds: List<Mote>,
  inspected: Plot? = none,
}

// It tries summer, the last wilting, the seeds' flight and landing, the snow and the next spring,
// in more than one breeze. A few plots were sown late, so that seeds lie among the flowers.
pub fn each_picture() -> Picture {
  var world = World(each(7, 1, 2))
  tenths = each(400, 700, 750, 800, 838, 845, 855, 870, 910, 930)
  for tick in world.tick..tenths * 6 {
    if tick == 695 * 6 {
      for plot in 2..meadow.plot_count by 7 { world.sow(plot, deep_seed) }
    }

    world.run(1)
  }

  picture_of(world, each(F32(7.2), 72))
}

fn picture_of(take world: World, clock: F32) -> Picture {
  light = Light(world.tick, clock, 0.2)
  rows = List.filled_by(layout.rows.size, row => flora.in_row(row, world, light))
  Picture {
    stems: rows.flat_map(row => row.stems),
    blossoms: rows.flat_map(row => row.blossoms),
    seeds: effects.in_the_air(world, light).filter(mote => mote.form == :seed),
    world,
    light,
  }
}

pub fn Picture.stem_on(self, plot: Plot) -> Stem? {
  @stems.first_where(stem => stem.root == layout.spots[plot].root)
}

pub fn Picture.seed_on(self, plot: Plot) -> Mote? {
  @seeds.first_where(seed => (seed.at - layout.spots[plot].seedbed()).length() < 0.01)
}

// Whether a seed's parachute or its grain may be over a place.
fn may_hide(seed: Mote, at: Vec2) -> Bool {
  offset = (at - seed.at) / seed.radius
  offset.length() < 1.1 and (offset.y < 0 or offset.x.abs() < 0.4)
}

// The middle and the far end of each pod that's above the snow.
pub fn pods_of(stem: Stem) -> List<Vec2> {
  var places = List<Vec2>()
  for number in 0..min(stem.pods.to_int_clamped(), 10) {
    up = 1 - (1.6 + F32(number / 2) * 1.05) * stem.scale / (stem.root.y - stem.tip.y)
    if up <= 0 { continue }

    on_stalk =
      stem.root.mix(stem.tip, up) - vec2((stem.tip.x - stem.root.x) * up * (1 - up) * 0.6, 0)
    outward = vec2(if number % 2 == 0 { stem.hand } else { -stem.hand }, 0) * stem.scale
    places.extend([on_stalk + outward * 0.62, on_stalk + outward * 1.05])
  }

  places
}

fn Picture.aim(self, tool: Tool, at: Vec2) -> Aim? { of(tool, at, @world, @light, @inspected) }

// Whether every tool that acts on a plot would act on this one. Only an open flower takes a snip.
fn Picture.is_for(self, plot: Plot, at: Vec2) -> Bool {
  snipped = if @aim(:snip, at) is some(:snip(hit, _)) { some(hit) } else { none }
  @aim(:inspect, at) == :inspect(plot)
    and @aim(:sow_shallow, at) == :sow(plot, shallow_seed)
    and @aim(:sow_deep, at) == :sow(plot, deep_seed)
    and snipped == (if @world.plants[plot]?.stage == :open { some(plot) } else { none })
}

test "a tap on any pod that can be seen is for its own plant, in any season" {
  set_time_limit(4m)
  picture = each_picture()
  for plot in 0..meadow.plot_count {
    for at in picture.stem_on(plot).map(pods_of) else List<Vec2>() {
      is_hidden = picture.blossoms.any(blossom => blossom.covers(at))
        or picture.seeds.any(seed => may_hide(seed, at))
      expect is_hidden or picture.is_for(plot, at)
    }
  }
}

test "a tap on a seed is for its own plot from the moment that it lands, whatever is behind it" {
  set_time_limit(4m)
  picture = each_picture()
  for plot in 0..meadow.plot_count {
    seed = picture.seed_on(plot) else continue
    for part in [vec2(0, 0.62), vec2(0, 0), vec2(-0.6, -0.5), vec2(0.6, -0.5)] {
      at = seed.at + part * seed.radius
      expect picture.seeds.count(other => may_hide(other, at)) > 1 or picture.is_for(plot, at)
    }
  }
}

test "a blossom that has faded from sight hides no pods" {
  var world = World(each(7, 1, 2))
  run_until(edit world, calendar.autumn_begins)
  while world.tick < calendar.seeds_fly {
    world.run(3)
    picture = picture_of(world, 72)
    (seen, faded) = (
      picture.blossoms.filter(blossom => blossom.wilt < 0.95),
      picture.blossoms.filter(blossom => blossom.wilt >= 0.95),
    )
    for plot in 0..meadow.plot_count {
      for at in picture.stem_on(plot).map(pods_of) else List<Vec2>() {
        if faded.all(blossom => (blossom.base - at).length() > 12) { continue }
        expect seen.any(blossom => blossom.covers(at)) or picture.is_for(plot, at)
      }
    }
  }
}

// Each green ring that's drawn, with the plot whose seedbed it's round.
fn Picture.green_rings(self) -> List<(Plot, Mote)> {
  marks = rings.of_card(@inspected else return [], @world, @light)
  List.filled_by(meadow.plot_count, plot => plot).filter_map(plot => {
    own = marks.filter(mark => mark.color != white and mark.at == layout.spots[plot].seedbed())
    (plot, try own.max_by(ring => ring.radius))
  })
}

// Taps all over each green ring, out to the edge of its line, and returns how many of those taps
// were in two of them.
fn Picture.try_green_rings(self) -> Int {
  var overlaps = 0
  green = @green_rings()
  for (_, ring) in green {
    for k in 0..=40 {
      at = ring.at + direction(F32(k) * 2.4) * ((ring.radius + 0.14) * (F32(k) / 40.1).sqrt())
      round_it = green.filter(((_, other)) => (other.at - at).length() < other.radius + 0.14)
      (nearest, _) = round_it.min_by(((_, other)) => (other.at - at).length()) else panic("one is")
      expect @is_for(nearest, at)
      if round_it.size > 1 { overlaps += 1 }
    }
  }

  overlaps
}

test "a tap inside any green ring is for the plot that it marks, whatever stands behind it" {
  set_time_limit(4m)
  var world = World(each(7, 1, 2))
  run_until(edit world, each(79, 83, 85, 88) * calendar.second)
  for plot in 2..meadow.plot_count by 7 { world.sow(plot, deep_seed) }
  without_card = picture_of(world, 72)
  for mother in 0..meadow.plot_count {
    picture = Picture { ..without_card, inspected: mother }
    expect picture.green_rings().size == (world.biography(mother)?.seedlings.size else 0)
    _ = picture.try_green_rings()
  }
}

test "where two green rings overlap, a tap is for the one with the nearer middle" {
  set_time_limit(4m)

  // These two plots' rings overlap. It takes a plant with a seedling on each.
  for seed in 1..=200 {
    var world = World(seed)
    run_until(edit world, calendar.seeds_fly)
    mother = world.seedlings[65]?.seed.plot else continue
    if world.seedlings[78]?.seed.plot != mother { continue }

    expect Picture { ..picture_of(world, 72), inspected: mother }.try_green_rings() > 0
    return
  }

  panic("it didn't happen in any meadow")
}
