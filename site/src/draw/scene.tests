// What the picture shows. Each test has a function that says where to look, or none if this isn't
// the moment.
import shading { Vec2, direction, vec2 }
import test_tabs
import ../helpers {
  Sight, color_at, colors_at, find_sight, front_plot, is_in_front, let_pass, open_meadow, tap,
}
import ../life/calendar
import ../life/colony { Colony }
import ../life/forager { Forager }
import ../life/layout { millimeter }
import ../rules/habits { Method }

with test_tabs

const in_sky = vec2(110, 6)
const on_ground = vec2(1, 70)

test "the meadow is green, under a blue sky" {
  set_time_limit(4m)
  tab = find_sight(sight => sight.is_clear([in_sky, on_ground])).show()
  (sky, grass) = (color_at(tab, in_sky), color_at(tab, on_ground))
  expect sky.b > 200 and sky.b > sky.r + 40
  expect grass.g > grass.r + 15 and grass.g > grass.b + 15
}

// A deep flower's wall, its nectar and the place just above that, and a shallow flower's petal.
fn flower_parts(sight: Sight) -> List<Vec2>? {
  flowers = sight.twin.meadow.flowers
  plot = try front_plot(
    plot => flowers[plot] is some(blossom)
      and blossom.depth == 14
      and 3 <= blossom.nectar < 6
      and not blossom.is_holed()
  )
  (deep, drops) = (sight.spot(plot), try flowers[plot]?.nectar)
  shallow = sight.spot(try front_plot(other => flowers[other]?.depth == 5))
  places: List<Vec2> = [
    deep.point(0, 10 * millimeter),
    deep.point(0.3, 1.2),
    deep.point(0.3, F32(drops + 1) * millimeter),
    shallow.point(0.5, 5 * millimeter + 2.6),
  ]
  if sight.is_clear(places) { places } else { none }
}

test "a deep flower is a blue tube with nectar at the bottom, and a shallow one is a yellow cup" {
  set_time_limit(4m)
  sight = find_sight(found => flower_parts(found) is not none)
  tab = sight.show()
  [wall, nectar, above, petal] = colors_at(tab, flower_parts(sight)) else panic("they're there")
  expect wall.b > 200 and wall.b > wall.r + 60
  expect nectar.r > 240 and 140 < nectar.g < 220 and nectar.b < 90

  // The nectar comes no higher than there are drops.
  expect above.b > 150
  expect petal.r > 200 and petal.g > 170 and petal.b < 140
}

// A bee in the front row who's in the thick of a visit by this method.
fn busy_bee(sight: Sight, kind: Colony, method: Method) -> Forager? {
  sight.twin.foragers.first_where(forager => {
    :working(job) = forager.task else return false
    colony.of(sight.twin.meadow.guests[forager.who].bee) == kind
      and job.visit.method() == method
      and 0.7 < job.progress() < 1
      and is_in_front(job.plot)
  })
}

fn tail_of(forager: Forager, sight: Sight) -> Vec2 {
  pose = forager.body.pose
  backward = direction(pose.pitch) * vec2(pose.facing, 1) * -2.3
  fauna.place_of(forager, sight.light()) + backward * pose.scale
}

// The tails of a cutter and of a bee in a deep flower, and three places across the latter's tongue.
fn bee_parts(sight: Sight) -> List<Vec2>? {
  (cutter, visitor) = (try busy_bee(sight, :short, :cut), try busy_bee(sight, :long, :enter))
  job = try visitor.job()
  across: List<F32> = [-0.1, 0, 0.1]
  tongue = across.map(x => sight.spot(job.plot).point(x, F32(job.depth) * millimeter - 2))
  places = tongue + [tail_of(cutter, sight), tail_of(visitor, sight)]
  if job.depth >= 12 and sight.is_clear(places, bees: 1) { places } else { none }
}

test "red-tailed bees cut holes, and white-tailed ones go in head first" {
  set_time_limit(4m)
  sight = find_sight(found => bee_parts(found) is not none)
  colors = colors_at(sight.show(), bee_parts(sight))
  (tongue, cutter, visitor) = (colors[..3], colors[3], colors[4])
  expect cutter.r > 170 and cutter.g < 120 and cutter.b < 80
  expect visitor.r > 190 and visitor.g > 190 and visitor.b > 180

  // Her tongue is a dark line down the middle of the tube. It waves a little.
  expect tongue.any(color => color.b < 150)
}

// A hole that a bee has cut on the left, its rim, and the other side of the same flower.
fn hole_parts(sight: Sight) -> List<Vec2>? {
  spot = sight.spot(
    try front_plot(
      plot => sight.twin.meadow.flowers[plot] is some(blossom)
        and blossom.has_hole(:left)
        and not blossom.has_hole(:right)
    )
  )
  across: List<F32> = [-0.85, -1.52, 0.6]
  places = across.map(x => spot.point(x, layout.hole_height))
  if sight.is_clear(places) { places } else { none }
}

test "a bee's hole shows on its own side, ringed in that side's color" {
  set_time_limit(4m)
  sight = find_sight(found => hole_parts(found) is not none)
  [hole, ring, whole] = colors_at(sight.show(), hole_parts(sight)) else panic("they're there")
  expect hole.r + hole.g + hole.b < 120
  expect ring.g > 170 and ring.b > 170 and ring.r < 130
  expect whole.r + whole.g + whole.b > 300
}

// The tail of a near, long-tongued bee in level flight, and the ripple from a new hole on the left.
fn moving_parts(sight: Sight) -> List<Vec2>? {
  twin = sight.twin
  flier = try twin.foragers.first_where(
    forager => colony.of(twin.meadow.guests[forager.who].bee) == :long
      and forager.task is :approaching(_)
      and forager.body.pose.scale > 1.1
      and forager.body.pose.facing.abs() > 0.98
      and forager.body.grip < 0.01
  )
  cut = try twin.news.first_where(
    outcome => outcome.visit == :cut(:left)
      and 5 < twin.tick - outcome.tick < 20
      and is_in_front(outcome.plot)
  )
  spot = sight.spot(cut.plot)
  radius = (0.8 + calendar.seconds(twin.tick - cut.tick).sqrt() * 6) * spot.scale
  (tail, ripple) = (tail_of(flier, sight), spot.hole(:left) + vec2(-0.6, 0.8) * radius)
  if not sight.is_clear([tail], bees: 1) or not sight.is_clear([ripple], bees: 1, motes: 1) {
    return none
  }

  [tail, ripple]
}

test "a bee is seen in flight, and a new hole sends out a ripple" {
  set_time_limit(4m)
  sight = find_sight(found => moving_parts(found) is not none)
  [tail, ripple] = colors_at(sight.show(), moving_parts(sight)) else panic("they're there")
  expect tail.r > 190 and tail.g > 190 and tail.b > 180
  expect ripple.b > 130 and ripple.g > ripple.r + 50
}

// A pod, and a fresh point on the trail of a near bee who likes the left, well behind her.
fn pod_and_trail(sight: Sight) -> List<Vec2>? {
  twin = sight.twin
  spot = sight.spot(try front_plot(plot => (twin.meadow.flowers[plot]?.fathers.size else 0) >= 2))
  flier = try twin.foragers.first_where(
    forager => twin.meadow.guests[forager.who].bee.lean < 0
      and forager.body.pose.scale > 1
      and forager.task is :approaching(_)
  )
  speck = (try flier.trail.first_where(point => 18 <= twin.tick - point.tick <= 20)).at
  pod = spot.base + vec2(0.62 - spot.tilt, 1.6) * spot.scale
  if sight.is_clear([pod]) and sight.is_clear([speck], motes: 1) { [pod, speck] } else { none }
}

test "a pollinated plant has pods, and a flying robber trails her side's color" {
  set_time_limit(4m)
  sight = find_sight(found => pod_and_trail(found) is not none)
  [pod, speck] = colors_at(sight.show(), pod_and_trail(sight)) else panic("they're there")
  expect pod.r > 170 and pod.g > 200
  expect speck.b > 150 and speck.g > 170 and speck.r < 110
}

// The middle of a solid speck that no other mote is near.
fn lone_speck(sight: Sight, is_apt: fn(Mote) -> Bool) -> Vec2? {
  specks = effects.in_the_air(sight.twin, sight.light()).filter(mote => mote.form == :speck)
  specks.first_where(
    mote => is_apt(mote) and mote.opacity > 0.75 and sight.is_clear([mote.at], bees: 1, motes: 1)
  )?.at
}

// A pale crumb of a deep flower, just below a cutter's jaws.
fn crumb_in(sight: Sight) -> Vec2? {
  job = try busy_bee(sight, :short, :cut)?.job()
  below = sight.spot(job.plot).hole(try job.visit.side_door()) + vec2(0, 2)
  lone_speck(sight, mote => mote.color.b > 0.9 and (mote.at - below).length() < 1.2)
}

// A grain of pollen above a deep flower that has just set seed. Its bee is still drinking, and so
// leaves no trail there.
fn grain_in(sight: Sight) -> Vec2? {
  news = try sight.twin.news.last_where(
    news => news.set_seed and news.depth > 9 and is_in_front(news.plot)
  )
  if sight.twin.foragers[news.who].job()?.plot != news.plot { return none }
  above = sight.spot(news.plot).point(0, F32(news.depth) * millimeter + 4)
  lone_speck(sight, mote => mote.radius > 0.3 and (mote.at - above).length() < 2.5)
}

fn crumb_and_pollen(sight: Sight) -> List<Vec2>? { [try crumb_in(sight), try grain_in(sight)] }

test "crumbs fall from a cutter's jaws, and pollen bursts from a flower that sets seed" {
  set_time_limit(4m)
  sight = find_sight(found => crumb_and_pollen(found) is not none)
  [crumb, pollen] = colors_at(sight.show(), crumb_and_pollen(sight)) else panic("they're there")
  expect crumb.b > 200 and crumb.r > 150 and crumb.g > 150
  expect pollen.r > 230 and pollen.g > 210 and pollen.b < 130
}

fn grain_at(plot: Int) -> Vec2 {
  layout.spots[plot].seedbed() + vec2(0, 1.4 * layout.spots[plot].scale)
}

// In midwinter, the plots of a 4 mm, a 5 mm and a 13 mm seed that no snowflake hides.
fn seeded_plots(sight: Sight) -> [Int; 3]? {
  if sight.twin.tick / calendar.second != 86 or not sight.is_clear([on_ground]) { return none }
  [try seeded_plot(sight, 4), try seeded_plot(sight, 5), try seeded_plot(sight, 13)]
}

fn seeded_plot(sight: Sight, depth: Int) -> Int? {
  front_plot(
    plot => sight.twin.seedlings[plot]?.depth == depth
      and sight.is_clear([grain_at(plot)], motes: 1)
  )
}

test "in winter the seeds lie on the snow, each in the color of next summer's flower" {
  set_time_limit(4m)
  sight = find_sight(found => seeded_plots(found) is not none, within: 78)
  [sown, shallow, deep] = seeded_plots(sight) else panic("they're there")
  tab = open_meadow(sight.seed)
  let_pass(tab, sight.seconds() - 1)

  // The viewer can sow in winter too, and that seed takes a wild one's place.
  tab.click("Sow deep")
  tap(tab, layout.spots[sown].point(0, 3))
  let_pass(tab, 1)
  sown_grain = color_at(tab, grain_at(sown))
  expect sown_grain.b > 230 and sown_grain.g < 130

  snow = color_at(tab, on_ground)
  expect snow.b > 160 and snow.b > snow.g > snow.r > 90
  (yellow, blue) = (color_at(tab, grain_at(shallow)), color_at(tab, grain_at(deep)))
  expect yellow.r > 200 and yellow.b < 150
  expect blue.b > 220 and blue.g < 140

  // Snow is falling through the night sky.
  flake = lone_speck(sight, mote => mote.radius > 0.35 and mote.at.y < 9) else panic("it's snowing")
  expect color_at(tab, flake).r > 200 and color_at(tab, flake + vec2(1, 0)).r < 130
}
