import shading { Vec2, direction, vec2 }
import test_tabs { css, open_tab }
import ./draw/fauna
import ./draw/light { Light }
import ./helpers {
  color_at, let_pass, look, open_meadow, opening_ticks, seed, spot_at, tap, twin_when,
}
import ./life/calendar
import ./life/colony { Colony }
import ./life/forager { Forager, Outcome }
import ./life/layout { millimeter }
import ./life/world { World }
import ./rules/habits { Method }

with test_tabs

// The last plot whose plant is of this depth. It's near the front, where nothing hides it.
fn plot_of(twin: World, depth: Int) -> Int {
  twin.plants.find_last_where(plant => plant?.depth == depth) else panic("no such plant")
}

test "the meadow is green, under a blue sky" {
  set_time_limit(4m)
  tab = open_meadow()
  look(tab)
  (sky, grass) = (color_at(tab, vec2(110, 6)), color_at(tab, vec2(1, 70)))
  expect sky.b > 200 and sky.b > sky.r + 40
  expect grass.g > grass.r + 15 and grass.g > grass.b + 15
}

test "a deep flower is a blue tube with nectar at the bottom, and a shallow one is a yellow cup" {
  set_time_limit(4m)
  (tab, twin) = (open_meadow(), World(seed))
  look(tab)
  deep = spot_at(plot_of(twin, 14), 0)
  (wall, nectar) =
    (color_at(tab, deep.point(0, 10 * millimeter)), color_at(tab, deep.point(0.3, 1.2)))
  expect wall.b > 200 and wall.b > wall.r + 60
  expect nectar.r > 240 and 140 < nectar.g < 220 and nectar.b < 90

  // The nectar comes no higher than there are drops.
  drops = twin.meadow.flowers[plot_of(twin, 14)]?.nectar else 0
  expect drops < 6 and color_at(tab, deep.point(0.3, F32(drops + 1) * millimeter)).b > 150

  petal = color_at(tab, spot_at(plot_of(twin, 5), 0).point(0.5, 5 * millimeter + 2.6))
  expect petal.r > 200 and petal.g > 170 and petal.b < 140
}

// A bee near the front who's in the thick of a visit by this method.
fn busy_bee(twin: World, kind: Colony, method: Method) -> Forager? {
  twin.foragers.first_where(forager => {
    :working(job) = forager.task else return false
    colony.of(twin.meadow.guests[forager.who].bee) == kind
      and job.visit.method() == method
      and 0.7 < job.progress() < 1
      and forager.body.pose.scale > 0.9
  })
}

fn tail_of(forager: Forager, seconds: F32) -> Vec2 {
  pose = forager.body.pose
  backward = direction(pose.pitch) * vec2(pose.facing, 1) * -2.3
  fauna.place_of(forager, Light(0, seconds, 1)) + backward * pose.scale
}

// A plot in the front row whose flower has a hole on the left alone.
fn holed_plot(twin: World) -> Int? {
  in_front(
    try twin.meadow.flowers.find_last_where(
      place => place is some(blossom) and blossom.has_left_hole and not blossom.has_right_hole
    )
  )
}

fn in_front(plot: Int) -> Int? {
  if layout.spots[plot].row == layout.rows.size - 1 { plot } else { none }
}

test "red-tailed bees cut holes on the summer's side, and white-tailed ones go in head first" {
  set_time_limit(4m)
  (twin, seconds) = twin_when(
    world => busy_bee(world, :short, :cut) is not none
      and busy_bee(world, :long, :enter) is not none
      and holed_plot(world) is not none
  )
  tab = open_meadow()
  let_pass(tab, seconds)

  time = F32(seconds)
  cutter = color_at(tab, tail_of(busy_bee(twin, :short, :cut) else panic("she's there"), time))
  expect cutter.r > 170 and cutter.g < 120 and cutter.b < 80
  visitor = color_at(tab, tail_of(busy_bee(twin, :long, :enter) else panic("she's there"), time))
  expect visitor.r > 190 and visitor.g > 190 and visitor.b > 180

  // Her tongue is a dark line down the middle of the tube. It waves a little.
  job = busy_bee(twin, :long, :enter)?.job() else panic("she's there")
  tube = spot_at(job.plot, time)
  across: List<F32> = [-0.1, 0, 0.1]
  expect across.any(x => color_at(tab, tube.point(x, F32(job.depth) * millimeter - 2)).b < 150)

  spot = spot_at(holed_plot(twin) else panic("it's there"), time)
  hole = color_at(tab, spot.point(-0.85, layout.hole_height))
  expect hole.r + hole.g + hole.b < 120
  ring = color_at(tab, spot.point(-1.52, layout.hole_height))
  expect ring.g > 170 and ring.b > 170 and ring.r < 130
  whole = color_at(tab, spot.point(0.6, layout.hole_height))
  expect whole.r + whole.g + whole.b > 300
}

// A long-tongued bee near the front who's in level flight.
fn cruising_bee(twin: World) -> Forager? {
  twin.foragers.first_where(
    forager => colony.of(twin.meadow.guests[forager.who].bee) == :long
      and forager.task is :approaching(_)
      and forager.body.pose.scale > 1.1
      and forager.body.pose.facing.abs() > 0.98
      and forager.body.grip < 0.01
  )
}

test "a bee is seen in flight, and a new hole sends out a ripple" {
  set_time_limit(4m)
  (found, seconds) =
    twin_when(world => cruising_bee(world) is not none and new_hole(world) is not none)
  tab = open_meadow()
  let_pass(tab, seconds)

  // These move quickly, so the twin has to make up the ticks that passed as the page opened.
  var twin = copy found
  twin.run(opening_ticks)
  flier = twin.foragers[cruising_bee(found)?.who else panic("she's there")]
  tail = color_at(tab, tail_of(flier, F32(seconds)))
  expect tail.r > 190 and tail.g > 190 and tail.b > 180

  cut = new_hole(found) else panic("it's there")
  spot = spot_at(cut.plot, F32(seconds))
  radius = (0.8 + calendar.seconds(twin.tick - cut.tick).sqrt() * 6) * spot.scale
  ripple = color_at(tab, spot.hole(:left) + vec2(-0.6, 0.8) * radius)
  expect ripple.b > 130 and ripple.g > ripple.r + 50
}

// A hole that was cut on the left within the last third of a second.
fn new_hole(twin: World) -> Outcome? {
  twin.news.first_where(outcome => outcome.visit == :cut(:left) and twin.tick - outcome.tick < 20)
}

test "a pollinated plant has pods, and a flying robber trails her side's color" {
  set_time_limit(4m)
  (twin, seconds) =
    twin_when(world => podded_plot(world) is not none and left_trail(world) is not none)
  tab = open_meadow()
  let_pass(tab, seconds)

  spot = spot_at(podded_plot(twin) else panic("it's there"), F32(seconds))
  pod = color_at(tab, spot.base + vec2(0.62 - spot.tilt, 1.6) * spot.scale)
  expect pod.r > 170 and pod.g > 200
  speck = color_at(tab, left_trail(twin) else panic("it's there"))
  expect speck.b > 150 and speck.g > 170 and speck.r < 110
}

// The last plot in the front row whose flower has set seed.
fn podded_plot(twin: World) -> Int? {
  in_front(
    try twin.meadow.flowers.find_last_where(
      place => place is some(blossom) and blossom.fathers.size >= 2
    )
  )
}

// A fresh point on the trail of a near bee who likes the left, far enough back to be clear of her.
fn left_trail(twin: World) -> Vec2? {
  flier = try twin.foragers.first_where(
    forager => twin.meadow.guests[forager.who].bee.lean < 0
      and forager.body.pose.scale > 1
      and forager.task is :approaching(_)
      and forager.trail.size > 9
  )
  flier.trail[flier.trail.size - 7].at
}

test "in winter the seeds lie on the snow, each in the color of next summer's flower" {
  set_time_limit(4m)
  (twin, seconds) = twin_when(world => world.tick == 86 * calendar.second)
  tab = open_meadow()
  let_pass(tab, seconds - 1)

  // The viewer can sow in winter too, and that seed takes a wild one's place.
  sown = layout.spots[
    twin.seedlings.find_last_where(seedling => seedling?.depth == 4) else panic("no seed")
  ]
  tab.click("Sow deep")
  tap(tab, sown.point(0, 3))
  let_pass(tab, 1)
  sown_grain = color_at(tab, sown.seedbed() + vec2(0, 1.4 * sown.scale))
  expect sown_grain.b > 230 and sown_grain.g < 130

  snow = color_at(tab, vec2(1, 70))
  expect snow.b > 160 and snow.b > snow.g > snow.r > 90
  for (depth, is_blue) in [(5, false), (13, true)] {
    plot =
      twin.seedlings.find_last_where(seedling => seedling?.depth == depth) else panic("no seed")
    spot = layout.spots[plot]
    grain = color_at(tab, spot.seedbed() + vec2(0, 1.4 * spot.scale))
    expect if is_blue { grain.b > 220 and grain.g < 140 } else { grain.r > 200 and grain.b < 150 }
  }
}

test "the wheel zooms in on what's under the pointer, and a drag moves the view" {
  set_time_limit(4m)
  tab = open_meadow()
  for _ in 0..8 { tab.scroll_by(css("canvas"), 0.0, -200.0) }
  look(tab)
  top = color_at(tab, vec2(110, 1))
  expect top.g > top.b

  for _ in 0..4 {
    tab.point_at(css("canvas"), 400.0, 180.0)
    tab.pointer_down()
    tab.point_at(css("canvas"), 400.0, 540.0)
    tab.pointer_up()
  }

  look(tab)
  expect color_at(tab, vec2(110, 1)).b > 200
}

test "a browser without WebGPU is told so" {
  expect open_tab("/").is_visible("This page needs WebGPU.")
}

test "the field guide opens and closes" {
  tab = open_tab("/")
  tab.click("Guide")
  expect tab.has_text(css("dialog"), "Red tails have short tongues")
  tab.press("escape")
  expect tab.count(css("dialog")) == 0
}

test "keys choose a tool, a speed and a bee" {
  tab = open_tab("/")
  for key in ["3", "f", "f"] { tab.press(key) }
  expect tab.texts(css("[aria-pressed=true]")) == ["Sow deep", "10×"]
  expect tab.has_text(css(".hint"), "sow trumpets")
  for key in ["p", "p", "b", "b"] { tab.press(key) }
  expect tab.texts(css("[aria-pressed=true]")) == ["Watch", "1×"]
  expect tab.texts(css(".bee-card h2")) == ["Sorrel"]
  tab.press("escape")
  expect tab.count(css(".bee-card")) == 0
}

test "on a phone, every control is on the screen and below the meadow" {
  tab = open_tab("/")
  tab.resize(360, 740)
  meadow = tab.bounding_box(css("canvas"))
  for box in tab.bounding_boxes(css(".controls button")) {
    expect box.x >= 0.0 and box.x + box.width <= 360.0
    expect box.y >= meadow.height and box.y + box.height <= 740.0
  }
}

test "the meadow carries on where it was when the GPU is lost and found" {
  set_time_limit(4m)
  tab = open_meadow()
  tab.click("10×")
  let_pass(tab, 9)
  tab.click("Pause")
  tab.lose_gpu(missing_for: 1s)
  let_pass(tab, 4)
  expect tab.texts(css(".date")) == ["Year 2, summer"]
  expect color_at(tab, vec2(110, 6)).b > 200
}

test "clicking and typing at random breaks nothing" {
  set_time_limit(4m)
  open_tab("/").run_random_steps(60)
}
