import shading { Vec2, vec2 }
import test_tabs { BrowserTab, css, wait }
import ../helpers {
  Sight, color_at, find_sight, front_plot, greens_across, let_pass, look, look_ticks, open_meadow,
  point_at, tap,
}
import ../life/calendar
import ../life/layout { millimeter }
import ../life/world { deep_seed, shallow_seed }
import ../rules/habits { Method }

with test_tabs

const dragged_plots = [65, 66, 67, 68]
const tapped_plot = 78

// The meadow three seconds after those plots are sown.
fn after_sowing(sight: Sight) -> Sight {
  var later = copy sight
  for plot in dragged_plots { later.twin.sow(plot, deep_seed) }
  later.twin.sow(tapped_plot, shallow_seed)
  later.run(3 * calendar.second)
  later
}

fn walls(sight: Sight) -> List<Vec2> {
  dragged_plots.map(plot => sight.spot(plot).point(0.6, 9 * millimeter))
}

fn petal_of(sight: Sight) -> Vec2 { sight.spot(tapped_plot).point(2.6, 4 * millimeter + 1.6) }

test "a drag sows a line of deep flowers, and a tap sows a shallow one" {
  set_time_limit(4m)

  // None of the plots has such a flower already.
  sight = find_sight(found => {
    flowers = found.twin.meadow.flowers
    if dragged_plots.any(plot => (flowers[plot]?.depth else 0) > 9) { return false }
    if (flowers[tapped_plot]?.depth else 15) < 9 { return false }
    sown = after_sowing(found)
    sown.is_clear(walls(sown) + [petal_of(sown)])
  }, within: 8)

  tab = sight.open()
  tab.click("Sow deep")
  point_at(tab, layout.spots[dragged_plots[0]].point(0, 3))
  tab.pointer_down()
  point_at(tab, layout.spots[dragged_plots[3]].point(0, 3))
  tab.pointer_up()
  tab.click("Sow shallow")
  tap(tab, layout.spots[tapped_plot].point(0, 3))
  tab.click("Snip")

  let_pass(tab, 3)
  later = after_sowing(sight)
  for place in walls(later) {
    wall = color_at(tab, place)
    expect wall.b > 180 and wall.b > wall.g + 40
  }

  petal = color_at(tab, petal_of(later))
  expect petal.r > 200 and petal.g > 180 and petal.b < 170
}

// The meadow by the time that a snip on this plot's right has been drawn.
fn after_snipping(sight: Sight, plot: Int) -> Sight {
  var later = copy sight
  later.twin.snip(plot, :right)
  later.run(look_ticks)
  later
}

// A whole, deep flower that will be in plain view.
fn plot_to_snip(sight: Sight) -> Int? {
  front_plot(plot => {
    blossom = sight.twin.meadow.flowers[plot] else return false
    if blossom.depth != 14 or blossom.is_holed() { return false }
    later = after_snipping(sight, plot)
    across: List<F32> = [-0.85, 0.85, 1.52, 2.45]
    later.is_clear(across.map(x => later.spot(plot).point(x, layout.hole_height)))
  })
}

test "the scissors cut a hole on the side that's tapped" {
  set_time_limit(4m)
  sight = find_sight(found => plot_to_snip(found) is not none)
  plot = plot_to_snip(sight) else panic("it's there")
  tab = sight.open()
  tab.click("Snip")
  tap(tab, sight.spot(plot).point(2, 2))
  look(tab)
  spot = after_snipping(sight, plot).spot(plot)
  (left, right) = (color_at(tab, spot.hole(:left)), color_at(tab, spot.hole(:right)))
  expect right.r + right.g + right.b < 120 and left.r + left.g + left.b > 200

  // The hole has a pink rim, and so does the mark that shows where the scissors are aimed.
  radii: List<F32> = [0.67, 1.6]
  for radius in radii {
    pink = color_at(tab, spot.point(0.85 + radius, layout.hole_height))
    expect pink.r > 200 and pink.g < 110
  }
}

// The rows of the firstborn's card, as they should read.
fn memories(sight: Sight) -> List<Text> {
  bee = sight.twin.meadow.guests[0].bee
  seconds =
    Method.all.map(method => F64(calendar.seconds(bee.habit(method).remembered)).to_fixed(1))
  ["Going in {seconds[0]} s", "Searching {seconds[1]} s", "Cutting {seconds[2]} s"]
}

test "tapping a bee shows her mind and closes in on her, until she's let go" {
  set_time_limit(4m)

  // The firstborn is starting on her very first visit, well down the meadow.
  var sight = find_sight(
    found => found.twin.foragers[0].task is :working(job)
      and job.visit == :cut(:left)
      and 0.1 < job.progress() < 0.3
      and layout.spots[job.plot].row >= 2
      and Method.all.all(method => found.twin.meadow.guests[0].bee.habit(method).practice == 0),
    within: 4,
  )
  tab = sight.open()
  tap(tab, sight.twin.foragers[0].body.pose.at)

  before = memories(sight)
  expect tab.texts(css(".bee-card h2")) == ["Bramble"]
  expect tab.texts(css(".tongue")) == ["short tongue, {sight.twin.meadow.guests[0].bee.tongue} mm"]
  expect tab.texts(css(".doing")) == ["Cutting a hole on the left"]
  expect tab.texts(css(".choice")) == ["At a deep flower she'd choose cutting."]
  expect tab.texts(css(".memory")) == before
  expect tab.texts(css(".chosen")) == [before[2]]
  expect tab.texts(css(".leaning")) == ["No favorite side yet"]

  // By now she has finished, and has found that cutting doesn't take the time that she'd expected.
  let_pass(tab, 4)
  sight.run(4 * calendar.second)
  expect tab.texts(css(".memory")) == memories(sight) and memories(sight)[2] != before[2]
  expect tab.texts(css(".leaning")) == ["Favors the left"]
  expect tab.count(css(".memory .lit")) == 1

  // The view has closed in, so there's green where the blue mountains were.
  expect greens_across(tab, 20) >= 5

  tab.click("Stop watching")
  let_pass(tab, 3)
  expect tab.count(css(".bee-card")) == 0
  far = color_at(tab, vec2(88, 20))
  expect far.b > far.g + 15
}

// The count of plants, once anything that was sown has had time to come up.
fn plants_soon(tab: BrowserTab) -> Text {
  wait(600ms)
  tab.texts(css(".amounts"))[0]
}

// The middle of the window is all shallow flowers, and the viewer has deep seed in hand.
fn ready_to_sow() -> BrowserTab {
  tab = open_meadow(1)
  tab.set_frame_rate(5)
  tab.click("Sow shallow")
  for y in [300.0, 350.0, 400.0] {
    tab.finger_down(css("canvas"), 250.0, y)
    tab.finger_move(css("canvas"), 650.0, y)
    tab.finger_up()
  }

  tab.click("Sow deep")
  tab
}

test "a pinch with seed in hand sows nothing, though one finger leaves before the other" {
  set_time_limit(4m)
  tab = ready_to_sow()
  before = plants_soon(tab)
  tab.finger_down(css("canvas"), 400.0, 350.0, finger: 1)
  tab.finger_down(css("canvas"), 500.0, 350.0, finger: 2)
  tab.finger_move(css("canvas"), 600.0, 350.0, finger: 2)
  tab.finger_up(finger: 2)
  tab.finger_move(css("canvas"), 401.0, 350.0, finger: 1)
  tab.finger_up(finger: 1)
  expect plants_soon(tab) == before
}

fn slide(tab: BrowserTab, fingers: [Int], distance: F64) {
  for finger in fingers {
    for x in [distance, 0.0] {
      tab.finger_move(css("canvas"), 350.0 + F64(finger) * 50.0 + x, 350.0, finger: finger)
    }
  }
}

test "only a finger that has been alone since it came down sows, in whatever order they leave" {
  set_time_limit(4m)
  tab = ready_to_sow()
  before = plants_soon(tab)
  orders: List<List<Int>> = [[1, 2], [2, 1], [1, 2, 3], [2, 3, 1], [3, 1, 2]]
  for leaving in orders {
    for finger in 1..=leaving.size {
      tab.finger_down(css("canvas"), 350.0 + F64(finger) * 50.0, 350.0, finger: finger)
    }

    for k, finger in leaving {
      slide(tab, leaving[k..], 20.0)
      tab.finger_up(finger: finger)
    }

    expect plants_soon(tab) == before
  }

  tab.finger_down(css("canvas"), 400.0, 350.0)
  slide(tab, [1], 100.0)
  tab.finger_up()
  expect plants_soon(tab) != before
}

test "one sweep across the back row sows all of it" {
  set_time_limit(4m)
  tab = open_meadow(1)
  tab.set_frame_rate(5)
  tab.click("Sow deep")
  point_at(tab, vec2(4, 41))
  tab.pointer_down()
  point_at(tab, vec2(172, 41))
  tab.pointer_up()
  var twin = world.World(1)
  for plot in 0..layout.rows[0].plots { twin.sow(plot, deep_seed) }
  twin.run(calendar.second)
  summer = twin.this_summer()
  expect plants_soon(tab) == "{summer.shallow} shallow 0 middling {summer.deep} deep"
}

test "a sweep along each row sows the whole meadow, in either direction and however few strides" {
  set_time_limit(4m)
  (strides, (from, to)) = (each(1, 3), each((F32(1), F32(175)), (175, 1)))
  tab = open_meadow(1)
  tab.set_frame_rate(5)
  tab.click("Sow deep")
  for row in layout.rows.reversed() {
    point_at(tab, vec2(from, row.bloom_y - 3))
    tab.pointer_down()
    for k in 1..=strides {
      point_at(tab, vec2(shading.mix(from, to, F32(k) / F32(strides)), row.bloom_y - 3))
    }

    tab.pointer_up()
  }

  expect plants_soon(tab) == "0 shallow 0 middling 90 deep"
}
