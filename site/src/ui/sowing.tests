// Sowing on the page, by tap and by drag.
import shading { Vec2, vec2 }
import test_tabs { BrowserTab, css, wait }
import ../helpers {
  Sight, card, color_at, find_sight, go_on, inspect, let_pass, open_meadow, paused_at, point_at,
  racing, tap,
}
import ../life/calendar
import ../life/fixtures { front_left, front_right }
import ../life/layout { millimeter }
import ../life/world { deep_seed, shallow_seed }

with test_tabs

const dragged_plots = [65, 66, 67, 68]
const tapped_plot = 78

// The meadow three seconds after those plots are sown.
fn after_sowing(sight: Sight) -> Sight {
  var later = copy sight
  for plot in dragged_plots { later.twin.sow(plot, deep_seed) }
  later.twin.sow(tapped_plot, shallow_seed)
  later.run(3 * calendar.second)
  later
}

fn walls(sight: Sight) -> List<Vec2> {
  dragged_plots.map(plot => sight.spot(plot).point(0.6, 9 * millimeter))
}

fn petal_of(sight: Sight) -> Vec2 { sight.spot(tapped_plot).point(2.6, 4 * millimeter + 1.6) }

test "a drag sows a line of deep flowers, and a tap sows a shallow one" {
  set_time_limit(4m)

  // None of the plots has such a flower already.
  sight = find_sight(found => {
    flowers = found.twin.meadow.flowers
    if dragged_plots.any(plot => (flowers[plot]?.depth else 0) > 9) { return false }
    if (flowers[tapped_plot]?.depth else 15) < 9 { return false }
    sown = after_sowing(found)
    sown.is_clear(walls(sown) + [petal_of(sown)])
  }, within: 8)

  tab = sight.open()
  tab.click("Sow deep")
  point_at(tab, layout.spots[dragged_plots[0]].point(0, 3))
  tab.pointer_down()
  point_at(tab, layout.spots[dragged_plots[3]].point(0, 3))
  tab.pointer_up()
  tab.click("Sow shallow")
  tap(tab, layout.spots[tapped_plot].point(0, 3))
  tab.click("Snip")

  let_pass(tab, 3)
  later = after_sowing(sight)
  for place in walls(later) {
    wall = color_at(tab, place)
    expect wall.b > 180 and wall.b > wall.g + 40
  }

  petal = color_at(tab, petal_of(later))
  expect petal.r > 200 and petal.g > 180 and petal.b < 170
}

// The count of plants, once anything that was sown has had time to come up.
fn plants_soon(tab: BrowserTab) -> Text {
  wait(600ms)
  tab.texts(css(".amounts"))[0]
}

// The middle of the window is all shallow flowers, and the viewer has deep seed in hand.
fn ready_to_sow() -> BrowserTab {
  tab = open_meadow(1)
  tab.set_frame_rate(5)
  tab.click("Sow shallow")
  for y in [300.0, 350.0, 400.0] {
    tab.finger_down(css("canvas"), 250.0, y)
    tab.finger_move(css("canvas"), 650.0, y)
    tab.finger_up()
  }

  tab.click("Sow deep")
  tab
}

test "a pinch with seed in hand sows nothing, though one finger leaves before the other" {
  set_time_limit(4m)
  tab = ready_to_sow()
  before = plants_soon(tab)
  tab.finger_down(css("canvas"), 400.0, 350.0, finger: 1)
  tab.finger_down(css("canvas"), 500.0, 350.0, finger: 2)
  tab.finger_move(css("canvas"), 600.0, 350.0, finger: 2)
  tab.finger_up(finger: 2)
  tab.finger_move(css("canvas"), 401.0, 350.0, finger: 1)
  tab.finger_up(finger: 1)
  expect plants_soon(tab) == before
}

fn slide(tab: BrowserTab, fingers: [Int], distance: F64) {
  for finger in fingers {
    for x in [distance, 0.0] {
      tab.finger_move(css("canvas"), 350.0 + F64(finger) * 50.0 + x, 350.0, finger: finger)
    }
  }
}

test "only a finger that has been alone since it came down sows, in whatever order they leave" {
  set_time_limit(4m)
  tab = ready_to_sow()
  before = plants_soon(tab)
  orders: List<List<Int>> = [[1, 2], [2, 1], [1, 2, 3], [2, 3, 1], [3, 1, 2]]
  for leaving in orders {
    for finger in 1..=leaving.size {
      tab.finger_down(css("canvas"), 350.0 + F64(finger) * 50.0, 350.0, finger: finger)
    }

    for k, finger in leaving {
      slide(tab, leaving[k..], 20.0)
      tab.finger_up(finger: finger)
    }

    expect plants_soon(tab) == before
  }

  tab.finger_down(css("canvas"), 400.0, 350.0)
  slide(tab, [1], 100.0)
  tab.finger_up()
  expect plants_soon(tab) != before
}

test "one sweep across the back row sows all of it" {
  set_time_limit(4m)
  tab = open_meadow(1)
  tab.set_frame_rate(5)
  tab.click("Sow deep")
  point_at(tab, vec2(4, 41))
  tab.pointer_down()
  point_at(tab, vec2(172, 41))
  tab.pointer_up()
  var twin = world.World(1)
  for plot in 0..layout.rows[0].plots { twin.sow(plot, deep_seed) }
  twin.run(calendar.second)
  summer = twin.this_summer()
  expect plants_soon(tab) == "{summer.shallow} shallow 0 middling {summer.deep} deep"
}

test "a sweep along each row sows the whole meadow, in either direction and however few strides" {
  set_time_limit(4m)
  (strides, (from, to)) = (each(1, 3), each((F32(1), F32(175)), (175, 1)))
  tab = open_meadow(1)
  tab.set_frame_rate(5)
  tab.click("Sow deep")
  for row in layout.rows.reversed() {
    point_at(tab, vec2(from, row.bloom_y - 3))
    tab.pointer_down()
    for k in 1..=strides {
      point_at(tab, vec2(shading.mix(from, to, F32(k) / F32(strides)), row.bloom_y - 3))
    }

    tab.pointer_up()
  }

  expect plants_soon(tab) == "0 shallow 0 middling 90 deep"
}

// ## Sowing late

test "a seed that's sown in winter waits for spring, and is still the viewer's next summer" {
  set_time_limit(4m)
  tab = racing()
  wait(7800ms)
  inspect(tab, front_left)
  for key in ["3", "u"] { tab.press(key) }
  expect tab.texts(css(".date")) == ["Year 1, winter"]
  expect tab.texts(css(".waiting")) == ["This seed is waiting for spring."]
  wait(2s)
  expect tab.texts(css(".date")) == ["Year 2, summer"] and tab.count(css(".waiting")) == 0
  expect card(tab)[..3] == ["Deep plant", "13 mm", "From your sowing"]
}

test "a late seed waits for spring, unless it's sown on a shoot of the same depth" {
  set_time_limit(4m)
  (second_seed, waits) = each(("3", false), ("2", true))
  tab = paused_at(68)
  inspect(tab, front_right)
  for key in ["3", "u"] { tab.press(key) }
  go_on(tab, "1×", 2s)
  for key in [second_seed, "u"] { tab.press(key) }
  expect tab.texts(css(".waiting")) == if waits { ["This seed is waiting for spring."] } else { [] }
  go_on(tab, "1×", 2s)
  expect tab.is_visible(css(".blossom")) == not waits
}
