import shading { vec2 }
import test_tabs { css }
import ../helpers { color_at, let_pass, look, open_meadow, point_at, seed, spot_at, tap, twin_when }
import ../life/layout { millimeter }
import ../life/world { World }

with test_tabs

test "a drag sows a line of deep flowers, and a tap sows a shallow one" {
  set_time_limit(4m)
  tab = open_meadow()
  plots = [65, 66, 67, 68]
  tab.click("Sow deep")
  point_at(tab, layout.spots[65].point(0, 3))
  tab.pointer_down()
  point_at(tab, layout.spots[68].point(0, 3))
  tab.pointer_up()
  tab.click("Sow shallow")
  tap(tab, layout.spots[78].point(0, 3))
  tab.click("Snip")

  let_pass(tab, 3)
  for plot in plots {
    wall = color_at(tab, spot_at(plot, 3).point(0.6, 9 * millimeter))
    expect wall.b > 180 and wall.b > wall.g + 40
  }

  petal = color_at(tab, spot_at(78, 3).point(2.6, 4 * millimeter + 1.6))
  expect petal.r > 200 and petal.g > 180 and petal.b < 170
}

test "the scissors cut a hole on the side that's tapped" {
  set_time_limit(4m)
  tab = open_meadow()
  plot = World(seed).plants.find_last_where(plant => plant?.depth == 14) else panic("no such plant")
  tab.click("Snip")
  tap(tab, spot_at(plot, 0).point(2, 2))
  look(tab)
  (left, right) =
    (color_at(tab, spot_at(plot, 0.2).hole(:left)), color_at(tab, spot_at(plot, 0.2).hole(:right)))
  expect right.r + right.g + right.b < 120 and left.r + left.g + left.b > 200

  // The hole has a pink rim, and so does the mark that shows where the scissors are aimed.
  radii: List<F32> = [0.67, 1.6]
  for radius in radii {
    pink = color_at(tab, spot_at(plot, 0.2).point(0.85 + radius, layout.hole_height))
    expect pink.r > 200 and pink.g < 110
  }
}

test "tapping a bee shows her mind and closes in on her, until she's let go" {
  set_time_limit(4m)
  (twin, seconds) = twin_when(
    world => world.foragers[0].task is :working(job)
      and job.visit is :cut(_)
      and 0.1 < job.progress() < 0.3
  )
  tab = open_meadow()
  let_pass(tab, seconds)
  tap(tab, twin.foragers[0].body.pose.at)

  bee = twin.meadow.guests[0].bee
  expect tab.texts(css(".bee-card h2")) == ["Bramble"]
  expect tab.texts(css(".tongue")) == ["short tongue, {bee.tongue} mm"]
  expect tab.texts(css(".doing")) == ["Cutting a hole on the left"]
  expect tab.texts(css(".choice")) == ["At a deep flower she'd choose cutting."]
  expect tab.texts(css(".chosen")) == ["Cutting 1.6 s"]
  expect tab.texts(css(".leaning")) == ["No favorite side yet"]

  // By now she has finished, and has found cutting slower than she'd expected.
  let_pass(tab, 4)
  expect tab.texts(css(".memory")).last() == "Cutting 2.5 s"
  expect tab.texts(css(".leaning")) == ["Favors the left"]
  expect tab.count(css(".memory .lit")) == 1

  // The view has closed in, so there's green where the blue mountains were.
  near = color_at(tab, vec2(88, 20))
  expect near.g > near.b + 15

  tab.click("Stop watching")
  let_pass(tab, 3)
  expect tab.count(css(".bee-card")) == 0
  far = color_at(tab, vec2(88, 20))
  expect far.b > far.g + 15
}
