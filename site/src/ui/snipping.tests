// Snipping on the page. keys.tests does it by keyboard.
import test_tabs { css }
import ../helpers {
  Sight, card, click_at, color_at, find_sight, front_plot, inspect, look, look_ticks, paused_at,
  tap, twin_at,
}
import ../life/fixtures { front_left }
import ../life/layout

with test_tabs

// The meadow by the time that a snip on this plot's right has been drawn.
fn after_snipping(sight: Sight, plot: Int) -> Sight {
  var later = copy sight
  later.twin.snip(plot, :right)
  later.run(look_ticks)
  later
}

// A whole, deep flower that will be in plain view.
fn plot_to_snip(sight: Sight) -> Int? {
  front_plot(plot => {
    blossom = sight.twin.meadow.flowers[plot] else return false
    if blossom.depth != 14 or blossom.is_holed() { return false }
    later = after_snipping(sight, plot)
    across: List<F32> = [-0.85, 0.85, 1.52, 2.45]
    later.is_clear(across.map(x => later.spot(plot).point(x, layout.hole_height)))
  })
}

test "the scissors cut a hole on the side that's tapped" {
  set_time_limit(4m)
  sight = find_sight(found => plot_to_snip(found) is not none)
  plot = plot_to_snip(sight) else panic("it's there")
  tab = sight.open()
  tab.click("Snip")
  tap(tab, sight.spot(plot).point(2, 2))
  look(tab)
  spot = after_snipping(sight, plot).spot(plot)
  (left, right) = (color_at(tab, spot.hole(:left)), color_at(tab, spot.hole(:right)))
  expect right.r + right.g + right.b < 120 and left.r + left.g + left.b > 200

  // The hole has a pink rim, and so does the mark that shows where the scissors are aimed.
  radii: List<F32> = [0.67, 1.6]
  for radius in radii {
    pink = color_at(tab, spot.point(0.85 + radius, layout.hole_height))
    expect pink.r > 200 and pink.g < 110
  }
}

test "only the keyboard can snip a wilting flower" {
  set_time_limit(4m)
  plot = front_left + 1
  expect twin_at(44).plants[plot]?.stage == :wilting
  tab = paused_at(44)
  tab.click("Snip")
  click_at(tab, 160.0, 680.0)
  expect tab.texts(css(".amounts"))[3].starts_with("17 on the left")

  inspect(tab, plot)
  for key in ["4", "u"] { tab.press(key) }
  expect tab.texts(css(".amounts"))[3].starts_with("18 on the left")
  expect card(tab).has("A hole on the left by you")
}
