// Snipping on the page. keys.tests does it by keyboard.
import test_tabs { BrowserTab, css, open_tab, wait }
import ../helpers { Sight, color_at, find_sight, front_plot, look, look_ticks, tap }
import ../life/layout

with test_tabs

// The meadow by the time that a snip on this plot's right has been drawn.
fn after_snipping(sight: Sight, plot: Int) -> Sight {
  var later = copy sight
  later.twin.snip(plot, :right)
  later.run(look_ticks)
  later
}

// A whole, deep flower that will be in plain view.
fn plot_to_snip(sight: Sight) -> Int? {
  front_plot(plot => {
    blossom = sight.twin.meadow.flowers[plot] else return false
    if blossom.depth != 14 or blossom.is_holed() { return false }
    later = after_snipping(sight, plot)
    across: List<F32> = [-0.85, 0.85, 1.52, 2.45]
    later.is_clear(across.map(x => later.spot(plot).point(x, layout.hole_height)))
  })
}

test "the scissors cut a hole on the side that's tapped" {
  set_time_limit(4m)
  sight = find_sight(found => plot_to_snip(found) is not none)
  plot = plot_to_snip(sight) else panic("it's there")
  tab = sight.open()
  tab.click("Snip")
  tap(tab, sight.spot(plot).point(2, 2))
  look(tab)
  spot = after_snipping(sight, plot).spot(plot)
  (left, right) = (color_at(tab, spot.hole(:left)), color_at(tab, spot.hole(:right)))
  expect right.r + right.g + right.b < 120 and left.r + left.g + left.b > 200

  // The hole has a pink rim, and so does the mark that shows where the scissors are aimed.
  radii: List<F32> = [0.67, 1.6]
  for radius in radii {
    pink = color_at(tab, spot.point(0.85 + radius, layout.hole_height))
    expect pink.r > 200 and pink.g < 110
  }
}
