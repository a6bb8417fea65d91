import shading { Vec2, vec2 }
import test_tabs { BrowserTab, TestColor, css, open_blank_tab, open_tab, wait }
import ./draw/flora
import ./draw/light { Light }
import ./life/layout { Spot, millimeter }
import ./life/world { World }

with test_tabs

// The tests run a twin of the page's world, from the same seed, to learn where to look.
const seed = 7

// A window that shows just the whole meadow, at five pixels to each of its units.
fn open_meadow() -> BrowserTab {
  tab = open_blank_tab()
  tab.add_gpu()
  tab.resize(880, 550)
  tab.visit("/?seed={seed}")
  wait(50ms)
  tab
}

fn color_at(tab: BrowserTab, at: Vec2) -> TestColor {
  tab.color_at(css("canvas"), F64(at.x) * 5.0, F64(at.y) * 5.0)
}

// Where the wind has put a plot's flower, this many seconds after the page was opened.
fn spot_at(plot: Int, seconds: F32) -> Spot {
  flora.swayed(layout.spots[plot], Light(0, seconds, 1))
}

// The last plot whose plant is of this depth. It's near the front, where nothing hides it.
fn plot_of(twin: World, depth: Int) -> Int {
  twin.plants.find_last_where(plant => plant?.depth == depth) else panic("no such plant")
}

test "the meadow is green, under a blue sky" {
  set_time_limit(120s)
  tab = open_meadow()
  (sky, grass) = (color_at(tab, vec2(110, 6)), color_at(tab, vec2(1, 70)))
  expect sky.b > 200 and sky.b > sky.r + 40
  expect grass.g > grass.r + 15 and grass.g > grass.b + 15
}

test "a deep flower is a blue tube with nectar at the bottom, and a shallow one is a yellow cup" {
  set_time_limit(120s)
  (tab, twin) = (open_meadow(), World(seed))
  deep = spot_at(plot_of(twin, 14), 0)
  (wall, nectar) =
    (color_at(tab, deep.point(0, 10 * millimeter)), color_at(tab, deep.point(0.3, 1.2)))
  expect wall.b > 200 and wall.b > wall.r + 60
  expect nectar.r > 240 and 140 < nectar.g < 220 and nectar.b < 90

  petal = color_at(tab, spot_at(plot_of(twin, 5), 0).point(0.5, 5 * millimeter + 2.6))
  expect petal.r > 200 and petal.g > 170 and petal.b < 140
}

test "a browser without WebGPU is told so" {
  expect open_tab("/").is_visible("This page needs WebGPU.")
}
