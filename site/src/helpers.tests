// What the page's tests share.
import shading { Vec2 }
import test_tabs { BrowserTab, TestColor, css, open_blank_tab, wait }
import ./draw/flora
import ./draw/light { Light }
import ./life/calendar
import ./life/layout { Spot }
import ./life/world { World }

// The tests run a twin of the page's world, from the same seed, to learn where to look.
pub const seed = 7

// The page is this far ahead of the twin by the time that `open_meadow` returns.
pub const opening_ticks = 3

// A window that shows just the whole meadow, at five pixels to each of its units. Drawing in
// software is slow, so nothing is drawn until `look` or `let_pass` asks for it.
pub fn open_meadow(meadow_seed: Int = seed) -> BrowserTab {
  tab = open_blank_tab()
  tab.add_gpu()
  tab.resize(880, 550)
  tab.set_gpu_drawing(false)
  tab.visit("/?seed={meadow_seed}")
  wait(50ms)
  tab
}

// A moment in one seed's meadow. `twin` is the page's world then, `ticks` after `open_meadow`.
pub data Sight { seed: Int, ticks: Int, twin: World }

// The first whole second, in any meadow, that has what a test needs. So no test relies on what one
// seed happens to do, which any retuning would change.
pub fn find_sight(is_apt: fn(Sight) -> Bool, within: Int = 20) -> Sight {
  for meadow_seed in 1..=6000 / (within + 8) {
    var sight = Sight { seed: meadow_seed, ticks: 0, twin: World(meadow_seed) }
    sight.twin.run(opening_ticks)
    for _ in 0..within {
      sight.run(calendar.second)
      if is_apt(sight) { return sight }
    }
  }

  panic("it didn't happen in any meadow")
}

pub fn Sight.run(edit self, ticks: Int) {
  @ticks += ticks
  @twin.run(ticks)
}

pub fn Sight.seconds(self) -> Int { @ticks / calendar.second }

// Opens the page and lets it run to this moment, without drawing.
pub fn Sight.open(self) -> BrowserTab {
  tab = open_meadow(meadow_seed: @seed)
  tab.set_frame_rate(5)
  wait(1s * @seconds())
  tab
}

// The twin at the first whole second when there's something to see, and how many seconds that took.
pub fn twin_when(is_ready: fn(World) -> Bool) -> (World, Int) {
  var twin = World(seed)
  for seconds in 1..90 {
    twin.run(calendar.second)
    if is_ready(twin) { return (twin, seconds) }
  }

  panic("it didn't happen in a whole year")
}

// Draws a frame, for `color_at` to read.
pub fn look(tab: BrowserTab) {
  tab.set_frame_rate(5)
  tab.set_gpu_drawing(true)
  wait(200ms)
  tab.set_gpu_drawing(false)
}

// Lets time pass on the page, and only draws the end of it.
pub fn let_pass(tab: BrowserTab, seconds: Int) {
  tab.set_frame_rate(5)
  wait(1s * seconds - 200ms)
  look(tab)
}

pub fn color_at(tab: BrowserTab, at: Vec2) -> TestColor {
  tab.color_at(css("canvas"), F64(at.x) * 5.0, F64(at.y) * 5.0)
}

// Where the wind has put a plot's flower, this many seconds after the page was opened.
pub fn spot_at(plot: Int, seconds: F32) -> Spot {
  flora.swayed(layout.spots[plot], Light(0, seconds, 1))
}

pub fn point_at(tab: BrowserTab, at: Vec2) {
  tab.point_at(css("canvas"), F64(at.x) * 5.0, F64(at.y) * 5.0)
}

pub fn tap(tab: BrowserTab, at: Vec2) {
  point_at(tab, at)
  tab.pointer_down()
  tab.pointer_up()
}
