// What the page's tests share.
import shading { Vec2 }
import test_tabs { BrowserTab, TestColor, css, open_blank_tab, wait }
import ./draw/flora
import ./draw/light { Light }
import ./life/calendar
import ./life/layout { Spot }
import ./life/world { World }

// The tests run a twin of the page's world, from the same seed, to learn where to look.
pub const seed = 7

// The page is this far ahead of the twin by the time that `open_meadow` returns.
pub const opening_ticks = 3

// A window that shows just the whole meadow, at five pixels to each of its units. Drawing in
// software is slow, so nothing is drawn until `look` or `let_pass` asks for it.
pub fn open_meadow() -> BrowserTab {
  tab = open_blank_tab()
  tab.add_gpu()
  tab.resize(880, 550)
  tab.set_gpu_drawing(false)
  tab.visit("/?seed={seed}")
  wait(50ms)
  tab
}

// The twin at the first whole second when there's something to see, and how many seconds that took.
pub fn twin_when(is_ready: fn(World) -> Bool) -> (World, Int) {
  var twin = World(seed)
  for seconds in 1..90 {
    twin.run(calendar.second)
    if is_ready(twin) { return (twin, seconds) }
  }

  panic("it didn't happen in a whole year")
}

// Draws a frame, for `color_at` to read.
pub fn look(tab: BrowserTab) {
  tab.set_frame_rate(5)
  tab.set_gpu_drawing(true)
  wait(200ms)
  tab.set_gpu_drawing(false)
}

// Lets time pass on the page, and only draws the end of it.
pub fn let_pass(tab: BrowserTab, seconds: Int) {
  tab.set_frame_rate(5)
  wait(1s * seconds - 200ms)
  look(tab)
}

pub fn color_at(tab: BrowserTab, at: Vec2) -> TestColor {
  tab.color_at(css("canvas"), F64(at.x) * 5.0, F64(at.y) * 5.0)
}

// Where the wind has put a plot's flower, this many seconds after the page was opened.
pub fn spot_at(plot: Int, seconds: F32) -> Spot {
  flora.swayed(layout.spots[plot], Light(0, seconds, 1))
}

pub fn point_at(tab: BrowserTab, at: Vec2) {
  tab.point_at(css("canvas"), F64(at.x) * 5.0, F64(at.y) * 5.0)
}

pub fn tap(tab: BrowserTab, at: Vec2) {
  point_at(tab, at)
  tab.pointer_down()
  tab.pointer_up()
}
