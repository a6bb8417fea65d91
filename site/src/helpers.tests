// What the page's tests share. They run a twin of the page's world, from the same seed, to learn
// what to expect and where to look.
import shading { Vec2, vec2 }
import test_tabs { BoundingBox, BrowserTab, TestColor, css, open_blank_tab, wait }
import ./draw/effects
import ./draw/flora
import ./draw/light { Light }
import ./life/calendar
import ./life/fixtures { plots_where }
import ./life/layout { Spot }
import ./life/world { World }
import ./rules/flower { Depth }
import ./rules/meadow { Plot }
import ./ui/clearing { Area }
import ./ui/lens { Lens }
import ./ui/rings { extent_of }

// The page has run for this long by the time that `open_meadow` returns, and `look` takes this
// long.
const opening_ticks = 3
pub const look_ticks = 12

// A search gives up after about this many seconds of meadow.
const patience = 10_000

// ## Finding something to see

// A moment in one seed's meadow. `twin` is the page's world then, `ticks` after `open_meadow`.
pub data Sight { seed: Int, ticks: Int, twin: World }

// The moment when `open_meadow` returns.
pub fn sight_of(seed: Int) -> Sight {
  var twin = World(seed)
  twin.run(opening_ticks)
  Sight { seed, ticks: 0, twin }
}

// Seed 7's world, this many seconds after its first thaw.
pub fn twin_at(seconds: Int) -> World {
  var twin = sight_of(7).twin
  twin.run((seconds - 8) * calendar.second)
  twin
}

// The first whole second, in any meadow, that has what a test needs. So no test relies on what one
// seed happens to do, which any retuning would change. For the first 20 it's day, and nothing
// wilts.
pub fn find_sight(is_apt: fn(Sight) -> Bool, within: Int = 20) -> Sight {
  for seed in 1..=patience / (within + 8) {
    var sight = sight_of(seed)
    for _ in 0..within {
      sight.run(calendar.second)
      if is_apt(sight) { return sight }
    }
  }

  panic("it didn't happen in any meadow")
}

pub fn Sight.run(edit self, ticks: Int) {
  @ticks += ticks
  @twin.run(ticks)
}

pub fn Sight.seconds(self) -> Int { @ticks / calendar.second }

pub fn Sight.light(self) -> Light {
  Light(@twin.tick, calendar.seconds(opening_ticks + @ticks), 0.2)
}

// Where the wind has put a plot's flower.
pub fn Sight.spot(self, plot: Int) -> Spot { flora.swayed(layout.spots[plot], @light()) }

// Whether these places are in view with nothing in the way, apart from as many bees and motes as a
// test means to find at each.
pub fn Sight.is_clear(self, places: [Vec2], bees: Int = 0, motes: Int = 0) -> Bool {
  in_the_air = effects.in_the_air(@twin, @light())
  places.all(at => {
    near_bees =
      @twin.foragers.count(bee => (bee.body.pose.at - at).length() < 6 * bee.body.pose.scale)
    near_motes = in_the_air.count(mote => {
      gap = (mote.at - at).length() - mote.radius
      (if mote.form == :ring { gap.abs() } else { gap }) < 0.5
    })

    is_in_view = 0 < at.x < layout.size.x - 1 and 0 < at.y < layout.size.y - 1
    is_in_view and near_bees <= bees and near_motes <= motes
  })
}

// No other flower hides those of the front row.
pub fn is_in_front(plot: Int) -> Bool { layout.spots[plot].row == layout.rows.size - 1 }

pub fn front_plot(is_apt: fn(Plot) -> Bool) -> Plot? {
  plots_where(plot => is_in_front(plot) and is_apt(plot)).first()
}

// ## Driving the page

// A window that shows just the whole meadow, at five pixels to each of its units. Drawing in
// software is slow, so nothing is drawn until `look` or `let_pass` asks for it.
pub fn open_meadow(seed: Int) -> BrowserTab {
  tab = open_blank_tab()
  tab.add_gpu()
  tab.resize(880, 550)
  tab.set_gpu_drawing(false)
  tab.visit("/?seed={seed}")
  wait(50ms)
  tab
}

// A meadow 8 s into this year, with two seconds passing in each frame.
pub fn racing(seed: Int = 7, year: Int = 1) -> BrowserTab {
  tab = open_meadow(seed)
  tab.set_frame_rate(5)
  tab.click("10×")
  wait(9s * (year - 1))
  tab
}

// Seed 7's meadow in a window of 1280 by 800, paused this many seconds into year 1, with Inspect in
// hand.
pub fn paused_at(seconds: Int) -> BrowserTab {
  tab = racing()
  wait(200ms * ((seconds - 8) / 2))
  tab.click("1×")
  tab.resize(1280, 800)
  wait(1s * (seconds % 2))
  for button in ["Pause", "Inspect"] { tab.click(button) }
  wait(200ms)
  tab
}

// Seed 7's meadow, paused as the page opens, with a plot's card open.
pub fn paused_with_card(plot: Plot) -> BrowserTab {
  tab = open_meadow(7)
  tab.set_frame_rate(5)
  tab.click("Pause")
  inspect(tab, plot)
  tab
}

// Seed 7's meadow on a touch screen, paused as the page opens.
pub fn open_by_touch(width: Int, height: Int) -> BrowserTab {
  tab = open_blank_tab()
  tab.add_gpu()
  tab.add_touch_screen()
  tab.resize(width, height)
  tab.set_gpu_drawing(false)
  tab.visit("/?seed=7")
  wait(50ms)
  tab.tap("Pause")
  tab.set_frame_rate(5)
  tab
}

// The page on a touch screen with no GPU. That's quicker, and its panels are laid out the same.
pub fn open_panels() -> BrowserTab {
  tab = open_blank_tab()
  tab.add_touch_screen()
  tab.visit("/?seed=7")
  tab
}

// Opens the page and lets it run to this moment, without drawing.
pub fn Sight.open(self) -> BrowserTab {
  tab = open_meadow(@seed)
  tab.set_frame_rate(5)
  wait(1s * @seconds())
  tab
}

// Opens the page, lets it run to this moment, and draws that.
pub fn Sight.show(self) -> BrowserTab {
  tab = open_meadow(@seed)
  let_pass(tab, @seconds())
  tab
}

// Draws a frame, for `color_at` to read.
pub fn look(tab: BrowserTab) {
  tab.set_frame_rate(5)
  tab.set_gpu_drawing(true)
  wait(200ms)
  tab.set_gpu_drawing(false)
}

// Lets time pass on the page, and only draws the end of it.
pub fn let_pass(tab: BrowserTab, seconds: Int) {
  tab.set_frame_rate(5)
  wait(1s * seconds - 200ms)
  look(tab)
}

// Runs the page at this speed for this long, and pauses it again.
pub fn go_on(tab: BrowserTab, speed: Str, time: Duration) {
  tab.click(speed)
  wait(time)
  tab.click("Pause")
}

pub fn color_at(tab: BrowserTab, at: Vec2) -> TestColor {
  tab.color_at(css("canvas"), F64(at.x) * 5.0, F64(at.y) * 5.0)
}

pub fn colors_at(tab: BrowserTab, places: List<Vec2>?) -> List<TestColor> {
  (places else panic("this isn't the moment")).map(at => color_at(tab, at))
}

// How many of nine places across the window, at this height, are green. Flowers may hide a few.
pub fn greens_across(tab: BrowserTab, y: F32) -> Int {
  colors = List.filled_by(9, k => color_at(tab, vec2(F32(k) * 20 + 8, y)))
  colors.count(color => color.g > color.b + 15)
}

pub fn point_at(tab: BrowserTab, at: Vec2) {
  tab.point_at(css("canvas"), F64(at.x) * 5.0, F64(at.y) * 5.0)
}

pub fn tap(tab: BrowserTab, at: Vec2) { click_at(tab, F64(at.x) * 5.0, F64(at.y) * 5.0) }

// Clicks a pixel with the mouse.
pub fn click_at(tab: BrowserTab, x: F64, y: F64) {
  tab.point_at(css("canvas"), x, y)
  tab.pointer_down()
  tab.pointer_up()
}

// Drags the mouse from one pixel to another, in a single stride.
pub fn drag(tab: BrowserTab, from: (F64, F64), to: (F64, F64)) {
  tab.point_at(css("canvas"), from.0, from.1)
  tab.pointer_down()
  tab.point_at(css("canvas"), to.0, to.1)
  tab.pointer_up()
}

// Taps a pixel with a finger.
pub fn touch(tab: BrowserTab, x: F64, y: F64) {
  tab.finger_down(css("canvas"), x, y)
  tab.finger_up()
}

pub fn press(tab: BrowserTab, key: Str, times: Int) {
  for _ in 0..times { tab.press(key) }
}

// Takes up Inspect, walks its ring to a plot, and uses it there.
pub fn inspect(tab: BrowserTab, plot: Plot) {
  row = layout.spots[plot].row
  tab.press("5")
  press(tab, "up", layout.rows.size)
  press(tab, "down", row)
  press(tab, "left", layout.rows[row].plots)
  press(tab, "right", plot - layout.rows[..row].sum(earlier => earlier.plots))
  tab.press("u")
}

// The lines of the plant's card that's open.
pub fn card(tab: BrowserTab) -> List<Text> {
  tab.texts(css(".plant-card :is(h2, .depth, p, .seedlings)"))
}

pub fn is_collared(tab: BrowserTab) -> Bool { card(tab).has("Collared, so it can't be robbed") }

// Whether a finger on this pixel opens a card for a plant of this depth, with no collar.
pub fn opens_own_card(tab: BrowserTab, depth: Int, pixel: (F64, F64)) -> Bool {
  touch(tab, pixel.0, pixel.1)
  is_right = card(tab).get(1) == "{depth} mm" and not is_collared(tab)
  tab.press("escape")
  is_right
}

// ## Where things are in the window

pub fn holds(outer: BoundingBox, inner: BoundingBox) -> Bool {
  inner.x >= outer.x
    and inner.y >= outer.y
    and inner.x + inner.width <= outer.x + outer.width
    and inner.y + inner.height <= outer.y + outer.height
}

// The window, as the page lays it out. `clearings` are what its lens would be told of the panels.
pub data View { canvas: BoundingBox, panels: List<BoundingBox>, clearings: List<Area> }

fn View.of(canvas: BoundingBox, take panels: List<BoundingBox>) -> View {
  areas = panels.map(box => Area {
    low: vec2(F32(box.x), F32(box.y)),
    high: vec2(F32(box.x + box.width), F32(box.y + box.height)),
  })

  View {
    canvas,
    panels,
    clearings: clearing.between(areas, vec2(F32(canvas.width), F32(canvas.height))),
  }
}

pub fn view_of(tab: BrowserTab) -> View {
  View.of(tab.bounding_box(css("canvas")), tab.bounding_boxes(css(".panel, .toast, .hint")))
}

// A twin of the page's lens, before anything has moved it.
pub fn View.lens(self) -> Lens {
  var lens = Lens()
  lens.resize(@canvas.width, @canvas.height)
  lens
}

// A twin of the page's lens, once it has brought a plant of this depth clear. It starts `from` an
// unmoved one, unless it's given another.
pub fn View.lens_on(self, plot: Plot, depth: Depth?, from: Lens? = none) -> Lens {
  var lens = from else @lens()
  lens.reveal(extent_of(plot, depth))
  for _ in 0..15 { lens.glide(:plant(@clearings), 0.2) }
  lens
}

pub fn View.pixel_of(self, at: Vec2, lens: Lens) -> (F64, F64) {
  camera = lens.camera()
  share = (at - camera.top_left) / camera.size
  (F64(share.x) * @canvas.width, F64(share.y) * @canvas.height)
}

// Whether a box round these places is all on the canvas, and touches no panel.
pub fn View.shows(self, places: [Vec2], lens: Lens) -> Bool {
  var low = places[0], high = places[0]
  for at in places { (low, high) = (low.min(at), high.max(at)) }
  ((left, top), (right, bottom)) = (@pixel_of(low, lens), @pixel_of(high, lens))
  box = BoundingBox { x: left, y: top, width: right - left, height: bottom - top }
  is_on_canvas = left >= 0.0 and top >= 0.0 and right <= @canvas.width and bottom <= @canvas.height
  is_on_canvas and not @panels.any(panel => panel.overlaps(box))
}

// The window if there were four notes, which is as many as can come at once, of three lines each.
pub fn with_four_notes(tab: BrowserTab) -> View {
  view = view_of(tab)
  if not tab.is_visible(css(".toast")) { return view }
  notes = BoundingBox { ..tab.bounding_box(css(".toast")), height: 4.0 * 75.0 }
  View.of(view.canvas, view.panels + [notes])
}

pub const windows = [
  (360, 640), (390, 844), (479, 640), (480, 640), (568, 320), (568, 481), (568, 1200), (667, 375),
  (680, 481), (681, 320), (681, 481), (681, 641), (768, 1024), (800, 600), (801, 481), (844, 390),
  (960, 481), (961, 481), (961, 1200), (1024, 640), (1280, 800), (1920, 320), (1920, 1080),
]
