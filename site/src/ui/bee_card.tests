// Whether a watched bee can be seen. These tests run a twin of the page's lens to learn where she's
// drawn, and look there for her ring.
import shading { Vec2, direction, vec2 }
import test_tabs { BoundingBox, BrowserTab, css, wait }
import ../helpers { Sight, let_pass, open_meadow, sight_of }
import ../life/layout { millimeter }
import ./aim { Aim }
import ./lens { Lens }

with test_tabs

// The page has five frames a second in these tests.
const frame_ticks = 12

// The window, as the page lays it out.
data View { canvas: BoundingBox, panels: List<BoundingBox> }

fn view_of(tab: BrowserTab) -> View {
  View {
    canvas: tab.bounding_box(css("canvas")),
    panels: tab.bounding_boxes(css(".panel, .toast")),
  }
}

// A lens that has just been told to watch a bee.
fn View.lens(self) -> Lens {
  var lens = Lens()
  lens.resize(@canvas.width, @canvas.height)
  lens.close_in()
  lens
}

fn chase(edit lens: Lens, sight: Sight, who: Size) {
  lens.glide(sight.twin.foragers[who].body.pose.at, 0.2)
}

fn View.pixel_of(self, at: Vec2, lens: Lens) -> (F64, F64) {
  camera = lens.camera()
  share = (at - camera.top_left) / camera.size
  (F64(share.x) * @canvas.width, F64(share.y) * @canvas.height)
}

fn ring_of(sight: Sight, who: Size) -> List<Vec2> {
  ring = Aim.watch(who).mark(sight.twin, sight.light())
  List.filled_by(12, k => ring.at + direction(F32(k) * 0.5236) * ring.radius)
}

// Places all round her ring, and round the flower that she's working.
fn outline_of(sight: Sight, who: Size) -> List<Vec2> {
  :working(job) = sight.twin.foragers[who].task else return ring_of(sight, who)
  (spot, top) = (sight.spot(job.plot), F32(job.depth) * millimeter + 5)
  ring_of(sight, who)
    + [spot.point(-5, -1), spot.point(5, -1), spot.point(-5, top), spot.point(5, top)]
}

// Whether a box round these places is all on the canvas, and touches no panel.
fn View.shows(self, places: [Vec2], lens: Lens) -> Bool {
  var low = places[0], high = places[0]
  for at in places { (low, high) = (low.min(at), high.max(at)) }
  ((left, top), (right, bottom)) = (@pixel_of(low, lens), @pixel_of(high, lens))
  box = BoundingBox { x: left, y: top, width: right - left, height: bottom - top }
  is_on_canvas = left >= 0.0 and top >= 0.0 and right <= @canvas.width and bottom <= @canvas.height
  is_on_canvas and not @panels.any(panel => panel.overlaps(box))
}

// The page has drawn her ring where this lens puts it, and nothing hides that or her flower.
fn expect_to_see(tab: BrowserTab, sight: Sight, who: Size, lens: Lens) {
  view = view_of(tab)
  expect view.shows(outline_of(sight, who), lens)
  for at in ring_of(sight, who) {
    (x, y) = view.pixel_of(at, lens)
    color = tab.color_at(css("canvas"), x, y)
    expect min(color.r, min(color.g, color.b)) > 120
  }
}

fn holds(outer: BoundingBox, inner: BoundingBox) -> Bool {
  inner.x >= outer.x
    and inner.y >= outer.y
    and inner.x + inner.width <= outer.x + outer.width
    and inner.y + inner.height <= outer.y + outer.height
}

test "on a phone, a watched bee is in plain view, and her card can be read and closed" {
  set_time_limit(4m)
  (width, height) = each((667, 375), (568, 320), (844, 390), (360, 640))
  tab = open_meadow(7)
  tab.resize(width, height)
  let_pass(tab, 1)
  tab.press("b")
  var sight = sight_of(7), lens = view_of(tab).lens()
  sight.run(calendar.second)
  let_pass(tab, 4)
  for _ in 0..20 {
    sight.run(frame_ticks)
    chase(edit lens, sight, 0)
  }

  expect_to_see(tab, sight, 0, lens)

  card = tab.bounding_box(css(".bee-card"))
  expect holds(tab.bounding_box(css("canvas")), card)
  expect holds(card, tab.bounding_box(css(".doing")))
  expect not tab.overflows_horizontally(css(".bee-card"))
  tab.scroll_by(css(".bee-card"), 0.0, 500.0)
  wait(1s)
  expect holds(card, tab.bounding_box(css(".drops")))
  expect holds(card, tab.bounding_box("Stop watching"))
  tab.click("Stop watching")
  expect tab.count(css(".bee-card")) == 0
}
