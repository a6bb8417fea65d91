import test_tabs { BoundingBox, BrowserTab, css, open_tab, wait }
import ../helpers {
  Sight, find_sight, holds, is_in_front, open_by_touch, open_meadow, open_panels, opens_own_card,
  sight_of, view_of, windows,
}
import ../life/layout

with test_tabs

fn short_tongues(sight: Sight) -> Int {
  sight.twin.meadow.guests.count(guest => guest.bee.tongue < 9)
}

test "the speed buttons pause the year and hurry it" {
  set_time_limit(4m)
  sight = find_sight(found => found.twin.year == 2 and short_tongues(found) != 13, within: 83)
  tab = open_meadow(sight.seed)
  tab.set_frame_rate(5)
  tab.click("Pause")
  wait(70s)
  expect tab.texts(css(".date")) == ["Year 1, summer"]
  tab.click("3×")
  wait(23s)
  expect tab.texts(css(".date")) == ["Year 1, autumn"]
  tab.click("10×")
  wait(1s)
  expect tab.texts(css(".date")) == ["Year 1, winter"]
  tab.click("1×")
  wait(5s)
  expect tab.texts(css(".date")) == ["Year 2, spring"]
  short = short_tongues(sight)
  expect tab.texts(css(".amounts"))[1] == "{short} short-tongued {26 - short} long"
}

// ## Room for the toolbar and the front row

// Whether the view can be dragged so that the toolbar is more than `spare` below every blossom's
// base, before scaling.
fn shows_front_row(tab: BrowserTab, spare: F32 = 0) -> Bool {
  (view, bar) = (view_of(tab), tab.bounding_box(css(".controls")))
  var lens = view.lens()
  lens.nudge(down: 10)
  layout.spots.all(spot => view.pixel_of(spot.point(0, -spare), lens).1 < bar.y)
}

test "on a phone, every control is on the screen and below the meadow" {
  tab = open_tab("/")
  tab.resize(360, 740)
  meadow = tab.bounding_box(css("canvas"))
  for box in tab.bounding_boxes(css(".controls button")) {
    expect box.x >= 0.0 and box.x + box.width <= 360.0
    expect box.y >= meadow.height and box.y + box.height <= 740.0
  }
}

test "the toolbar floats or goes below the meadow, just as the table in toolbar.css says" {
  set_time_limit(4m)
  is_touch = each(false, true)
  tab = if is_touch { open_panels() } else { open_tab("/") }
  (widest, highest) = if is_touch { (1200, 760) } else { (800, 480) }
  for width in [680, 681, widest, widest + 1] {
    for height in [highest, highest + 1] {
      tab.resize(width, height)
      room = F64(height) - tab.bounding_box(css("canvas")).height
      lines = if room == 0.0 { 0 } else if room < 70.0 { 1 } else { 2 }
      expect lines
        == if width <= 680 { 2 } else if width <= widest or height <= highest { 1 } else { 0 }
    }
  }
}

test "all five tools and the rest of the toolbar fit, whatever the window's size" {
  set_time_limit(4m)
  tab = open_tab("/")
  for width in [360, 479, 480, 568, 680, 681, 800, 801, 900, 901, 1280] {
    for height in [320, 481, 760] {
      tab.resize(width, height)
      (meadow, bar) = (tab.bounding_box(css("canvas")), tab.bounding_box(css(".controls")))
      expect holds(tab.bounding_box(css("body")), bar)
      expect tab.bounding_boxes(css(".controls button"))
        .all(box => holds(bar, box) and box.height >= 24.0)
      expect not tab.overflows_horizontally(css(".tools, .tools button"))

      // It's below the meadow, or else it's a single line.
      expect bar.y > meadow.height - 0.5 or bar.height < 50.0
    }
  }

  expect tab.texts(css(".tools button")) == ["Watch", "Sow shallow", "Sow deep", "Snip", "Inspect"]
}

test "on a phone that's held sideways, the toolbar doesn't hide the front row" {
  tab = open_tab("/")
  tab.resize(740, 360)
  expect shows_front_row(tab)
}

test "the toolbar hides no row of flowers, whatever the window's size" {
  set_time_limit(4m)
  tab = open_tab("/")
  var cramped = List<(Int, Int)>()
  for width in [320, 390, 568, 680, 681, 740, 800, 801, 844, 1024, 1366, 1920] {
    for height in [320, 390, 480, 481, 600, 800, 1080] {
      tab.resize(width, height)
      if not shows_front_row(tab) { cramped.push((width, height)) }
    }
  }

  expect cramped == []
}

// ## On a touch screen

test "on a small tablet, the front row can be seen and tapped, and so can every button" {
  set_time_limit(4m)
  (width, height) = each((962, 601), (901, 601), (1024, 600))
  (tab, sight) = (open_by_touch(width, height), sight_of(7))
  tab.finger_down(css("canvas"), 450.0, 450.0)
  tab.finger_move(css("canvas"), 450.0, 250.0)
  tab.finger_up()
  tab.tap("Inspect")

  (view, bar) = (view_of(tab), tab.bounding_box(css(".controls")))
  var lens = view.lens()
  lens.nudge(down: 10)
  for plot in 0..layout.spots.size {
    if not is_in_front(plot) { continue }
    expect view.pixel_of(sight.spot(plot).point(0, -1), lens).1 < bar.y
    depth = sight.twin.plants[plot]?.depth else continue
    expect opens_own_card(tab, depth, view.pixel_of(sight.spot(plot).point(0, 1), lens))
  }

  for button in [
    "Watch", "Sow shallow", "Sow deep", "Snip", "Inspect", "1×", "3×", "10×", "Pause",
  ] {
    tab.tap(button)
    expect tab.attribute(button, "aria-pressed") == "true"
  }

  for book in ["Almanac", "Guide"] {
    tab.tap(book)
    expect tab.count(css("dialog")) == 1
    tab.tap("Close")
  }
}

// Whether each button is all in the window, and large enough. Only a phone has any under 40 wide.
fn suits_a_finger(tab: BrowserTab, width: Int, height: Int) -> Bool {
  window = BoundingBox { x: 0.0, y: 0.0, width: F64(width), height: F64(height) }
  narrowest = if width > 800 and height > 480 { 40.0 } else { 28.0 }
  tab.bounding_boxes(css(".controls button"))
    .all(box => holds(window, box) and box.width >= narrowest and box.height >= 38.0)
}

test "in any window, the toolbar leaves the front row in sight, and its buttons suit a finger" {
  set_time_limit(6m)
  tab = open_panels()
  var sizes = windows.list(), cramped = List<(Int, Int)>()

  // These go either side of each place where the layout changes.
  for width in [568, 680, 681, 800, 801, 900, 901, 962, 1000, 1001, 1200, 1201, 1920] {
    for height in [320, 480, 481, 601, 760, 761, 1200] { sizes.push((width, height)) }
  }

  for (width, height) in sizes {
    tab.resize(width, height)
    expect not tab.overflows_horizontally(css(".controls, .controls button"))
    if not (shows_front_row(tab, spare: 1) and suits_a_finger(tab, width, height)) {
      cramped.push((width, height))
    }
  }

  expect cramped == []
}
