// The page on a touch screen.
import test_tabs { BoundingBox, BrowserTab, css, wait }
import ../helpers {
  card, click_at, is_collared, open_by_touch, open_panels, opens_own_card, sight_of, touch, view_of,
  windows,
}
import ../life/layout { millimeter }

with test_tabs

test "a finger that inspects a plant doesn't collar it, and the year goes as it would have" {
  set_time_limit(4m)
  tab = open_by_touch(844, 390)
  tab.tap("Inspect")
  touch(tab, 233.0, 125.0)
  expect card(tab)[..2] == ["Deep plant", "13 mm"] and not is_collared(tab)

  // Notes only show in a taller window, and not while the years race.
  tab.tap("10×")
  wait(6600ms)
  tab.resize(1280, 800)
  tab.tap("3×")
  wait(2s)
  expect tab.has_text(css(".toasts"), "the flowers set 395 seeds")
}

test "a finger can press Collar, and inspecting that plant again leaves the collar on" {
  set_time_limit(4m)
  tab = open_by_touch(844, 390)
  tab.tap("Inspect")
  touch(tab, 233.0, 125.0)
  tab.tap("Collar")
  expect is_collared(tab)

  tab.tap("Stop inspecting")
  wait(2s)
  touch(tab, 233.0, 125.0)
  expect card(tab)[..2] == ["Deep plant", "13 mm"] and is_collared(tab)
}

test "a card stays open, though its × comes up under the finger" {
  set_time_limit(4m)
  tab = open_by_touch(844, 390)
  tab.tap("Inspect")
  touch(tab, 289.0, 133.0)
  expect card(tab).get(0) == "Shallow plant" and card(tab)[1] == "3 mm"

  tab.tap("Stop inspecting")
  tab.tap("Watch")
  touch(tab, 284.0, 125.0)
  expect tab.texts(css(".bee-card h2")) == ["Hazel"]
}

test "on a small phone, a finger on any blossom of the two back rows just opens its card" {
  set_time_limit(4m)
  (width, height) = each((568, 320), (667, 375))
  (tab, sight) = (open_by_touch(width, height), sight_of(7))
  tab.tap("Inspect")
  view = view_of(tab)
  for plot in 0..layout.rows[0].plots + layout.rows[1].plots {
    depth = sight.twin.plants[plot]?.depth else continue
    middle = sight.spot(plot).point(0, F32(depth) * millimeter / 2)
    expect opens_own_card(tab, depth, view.pixel_of(middle, view.lens()))
  }
}

fn middle_of(box: BoundingBox) -> BoundingBox {
  BoundingBox { x: box.x + box.width / 2.0, y: box.y + box.height / 2.0, width: 1.0, height: 1.0 }
}

// All that the page shows, and then all that it shows once any card has been shut.
fn outcome(tab: BrowserTab) -> (Text, Text) {
  with_card = tab.screen()
  tab.press("escape")
  (with_card, tab.screen())
}

test "in any window, a finger does just what a mouse does, whatever button comes up under it" {
  set_time_limit(6m)
  (tool, opening_keys) = each(("5", ["up", "u"]), ("1", ["b", "b"]))
  tab = open_panels()

  // Close in, so that there's a plant behind every part of the window.
  for _ in 0..8 { tab.press("=") }
  tab.press(tool)
  var tried = 0
  for (width, height) in windows {
    tab.resize(width, height)
    for key in opening_keys { tab.press(key) }
    buttons = tab.bounding_boxes(css("aside button")).map(middle_of)
    tab.press("escape")
    panels = view_of(tab).panels
    for at in buttons {
      if panels.any(panel => panel.overlaps(at)) { continue }

      click_at(tab, at.x, at.y)
      expect tab.count(css("aside")) == 1
      by_mouse = outcome(tab)
      touch(tab, at.x, at.y)
      expect outcome(tab) == by_mouse
      tried += 1
    }
  }

  expect tried >= 15
}
