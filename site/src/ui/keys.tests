import shading { vec2 }
import test_tabs { BrowserTab, css, open_tab, wait }
import ../helpers { color_at, greens_across, let_pass, look, open_meadow }
import ../life/layout
import ../life/world { World }

with test_tabs

test "keys choose a tool, a speed and a bee" {
  tab = open_tab("/")
  for key in ["3", "f", "f"] { tab.press(key) }
  expect tab.texts(css("[aria-pressed=true]")) == ["Sow deep", "10×"]
  expect tab.has_text(css(".hint"), "sow trumpets")
  for key in ["p", "p", "b", "b"] { tab.press(key) }
  expect tab.texts(css("[aria-pressed=true]")) == ["Watch", "1×"]
  expect tab.texts(css(".bee-card h2")) == ["Sorrel"]
  tab.press("escape")
  expect tab.count(css(".bee-card")) == 0
}

test "the keyboard can snip a hole" {
  tab = open_tab("/?seed=1")
  for key in ["4", "up", "u", "right", "u"] { tab.press(key) }
  expect tab.texts(css(".amounts"))[3] == "1 on the left 1 on the right"
}

// Takes the ring from the back left corner along every row, and uses the tool at each stop.
fn use_everywhere(tab: BrowserTab, stops_per_plot: Int) {
  for _ in 0..=layout.rows.size { tab.press("up") }
  for _ in 0..20 * stops_per_plot { tab.press("left") }
  for number, row in layout.rows {
    for _ in 0..row.plots * stops_per_plot {
      tab.press("u")
      tab.press(if number % 2 == 0 { "right" } else { "left" })
    }

    tab.press("down")
  }
}

test "the keyboard can snip both sides of every flower" {
  tab = open_tab("/?seed=1")
  tab.press("4")
  use_everywhere(tab, 2)
  open = World(1).meadow.flowers.count(place => place is not none)
  expect tab.texts(css(".amounts"))[3] == "{open} on the left {open} on the right"
}

test "the keyboard can sow every plot, with either seed" {
  set_time_limit(4m)
  (key, plants) = each(("2", "90 shallow 0 middling 0 deep"), ("3", "0 shallow 0 middling 90 deep"))
  tab = open_meadow(1)
  tab.set_frame_rate(5)
  tab.press(key)
  use_everywhere(tab, 1)
  wait(600ms)
  expect tab.texts(css(".amounts"))[0] == plants
}

test "the keyboard can zoom and pan, and the view follows its ring" {
  set_time_limit(16m)
  tab = open_meadow(1)
  for _ in 0..8 { tab.press("=") }
  look(tab)
  expect greens_across(tab, 1) >= 5

  for _ in 0..30 { tab.press("up") }
  look(tab)
  expect color_at(tab, vec2(110, 1)).b > 200

  // The ring starts on the plot nearest the middle of the view, which is in the back row.
  for key in ["3", "down", "down", "down"] { tab.press(key) }
  let_pass(tab, 2)
  expect greens_across(tab, 1) >= 5

  for _ in 0..8 { tab.press("-") }
  look(tab)
  expect color_at(tab, vec2(110, 1)).b > 200
}
