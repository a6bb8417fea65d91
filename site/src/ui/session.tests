import test_tabs { BrowserTab, css, open_tab, wait }
import ../helpers { click_at, go_on, open_by_touch, racing, touch, twin_at }
import ../life/world

with test_tabs

test "an address with a seed gives that seed's meadow, whatever else it has" {
  seed = each(7, 8)
  tab = open_tab(each("/?seed={seed}#top", "/?seed={seed}&from=a|b", "/?from=mail&seed={seed}"))
  summer = world.World(seed).this_summer()
  expect tab.texts(css(".amounts"))[0] == "{summer.shallow} shallow 0 middling {summer.deep} deep"
}

// ## The open card

// How many cards are open, of plants and of bees.
fn cards(tab: BrowserTab) -> (Int, Int) {
  (tab.count(css(".plant-card")), tab.count(css(".bee-card")))
}

test "the keyboard opens a plant's card, swaps it with a bee's, and shuts it" {
  tab = open_tab("/?seed=7")
  for key in ["5", "up", "left", "u"] { tab.press(key) }
  expect cards(tab) == (1, 0)
  tab.press("b")
  expect cards(tab) == (0, 1)
  for key in ["5", "u"] { tab.press(key) }
  expect cards(tab) == (1, 0)
  for key in ["2", "1"] { tab.press(key) }
  expect cards(tab) == (1, 0)

  // Escape shuts only what's on top.
  tab.click("Almanac")
  tab.press("escape")
  expect cards(tab) == (1, 0)
  tab.press("escape")
  expect cards(tab) == (0, 0)
  for key in ["5", "u"] { tab.press(key) }
  tab.click("Stop inspecting")
  expect cards(tab) == (0, 0)
}

test "a bee's card shuts when another tool is taken up, and by itself when the seeds fly" {
  set_time_limit(4m)
  tab = racing()
  tab.press("b")
  expect cards(tab) == (0, 1)
  tab.click("Sow shallow")
  expect cards(tab) == (0, 0)

  // These stop at 76 s, 77 s and 79 s.
  tab.press("b")
  go_on(tab, "10×", 6800ms)
  go_on(tab, "1×", 1s)
  expect tab.texts(css(".bee-card :is(h2, .doing)")) == ["Bramble", "Going home"]
  go_on(tab, "1×", 2s)
  expect cards(tab) == (0, 0) and tab.attribute("Watch", "aria-pressed") == "true"
}

test "inspecting changes nothing in the meadow" {
  set_time_limit(4m)
  tab = racing()
  tab.press("5")
  for turn in 0..10 {
    for key in [if turn % 3 == 0 { "down" } else { "left" }, "u"] { tab.press(key) }
    wait(1s)
  }

  summer = twin_at(108).this_summer()
  expect cards(tab) == (1, 0)
  expect tab.texts(css(".amounts"))[2..] == [
    "{summer.sipped} by the front {summer.stolen} by the side",
    "{summer.left_holes} on the left {summer.right_holes} on the right",
  ]
}

test "watching and inspecting all summer, by finger, mouse and keyboard, change nothing" {
  set_time_limit(4m)
  tab = open_by_touch(844, 390)
  tab.tap("10×")
  for turn in 0..12 {
    tab.press(if turn % 2 == 0 { "5" } else { "1" })
    touch(tab, 200.0 + F64(turn) * 9.0, 125.0)
    click_at(tab, 400.0 + F64(turn) * 20.0, 250.0)
    for key in ["left", "u", "b", "escape"] { tab.press(key) }
    wait(600ms)
  }

  tab.resize(1280, 800)
  expect tab.texts(css(".date")) == ["Year 1, autumn"]
  expect tab.texts(css(".amounts"))[2..]
    == ["879 by the front 425 by the side", "38 on the left 0 on the right"]
}
