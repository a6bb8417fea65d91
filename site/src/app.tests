import shading { Vec2, direction, vec2 }
import test_tabs { BrowserTab, css, open_tab }
import ./helpers { color_at, drag, greens_across, let_pass, look, open_meadow }
import ./life/world

with test_tabs

test "the wheel zooms in on what's under the pointer, and a drag moves the view" {
  set_time_limit(4m)
  tab = open_meadow(1)
  for _ in 0..8 { tab.scroll_by(css("canvas"), 0.0, -200.0) }
  look(tab)
  expect greens_across(tab, 1) >= 5

  for _ in 0..4 { drag(tab, (400.0, 180.0), (400.0, 540.0)) }

  look(tab)
  expect color_at(tab, vec2(110, 1)).b > 200
}

test "a browser without WebGPU is told so" {
  expect open_tab("/").is_visible("This page needs WebGPU.")
}

test "an address with a seed gives that seed's meadow, whatever else it has" {
  seed = each(7, 8)
  tab = open_tab(each("/?seed={seed}#top", "/?seed={seed}&from=a|b", "/?from=mail&seed={seed}"))
  summer = world.World(seed).this_summer()
  expect tab.texts(css(".amounts"))[0] == "{summer.shallow} shallow 0 middling {summer.deep} deep"
}

test "the figures begin with no hole that nobody made" {
  expect open_tab("/?seed=123456").texts(css(".amounts"))[3] == "0 on the left 0 on the right"
}

test "the field guide opens and closes" {
  tab = open_tab("/")
  tab.click("Guide")
  expect tab.has_text(css("dialog"), "Red tails have short tongues")
  expect tab.has_text(css("dialog"), "mites thrive in a crowded nest")
  expect tab.has_text(css("dialog"), "A plant that you sow over still leaves the seed")
  expect tab.has_text(css("dialog"), "green rings mark its own seedlings")
  expect tab.has_text(css("dialog"), "A blossom is counted when it dies")
  expect tab.has_text(css("dialog"), "A collared plant can't be cut, snipped or robbed")
  expect tab.has_text(css("dialog"), "you can only collar a seed that you've sown")
  tab.click("Keys")
  expect tab.has_text(css("dialog details"), "Put a collar on the card's plant, or take it off")
  tab.press("escape")
  expect tab.count(css("dialog")) == 0
}

test "keys choose a tool, a speed and a bee" {
  tab = open_tab("/")
  for key in ["3", "f", "f"] { tab.press(key) }
  expect tab.texts(css("[aria-pressed=true]")) == ["Sow deep", "10×"]
  expect tab.has_text(css(".hint"), "sow trumpets")
  for key in ["p", "p", "b", "b"] { tab.press(key) }
  expect tab.texts(css("[aria-pressed=true]")) == ["Watch", "1×"]
  expect tab.texts(css(".bee-card h2")) == ["Sorrel"]
  tab.press("escape")
  expect tab.count(css(".bee-card")) == 0
}

test "the meadow carries on where it was when the GPU is lost and found" {
  set_time_limit(4m)
  tab = open_meadow(1)
  tab.click("10×")
  let_pass(tab, 9)
  tab.click("Pause")
  tab.lose_gpu(missing_for: 1s)
  let_pass(tab, 4)
  expect tab.texts(css(".date")) == ["Year 2, summer"]
  expect color_at(tab, vec2(110, 6)).b > 200
}

test "clicking and typing at random breaks nothing" {
  set_time_limit(4m)
  open_tab("/").run_random_steps(60)
}
