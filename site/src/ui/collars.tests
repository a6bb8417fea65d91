// Collars, as the page puts them on and shows them.
import test_tabs { BrowserTab, css, wait }
import ../helpers {
  card, click_at, go_on, holds, inspect, is_collared, look, paused_at, paused_with_card, racing,
  sight_of, view_of, windows,
}
import ../life/calendar
import ../life/fixtures { back_right, front_left, front_right }
import ../life/layout
import ../rules/meadow { Plot }

with test_tabs

// Whether the card says that its plant is collared. Its button has to agree.
fn shows_collar(tab: BrowserTab) -> Bool {
  is_said = is_collared(tab)
  expect tab.attribute("Collar", "aria-pressed") == "{is_said}"
  is_said
}

test "a collared plant loses nothing by the side, and next spring's plant has no collar" {
  set_time_limit(4m)
  tab = paused_with_card(back_right)
  expect card(tab)[..2] == ["Deep plant", "13 mm"] and not shows_collar(tab)
  tab.click("Collar")
  expect shows_collar(tab)

  tab.click("10×")
  for seconds in 10..=80 by 2 {
    wait(200ms)

    // The button goes when the seeds fly.
    expect if seconds < 78 {
      shows_collar(tab)
    } else {
      is_collared(tab) and not tab.is_visible("Collar")
    }

    expect not card(tab).any(line => line.starts_with("A hole"))
  }

  expect tab.count(css(".seedlings")) == 1 and card(tab).has("0 visits and 0 drops by the side")
  wait(2s)
  expect tab.texts(css(".date")) == ["Year 2, summer"] and not shows_collar(tab)
}

test "C puts on a collar that stops a snip, and takes it off again" {
  set_time_limit(4m)
  tab = paused_with_card(back_right)
  holes = tab.texts(css(".amounts"))[3]
  for key in ["c", "4", "u"] { tab.press(key) }
  expect shows_collar(tab) and tab.is_visible("No holes") and tab.texts(css(".amounts"))[3] == holes

  for key in ["c", "u"] { tab.press(key) }
  expect not shows_collar(tab)
    and tab.texts(css(".blossom p"))[1..] == ["A hole on the left by you"]
}

test "a hole under a collar is still on the card, and nothing is drunk through it" {
  set_time_limit(4m)

  // This is the last plot of the second row from the front.
  tab = paused_with_card(front_left - 1)
  for key in ["4", "u", "c"] { tab.press(key) }
  go_on(tab, "10×", 2200ms)
  expect card(tab)[1] == "13 mm" and shows_collar(tab)
  expect tab.texts(css(".blossom p"))[1..] == ["A hole on the left by you"]
  expect tab.texts(css(".summer p"))
    == ["2 seeds", "1 visit and 6 drops by the front", "0 visits and 0 drops by the side"]
}

test "a collar that comes off before time goes on leaves the year as it was" {
  set_time_limit(4m)
  tab = paused_with_card(back_right)
  for _ in 0..2 { tab.click("Collar") }
  tab.click("10×")
  wait(6600ms)
  tab.click("3×")
  wait(2s)
  expect card(tab).has("2 visits and 10 drops by the side")
  expect tab.has_text(css(".toasts"), "the flowers set 395 seeds")
}

test "sowing on a collared bud takes its collar off, even with the same seed" {
  set_time_limit(4m)
  tab = paused_with_card(back_right)
  for key in ["3", "u", "p"] { tab.press(key) }
  wait(1800ms)
  for key in ["p", "c"] { tab.press(key) }
  expect shows_collar(tab) and tab.count(css(".blossom")) == 0
  for key in [each("3", "2"), "u"] { tab.press(key) }
  expect not shows_collar(tab)
}

test "bare ground has no Collar button, and C does nothing there or without a plant's card" {
  set_time_limit(4m)
  tab = paused_with_card(front_right)
  tab.press("c")
  expect card(tab) == ["Bare ground", "Sow here, or wait for the wind to bring a seed."]
  expect not tab.is_visible("Collar")

  inspect(tab, back_right)
  for key in [each("b", "escape"), "c"] { tab.press(key) }
  expect not tab.is_visible("Collar")
  for plot in [back_right, 0] {
    inspect(tab, plot)
    expect not shows_collar(tab)
  }
}

test "in every window, Collar can be pressed, and the fullest card can still be read" {
  set_time_limit(6m)
  tab = racing()
  wait(9s)
  tab.click("Pause")
  inspect(tab, front_left)
  for key in ["4", "left", "u", "right", "u"] { tab.press(key) }
  for (width, height) in windows[..] + [(1280, 760)] {
    tab.resize(width, height)
    tab.click("Collar")
    expect shows_collar(tab) and card(tab).size == 10

    (box, story) = (tab.bounding_box(css(".plant-card")), tab.bounding_box(css(".story")))
    expect holds(view_of(tab).canvas, box) and holds(box, story)
    expect tab.bounding_boxes(css(".plant-card header > *")).all(part => holds(box, part))
    expect tab.bounding_box("Collar").height >= 24.0
    expect not tab.overflows_horizontally(css(".plant-card, .story"))

    tab.scroll_by(css(".story"), 0.0, -500.0)
    expect holds(story, tab.bounding_boxes(css(".story p"))[0])
    tab.scroll_by(css(".story"), 0.0, 500.0)
    last = tab.bounding_boxes(css(".story p"))[7]
    expect last.y + last.height < story.y + story.height + 1.0
    tab.click("Collar")
  }
}

// How many pixels of a collar's red there are, on a line across the base of the card's blossom. No
// hole, nectar or bee has that color.
fn band_width(tab: BrowserTab, plot: Plot) -> Int {
  view = view_of(tab)
  (x, y) = view.pixel_of(layout.spots[plot].point(0, 0.25), view.lens_on(plot, 13))
  colors = List.filled_by(31, k => tab.color_at(css("canvas"), x + F64(k - 15), y))
  colors.count(color => color.r > 170 and color.g < 50 and color.b < 40)
}

test "a collar is a band that's easy to see in the back row, on one blossom and on the next" {
  set_time_limit(24m)
  tab = paused_with_card(back_right)
  tab.resize(1280, 760)
  look(tab)
  expect band_width(tab, back_right) == 0
  tab.click("Collar")
  look(tab)
  expect band_width(tab, back_right) >= 12

  var twin = sight_of(7).twin
  twin.toggle_collar(back_right)
  tab.click("10×")
  while twin.meadow.flowers[back_right] is none
      or twin.meadow.dead.all(gone => gone.plot != back_right) {
    twin.run(2 * calendar.second)
    wait(200ms)
  }

  tab.click("Pause")
  look(tab)
  expect tab.is_visible("No holes") and band_width(tab, back_right) >= 12
  tab.click("Collar")
  look(tab)
  expect band_width(tab, back_right) == 0
}

// ## Once the seeds have flown

fn expect_collared_blossom(tab: BrowserTab) {
  expect tab.texts(css(".date")) == ["Year 2, summer"]
  expect is_collared(tab) and tab.count(css(".blossom")) == 1
}

test "a wild seed can't be collared in winter, and its card says that it can be in spring" {
  set_time_limit(4m)
  tab = paused_at(87)
  click_at(tab, 1046.0, 565.0)
  before = card(tab)
  expect not tab.is_visible("Collar") and before[1] == "14 mm"
  expect before.last() == "Here a 13 mm seed is waiting for spring. You can collar it then."
  tab.press("c")
  expect card(tab) == before

  go_on(tab, "1×", 3400ms)
  expect tab.texts(css(".date")) == ["Year 2, spring"] and card(tab)[1] == "13 mm"
  expect not is_collared(tab)
  tab.click("Collar")
  go_on(tab, "10×", 800ms)
  expect_collared_blossom(tab)
}

test "a dead plant keeps its collar, and a seed that's sown in its place can have its own" {
  set_time_limit(4m)
  tab = paused_at(8)
  click_at(tab, 1052.0, 480.0)
  expect card(tab)[1] == "14 mm"
  tab.click("Collar")

  // The button still has the focus as it goes, and the keys work all the same.
  for key in ["p", "f", "f"] { tab.press(key) }
  wait(7200ms)
  tab.press("p")
  expect tab.attribute("Pause", "aria-pressed") == "true"
  for season in ["autumn", "winter"] {
    if season == "winter" { go_on(tab, "3×", 2400ms) }
    tab.press("c")
    expect tab.texts(css(".date")) == ["Year 1, {season}"]
    expect is_collared(tab) and not tab.is_visible("Collar")
    expect holds(tab.bounding_box(css(".story")), tab.bounding_box(css(".waiting")))
  }

  tab.click("Sow deep")
  click_at(tab, 1046.0, 565.0)
  expect card(tab)[..3] == ["Deep plant", "13 mm", "From your sowing"]
  tab.click("Collar")
  go_on(tab, "10×", 1200ms)
  expect_collared_blossom(tab)
}

test "a seed that's sown and collared in winter comes up collared, and its blossom has a band" {
  set_time_limit(6m)
  tab = racing()
  tab.resize(1280, 760)
  wait(7800ms)
  inspect(tab, back_right)
  for key in ["3", "u", "c"] { tab.press(key) }
  expect tab.texts(css(".date")) == ["Year 1, winter"] and shows_collar(tab)
  wait(1400ms)
  tab.click("Pause")
  look(tab)
  expect tab.texts(css(".date")) == ["Year 2, summer"] and shows_collar(tab)
  expect band_width(tab, back_right) >= 12
}
