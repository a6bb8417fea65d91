import test_tabs { BrowserTab, css, open_tab, wait }
import ../helpers { Sight, find_sight, front_plot, open_meadow, sight_of, tap }
import ../life/layout
import ../life/world { World }

with test_tabs

const back_right = 18
const front_left = 78
const front_right = 89

fn press(tab: BrowserTab, key: Str, times: Int) {
  for _ in 0..times { tab.press(key) }
}

// Takes up Inspect, walks its ring to a plot, and uses it there.
fn inspect(tab: BrowserTab, plot: Plot) {
  row = layout.spots[plot].row
  tab.press("5")
  press(tab, "up", layout.rows.size)
  press(tab, "down", row)
  press(tab, "left", layout.rows[row].plots)
  press(tab, "right", plot - layout.rows[..row].sum(earlier => earlier.plots))
  tab.press("u")
}

fn card(tab: BrowserTab) -> List<Text> {
  tab.texts(css(".plant-card :is(h2, .depth, p, .seedlings)"))
}

// Seed 7's meadow, 8 s into its year, with two seconds passing in each frame.
fn racing() -> BrowserTab {
  tab = open_meadow(7)
  tab.set_frame_rate(5)
  tab.click("10×")
  tab
}

// That meadow's world, this many seconds after its first thaw.
fn twin_at(seconds: Int) -> World {
  var twin = sight_of(7).twin
  twin.run((seconds - 8) * calendar.second)
  twin
}

test "a card gives a plant's origin, its blossom and its summer, and stays current" {
  set_time_limit(4m)
  tab = racing()
  wait(5200ms)
  inspect(tab, back_right)
  expect card(tab) == [
    "Deep plant",
    "13 mm",
    "From the first meadow",
    "{twin_at(60).meadow.flowers[back_right]?.nectar else 0} drops and 2 seeds",
    "A hole on the left by Willow",
    "8 seeds",
    "4 visits and 18 drops by the front",
    "1 visit and 5 drops by the side",
  ]
  wait(2s)
  expect card(tab)[3..7] == [
    "8 seeds",
    "4 visits and 18 drops by the front",
    "2 visits and 10 drops by the side",
    "No seedlings",
  ]
}

test "bare ground says so, and a plant's seedlings are counted once the seeds have flown" {
  set_time_limit(4m)
  tab = racing()
  inspect(tab, front_right)
  expect card(tab) == ["Bare ground", "Sow here, or wait for the wind to bring a seed."]
  wait(7200ms)
  depth = twin_at(80).seedlings[front_right]?.depth else panic("a seed has landed there")
  expect card(tab) == ["Bare ground", "Here a {depth} mm seed is waiting for spring."]
  inspect(tab, front_right - 1)
  expect card(tab)[3..7] == [
    "10 seeds",
    "6 visits and 29 drops by the front",
    "0 visits and 0 drops by the side",
    "3 seedlings, ringed in green",
  ]
}

const nothing_yet: List<Text> = [
  "0 seeds",
  "0 visits and 0 drops by the front",
  "0 visits and 0 drops by the side",
]

test "the card stays with its plot, and shows the next year's plant" {
  set_time_limit(4m)
  tab = racing()
  inspect(tab, front_left)
  wait(6s)
  expect card(tab)[..2] == ["Deep plant", "12 mm"] and tab.texts(css(".summer p")) != nothing_yet
  wait(2400ms)
  expect card(tab)[..3]
    == ["Shallow plant", "3 mm", "From the seed of a 5 mm mother and a 4 mm father"]
  expect card(tab)[3..] == nothing_yet
}

fn four_seeds(sight: Sight) -> Int? {
  front_plot(
    plot => plot > 82
      and sight.twin.meadow.flowers[plot] is some(blossom)
      and blossom.depth == 13
      and blossom.fathers.size == 4
      and not blossom.is_holed()
  )
}

test "the viewer is named for her holes, and what she sows starts from nothing" {
  set_time_limit(4m)
  sight = find_sight(found => four_seeds(found) is not none)
  plot = four_seeds(sight) else panic("it's there")
  tab = sight.open()
  tab.click("Inspect")
  tap(tab, sight.spot(plot).point(0, 3))
  expect tab.texts(css(".blossom p"))[0].ends_with("and 4 seeds") and tab.is_visible("No holes")
  tab.click("Snip")
  for side in Side.all { tap(tab, sight.spot(plot).hole(side)) }
  expect tab.texts(css(".blossom p"))[1..]
    == ["A hole on the left by you", "A hole on the right by you"]

  for (tool, title, depth) in [
    ("Sow deep", "Deep plant", "13 mm"), ("Sow shallow", "Shallow plant", "4 mm"),
  ] {
    tab.click(tool)
    tap(tab, sight.spot(plot).point(0, 3))
    expect card(tab)[..3] == [title, depth, "From your sowing"] and card(tab)[3..] == nothing_yet
  }
}

// How many cards are open, of plants and of bees.
fn cards(tab: BrowserTab) -> (Int, Int) {
  (tab.count(css(".plant-card")), tab.count(css(".bee-card")))
}

test "the keyboard opens a plant's card, swaps it with a bee's, and shuts it" {
  tab = open_tab("/?seed=7")
  for key in ["5", "up", "left", "u"] { tab.press(key) }
  expect cards(tab) == (1, 0)
  tab.press("b")
  expect cards(tab) == (0, 1)
  for key in ["5", "u"] { tab.press(key) }
  expect cards(tab) == (1, 0)
  for key in ["2", "1"] { tab.press(key) }
  expect cards(tab) == (1, 0)

  // Escape shuts only what's on top.
  tab.click("Almanac")
  tab.press("escape")
  expect cards(tab) == (1, 0)
  tab.press("escape")
  expect cards(tab) == (0, 0)
  for key in ["5", "u"] { tab.press(key) }
  tab.click("Stop inspecting")
  expect cards(tab) == (0, 0)
}

test "a seed that's sown in winter waits for spring, and is still the viewer's next summer" {
  set_time_limit(4m)
  tab = racing()
  wait(7800ms)
  inspect(tab, front_left)
  for key in ["3", "u"] { tab.press(key) }
  expect tab.texts(css(".date")) == ["Year 1, winter"]
  expect tab.texts(css(".waiting")) == ["This seed is waiting for spring."]
  wait(2s)
  expect tab.texts(css(".date")) == ["Year 2, summer"] and tab.count(css(".waiting")) == 0
  expect card(tab)[..3] == ["Deep plant", "13 mm", "From your sowing"]
}

test "inspecting changes nothing in the meadow" {
  set_time_limit(4m)
  tab = racing()
  tab.press("5")
  for turn in 0..10 {
    for key in [if turn % 3 == 0 { "down" } else { "left" }, "u"] { tab.press(key) }
    wait(1s)
  }

  summer = twin_at(108).this_summer()
  expect cards(tab) == (1, 0)
  expect tab.texts(css(".amounts"))[2..] == [
    "{summer.sipped} by the front {summer.stolen} by the side",
    "{summer.left_holes} on the left {summer.right_holes} on the right",
  ]
}
