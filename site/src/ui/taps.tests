// Which plot a tap on the page is for. aim.tests tries many more places, without a page.
import test_tabs { BrowserTab, css, wait }
import ../helpers { card, click_at, go_on, look, paused_at, view_of }

with test_tabs

// The mouse is taken off the meadow first, so that its own ring isn't drawn.
fn look_without_mouse(tab: BrowserTab) {
  tab.hover("Pause")
  look(tab)
}

// Whether the white ring passes on both sides of a pixel. Nothing else is so white.
fn is_ringed(tab: BrowserTab, pixel: (F64, F64)) -> Bool {
  [-3.0, 3.0].all(stride => List.filled_by(30, k => F64(k) * stride).any(across => {
    color = tab.color_at(css("canvas"), pixel.0 + across, pixel.1)
    min(color.r, min(color.g, color.b)) > 245
  }))
}

const ten_pods: List<Text> = [
  "Deep plant",
  "14 mm",
  "From the first meadow",
  "12 seeds",
  "6 visits and 31 drops by the front",
  "0 visits and 0 drops by the side",
  "2 seedlings, ringed in green",
]

const two_pods: List<Text> = [
  "Deep plant",
  "14 mm",
  "From the first meadow",
  "2 seeds",
  "2 visits and 10 drops by the front",
  "6 visits and 25 drops by the side",
  "No seedlings",
]

test "a tap on a plant's pods opens its own card, and the white ring goes round them" {
  set_time_limit(16m)
  tab = paused_at(80)
  click_at(tab, 902.0, 620.0)
  expect card(tab)[..7] == ten_pods
  look_without_mouse(tab)
  expect is_ringed(tab, (909.0, 620.0))

  tab.click("Stop inspecting")
  click_at(tab, 912.0, 688.0)
  expect card(tab)[..7] == two_pods

  // The view moves, to bring that plant's stem clear of the toolbar.
  wait(3s)
  look_without_mouse(tab)
  view = view_of(tab)
  (before, after) = (view.lens(), view.lens_on(86, 14))
  expect is_ringed(tab, view.pixel_of(before.place_at(912.0, 688.0), after))
  expect not is_ringed(tab, view.pixel_of(before.place_at(909.0, 620.0), after))
}

test "sowing on a plant's pods digs up that plant, and not the one in front" {
  set_time_limit(4m)
  tab = paused_at(80)
  click_at(tab, 902.0, 620.0)
  tab.click("Sow shallow")
  click_at(tab, 902.0, 620.0)
  expect card(tab)[..3] == ["Shallow plant", "4 mm", "From your sowing"]
  expect tab.texts(css(".waiting")) == ["This seed is waiting for spring."]

  tab.click("Inspect")
  click_at(tab, 912.0, 688.0)
  expect card(tab)[..7] == two_pods
}

test "in winter the white ring goes round the plot's own seed" {
  set_time_limit(4m)
  tab = paused_at(87)
  click_at(tab, 1046.0, 565.0)
  look_without_mouse(tab)
  expect is_ringed(tab, (1046.0, 565.0)) and not is_ringed(tab, (1047.0, 487.0))
}

// The depth and the seeds of the card's plant, and the line on the seed that's waiting there.
fn summary(tab: BrowserTab) -> List<Text> {
  [card(tab)[1], card(tab)[3]] + tab.texts(css(".waiting"))
}

test "a tap in a green ring opens the card of the plot that it marks" {
  set_time_limit(4m)
  tab = paused_at(80)
  rings: List<(F64, F64, List<Text>)> = [
    (
      262.0,
      562.0,
      ["5 mm", "4 seeds", "Here a 4 mm seed is waiting for spring. You can collar it then."],
    ),
    (
      237.0,
      690.0,
      ["3 mm", "1 seed", "Here a 3 mm seed is waiting for spring. You can collar it then."],
    ),
  ]
  for (x, y, marked) in rings {
    click_at(tab, 157.0, 633.0)
    expect summary(tab)[..2] == ["4 mm", "6 seeds"]
      and card(tab).has("2 seedlings, ringed in green")
    click_at(tab, x, y)
    expect summary(tab) == marked
  }
}

test "a near miss counts for a seed, a wider one is for the nearest plot, and the sky for none" {
  set_time_limit(4m)
  tab = paused_at(87)
  click_at(tab, 1057.0, 563.0)
  expect summary(tab)
    == ["14 mm", "8 seeds", "Here a 13 mm seed is waiting for spring. You can collar it then."]
  tab.press("escape")
  click_at(tab, 1075.0, 563.0)
  expect summary(tab)[..2] == ["12 mm", "10 seeds"]
  tab.press("escape")
  click_at(tab, 640.0, 100.0)
  expect card(tab) == []

  // This stops 8 s into year 2.
  tab.click("Sow deep")
  click_at(tab, 640.0, 100.0)
  go_on(tab, "10×", 1s)
  go_on(tab, "1×", 1s)
  expect tab.texts(css(".amounts"))[0] == "37 shallow 0 middling 48 deep"
}
