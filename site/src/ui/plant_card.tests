import shading { Vec2, direction, vec2 }
import test_tabs { BrowserTab, css, wait }
import extra/gestures { Motion }
import ../helpers {
  Sight, View, card, drag, find_sight, holds, inspect, let_pass, look, press, racing, sight_of, tap,
  twin_at, view_of, windows, with_four_notes,
}
import ../life/fixtures { back_right, four_seeds, front_left, front_right, plots_where }
import ../life/layout { millimeter }
import ./lens { Lens }

with test_tabs

test "a card gives a plant's origin, its blossom and its summer, and stays current" {
  set_time_limit(4m)
  tab = racing()
  wait(5200ms)
  inspect(tab, back_right)
  expect card(tab) == [
    "Deep plant",
    "13 mm",
    "From the first meadow",
    "{twin_at(60).meadow.flowers[back_right]?.nectar else 0} drops and 2 seeds",
    "A hole on the left by Willow",
    "8 seeds",
    "4 visits and 18 drops by the front",
    "1 visit and 5 drops by the side",
  ]
  wait(2s)
  expect card(tab)[3..7] == [
    "8 seeds",
    "4 visits and 18 drops by the front",
    "2 visits and 10 drops by the side",
    "No seedlings",
  ]
}

test "bare ground says so, and a plant's seedlings are counted once the seeds have flown" {
  set_time_limit(4m)
  tab = racing()
  inspect(tab, front_right)
  expect card(tab) == ["Bare ground", "Sow here, or wait for the wind to bring a seed."]
  wait(7200ms)
  depth = twin_at(80).seedlings[front_right]?.depth else panic("a seed has landed there")
  expect card(tab)
    == ["Bare ground", "Here a {depth} mm seed is waiting for spring. You can collar it then."]
  inspect(tab, front_right - 1)
  expect card(tab)[3..7] == [
    "10 seeds",
    "6 visits and 29 drops by the front",
    "0 visits and 0 drops by the side",
    "3 seedlings, ringed in green",
  ]
}

const nothing_yet: List<Text> = [
  "0 seeds",
  "0 visits and 0 drops by the front",
  "0 visits and 0 drops by the side",
]

test "the card stays with its plot, and shows the next year's plant" {
  set_time_limit(4m)
  tab = racing()
  inspect(tab, front_left)
  wait(6s)
  expect card(tab)[..2] == ["Deep plant", "12 mm"] and tab.texts(css(".summer p")) != nothing_yet
  wait(2400ms)
  expect card(tab)[..3]
    == ["Shallow plant", "3 mm", "From the seed of a 5 mm mother and a 4 mm father"]
  expect card(tab)[3..] == nothing_yet
}

test "the viewer is named for her holes, and what she sows starts from nothing" {
  set_time_limit(4m)
  sight = find_sight(found => four_seeds(found.twin, from: 83) is not none)
  plot = four_seeds(sight.twin, from: 83) else panic("it's there")
  tab = sight.open()
  tab.click("Inspect")
  tap(tab, sight.spot(plot).point(0, 3))
  expect tab.texts(css(".blossom p"))[0].ends_with("and 4 seeds") and tab.is_visible("No holes")
  tab.click("Snip")
  for side in Side.all { tap(tab, sight.spot(plot).hole(side)) }
  expect tab.texts(css(".blossom p"))[1..]
    == ["A hole on the left by you", "A hole on the right by you"]

  for (tool, title, depth) in [
    ("Sow deep", "Deep plant", "13 mm"), ("Sow shallow", "Shallow plant", "4 mm"),
  ] {
    tab.click(tool)
    tap(tab, sight.spot(plot).point(0, 3))
    expect card(tab)[..3] == [title, depth, "From your sowing"] and card(tab)[3..] == nothing_yet
  }
}

// ## In the meadow

fn circle(middle: Vec2, radius: F32) -> List<Vec2> {
  List.filled_by(12, k => middle + direction(F32(k) * 0.5236) * radius)
}

fn ring_of(plot: Plot) -> List<Vec2> {
  circle(layout.spots[plot].point(0, 3), 5.8 * layout.spots[plot].scale)
}

fn is_marked(tab: BrowserTab, plot: Plot, view: View, lens: Lens) -> Bool {
  spot = layout.spots[plot]
  (x, y) = view.pixel_of(spot.seedbed() - vec2(3.2 * spot.scale, 0), lens)
  color = tab.color_at(css("canvas"), x, y)
  color.g > 230 and color.r < 170 and color.b < 140
}

test "the plots of a plant's seedlings are marked, until the plant is sown over" {
  set_time_limit(4m)
  tab = racing()
  wait(7200ms)
  tab.click("Pause")
  inspect(tab, front_right - 1)
  let_pass(tab, 3)
  view = view_of(tab)
  lens = view.lens_on(front_right - 1, 13)
  expect plots_where(plot => is_marked(tab, plot, view, lens)) == [87, 88, 89]
  tab.click("Sow deep")
  tab.press("u")
  look(tab)
  expect not is_marked(tab, 89, view, lens)
}

// Places all round a plot's ring, its swaying blossom and its seedbed.
fn outline_of(plot: Plot, depth: Int, sight: Sight) -> List<Vec2> {
  (spot, top) = (sight.spot(plot), F32(depth) * millimeter + 4)
  ring_of(plot) + [spot.point(-4.5, top), spot.point(4.5, top), layout.spots[plot].seedbed()]
}

fn has_ring(tab: BrowserTab, plot: Plot, view: View, lens: Lens) -> Bool {
  ring_of(plot).all(at => {
    (x, y) = view.pixel_of(at, lens)
    color = tab.color_at(css("canvas"), x, y)
    min(color.r, min(color.g, color.b)) > 150
  })
}

test "in each corner the plant is clear of every panel, and the card and the tools can be used" {
  set_time_limit(10m)
  (width, height) = each((568, 320), (360, 640), (1280, 760))
  tab = racing()
  wait(5200ms)
  tab.click("Pause")
  tab.resize(width, height)
  var sight = sight_of(7), last: Lens? = none
  sight.twin = twin_at(60)
  for plot in [0, back_right, front_left, front_right] {
    // No frame passes while the keys are pressed, so the view only moves once the card is open.
    inspect(tab, plot)
    let_pass(tab, 3)

    (view, depth) = (view_of(tab), sight.twin.plants[plot]?.depth)
    lens = view.lens_on(plot, depth, from: last)
    last = lens
    expect view.shows(outline_of(plot, depth else 0, sight), lens)
      and has_ring(tab, plot, view, lens)

    box = tab.bounding_box(css(".plant-card"))
    expect holds(view.canvas, box) and not tab.overflows_horizontally(css(".plant-card, .story"))
    for tool in ["Watch", "Sow shallow", "Sow deep", "Snip", "Inspect"] { tab.click(tool) }
    expect holds(box, tab.bounding_box("Stop inspecting"))
  }
}

test "in a low window, the fullest card can be read by scrolling" {
  set_time_limit(4m)
  tab = racing()
  wait(9s)
  tab.click("Pause")
  tab.resize(568, 320)
  inspect(tab, front_left)
  for key in ["4", "left", "u", "right", "u"] { tab.press(key) }
  expect card(tab).size == 9

  (story, lines) = (tab.bounding_box(css(".story")), tab.bounding_boxes(css(".story p")))
  expect holds(story, lines[0]) and not holds(story, lines[6])
  tab.scroll_by(css(".origin"), 0.0, 500.0)
  wait(1s)
  expect tab.bounding_boxes(css(".story p"))[1..]
    .all(line => line.y + line.height < story.y + story.height + 1.0)
}

test "no panel covers a plant as its card opens, whatever its plot, the window's size or the zoom" {
  set_time_limit(6m)
  tab = racing()
  tab.click("3×")
  wait(28s)
  for key in ["p", "5", "up", "u"] { tab.press(key) }
  tab.resize(1280, 800)
  expect [".plant-card", ".figures", ".glance", ".toast"].all(part => tab.is_visible(css(part)))

  var hidden = List<(Int, Int)>()
  sight = sight_of(7)
  for (width, height) in windows {
    tab.resize(width, height)
    view = with_four_notes(tab)
    is_always_seen = [1.0, 2.0, 10.0].all(scale => {
      var lens = view.lens()
      lens.nudge(scale: scale)
      List
        .filled_by(meadow.plot_count, plot => plot)
        .all(plot => view.shows(outline_of(plot, 15, sight), view.lens_on(plot, 15, from: lens)))
    })

    if not is_always_seen { hidden.push((width, height)) }
  }

  expect hidden == []
}

test "the view keeps the keyboard's ring in sight while a card is open, and can be dragged away" {
  set_time_limit(4m)
  tab = racing()
  tab.click("Pause")
  tab.resize(568, 320)
  inspect(tab, 0)
  wait(3s)
  press(tab, "right", back_right)
  let_pass(tab, 3)
  view = view_of(tab)
  var lens = view.lens_on(back_right, none, from: view.lens_on(0, twin_at(8).plants[0]?.depth))
  expect view.shows(ring_of(back_right), lens) and not view.shows(ring_of(0), lens)

  // The inspected plant's ring goes with the drag, and stays there.
  drag(tab, (400.0, 200.0), (450.0, 200.0))
  let_pass(tab, 3)
  lens.follow(Motion { x: 450.0, y: 200.0, dx: 50.0 })
  expect has_ring(tab, 0, view, lens)
}
