import shading { Vec2, direction, vec2 }
import test_tabs { BrowserTab, css, wait }
import ../helpers {
  Sight, View, color_at, find_sight, greens_across, holds, let_pass, open_meadow, sight_of, tap,
  view_of, windows, with_four_notes,
}
import ../life/layout { millimeter }
import ../rules/meadow { plot_count }
import ./lens { Lens, focus_of }
import ./rings

with test_tabs

// The rows of the firstborn's card, as they should read.
fn memories(sight: Sight) -> List<Text> {
  bee = sight.twin.meadow.guests[0].bee
  seconds =
    Method.all.map(method => F64(calendar.seconds(bee.habit(method).remembered)).to_fixed(1))
  ["Going in {seconds[0]} s", "Searching {seconds[1]} s", "Cutting {seconds[2]} s"]
}

test "tapping a bee shows her mind and closes in on her, until she's let go" {
  set_time_limit(4m)

  // The firstborn is starting on her very first visit, well down the meadow.
  var sight = find_sight(
    found => found.twin.foragers[0].task is :working(job)
      and job.visit == :cut(:left)
      and 0.1 < job.progress() < 0.3
      and layout.spots[job.plot].row >= 2
      and Method.all.all(method => found.twin.meadow.guests[0].bee.habit(method).practice == 0),
    within: 4,
  )
  tab = sight.open()
  tap(tab, sight.twin.foragers[0].body.pose.at)

  before = memories(sight)
  expect tab.texts(css(".bee-card h2")) == ["Bramble"]
  expect tab.texts(css(".tongue")) == ["short tongue, {sight.twin.meadow.guests[0].bee.tongue} mm"]
  expect tab.texts(css(".doing")) == ["Cutting a hole on the left"]
  expect tab.texts(css(".choice")) == ["At a deep flower she'd choose cutting."]
  expect tab.texts(css(".memory")) == before
  expect tab.texts(css(".chosen")) == [before[2]]
  expect tab.texts(css(".leaning")) == ["No favorite side yet"]

  // By now she has finished, and has found that cutting doesn't take the time that she'd expected.
  let_pass(tab, 4)
  sight.run(4 * calendar.second)
  expect tab.texts(css(".memory")) == memories(sight) and memories(sight)[2] != before[2]
  expect tab.texts(css(".leaning")) == ["Favors the left"]
  expect tab.count(css(".memory .lit")) == 1

  // The view has closed in, so there's green where the blue mountains were.
  expect greens_across(tab, 20) >= 5

  tab.click("Stop watching")
  let_pass(tab, 3)
  expect tab.count(css(".bee-card")) == 0
  far = color_at(tab, vec2(88, 20))
  expect far.b > far.g + 15
}

// ## Keeping her in sight
// These run a twin of the page's lens to learn where she's drawn, and look there for her ring.

// A lens that has just been told to watch a bee.
fn chasing_lens(view: View) -> Lens {
  var lens = view.lens()
  lens.close_in()
  lens
}

fn chase(edit lens: Lens, view: View, sight: Sight, who: Size, seconds: F32, speed: Int = 1) {
  lens.glide(:bee(focus_of(sight.twin.foragers[who]), view.clearings), seconds, speed: F32(speed))
}

// Resizes the window, and waits for a frame. The page's frames fall on whole fifths of a second.
fn resize(tab: BrowserTab, edit sight: Sight, width: Int, height: Int, speed: Int) {
  tab.resize(width, height)
  tab.set_frame_rate(5)
  wait(150ms)
  sight.run(9 * speed)
}

// Lets four seconds pass on the page and for its twins, frame for frame, and draws the last.
fn catch_up(tab: BrowserTab, edit sight: Sight, who: Size, speed: Int, rate: Int = 5) -> Lens {
  view = view_of(tab)
  var lens = chasing_lens(view)
  for _ in 0..4 * rate {
    sight.run(speed * calendar.second / rate)
    chase(edit lens, view, sight, who, 1 / F32(rate), speed: speed)
  }

  tab.set_frame_rate(rate)
  wait(4s - 1s / rate)
  tab.set_gpu_drawing(true)
  wait(1s / rate)
  tab.set_gpu_drawing(false)
  lens
}

fn ring_of(sight: Sight, who: Size) -> List<Vec2> {
  ring = rings.of_aim(:watch(who), sight.twin, sight.light())
  List.filled_by(12, k => ring.at + direction(F32(k) * 0.5236) * ring.radius)
}

// Places all round her ring, and round the flower that she's working.
fn outline_of(sight: Sight, who: Size) -> List<Vec2> {
  :working(job) = sight.twin.foragers[who].task else return ring_of(sight, who)
  (spot, top) = (sight.spot(job.plot), F32(job.depth) * millimeter + 5)
  ring_of(sight, who)
    + [spot.point(-5, -1), spot.point(5, -1), spot.point(-5, top), spot.point(5, top)]
}

// The page has drawn her ring where this lens puts it, and nothing hides that or her flower.
fn expect_to_see(tab: BrowserTab, sight: Sight, who: Size, lens: Lens) {
  view = view_of(tab)
  expect view.shows(outline_of(sight, who), lens)
  for at in ring_of(sight, who) {
    (x, y) = view.pixel_of(at, lens)
    color = tab.color_at(css("canvas"), x, y)
    expect min(color.r, min(color.g, color.b)) > 120
  }
}

test "on a phone, a watched bee is in plain view, and her card can be read and closed" {
  set_time_limit(4m)
  (width, height) = each((667, 375), (568, 320), (844, 390), (360, 640))
  tab = open_meadow(7)
  var sight = sight_of(7)
  resize(tab, edit sight, width, height, 1)
  tab.press("b")
  lens = catch_up(tab, edit sight, 0, 1)
  expect_to_see(tab, sight, 0, lens)

  card = tab.bounding_box(css(".bee-card"))
  expect holds(tab.bounding_box(css("canvas")), card)
  expect holds(card, tab.bounding_box(css(".doing")))
  expect not tab.overflows_horizontally(css(".bee-card, .mind"))
  tab.scroll_by(css(".doing"), 0.0, 500.0)
  wait(1s)
  expect holds(card, tab.bounding_box(css(".drops")))
  expect holds(card, tab.bounding_box("Stop watching"))
  tab.click("Stop watching")
  expect tab.count(css(".bee-card")) == 0
}

test "the page keeps up with a bee at ten times the speed" {
  set_time_limit(4m)
  tab = open_meadow(7)
  var sight = sight_of(7)
  resize(tab, edit sight, 667, 375, 1)
  for key in ["f", "f", "b"] { tab.press(key) }
  lens = catch_up(tab, edit sight, 0, 10, rate: 20)
  expect_to_see(tab, sight, 0, lens)
}

fn worker_at(plot: Int, sight: Sight) -> Size? {
  sight.twin.foragers.first_where(
    forager => forager.task is :working(job) and job.plot == plot
  )?.who
}

test "no panel covers a bee or her flower in any corner of the meadow" {
  set_time_limit(10m)
  (width, height) = each((667, 375), (1280, 800))
  plot = each(0, layout.rows[0].plots - 1, plot_count - layout.rows[5].plots, plot_count - 1)
  var sight = find_sight(found => worker_at(plot, found) is not none, within: 4)
  who = worker_at(plot, sight) else panic("she's there")
  tab = sight.open()
  tab.press("p")
  resize(tab, edit sight, width, height, 0)
  for _ in 0..=who { tab.press("b") }
  lens = catch_up(tab, edit sight, who, 0)
  expect_to_see(tab, sight, who, lens)
}

// Moments from meadows of the tallest flowers, each with a bee to watch. They have her landing on
// every plot and at work there, by the front and by each side.
fn visits() -> List<(Sight, Size)> {
  var found = Map<(Int, Int, Text), (Sight, Size)>()
  for seed in 1..=60 {
    var sight = sight_of(seed)
    for plot in 0..plot_count { sight.twin.sow(plot, 15) }
    while sight.twin.tick < calendar.autumn_begins {
      sight.run(1)
      for forager in sight.twin.foragers {
        :working(job) = forager.task else continue
        if job.elapsed is not 0 | 40 { continue }
        key = (job.plot, Int(job.elapsed), job.visit.first_side()?.name else "front")
        if not found.has(key) { found[key] = (sight, forager.who) }
      }
    }

    if found.size == 6 * plot_count { return found.values() }
  }

  panic("some kind of visit never happened")
}

// The page with every panel showing: a card, the figures, the chart and a note.
fn busiest_page() -> BrowserTab {
  tab = open_meadow(1)
  tab.set_frame_rate(5)
  tab.click("3×")
  wait(28s)
  for key in ["p", "b"] { tab.press(key) }
  tab.resize(1280, 800)
  expect [".bee-card", ".figures", ".glance", ".toast"].all(part => tab.is_visible(css(part)))
  tab
}

test "no panel covers a bee at any flower, whatever the window's size or the zoom" {
  set_time_limit(6m)
  (tab, moments) = (busiest_page(), visits())
  var hidden = List<(Int, Int)>()
  for (width, height) in windows {
    tab.resize(width, height)
    view = with_four_notes(tab)
    is_always_seen = [none, some(0.1), some(10.0)].all(zoom => {
      var lens = chasing_lens(view)
      if zoom is some(scale) { lens.nudge(scale: scale) }
      moments.all(((sight, who)) => {
        for _ in 0..15 { chase(edit lens, view, sight, who, 0.2) }
        view.shows(outline_of(sight, who), lens)
      })
    })

    if not is_always_seen { hidden.push((width, height)) }
  }

  expect hidden == []
}

test "once the view has caught a bee, her ring stays in sight all summer, at any speed" {
  set_time_limit(6m)
  tab = busiest_page()
  var hidden = List<(Int, Int)>()
  for (width, height) in windows {
    tab.resize(width, height)
    view = with_four_notes(tab)
    if [1, 3, 10].any(speed => loses_her(view, speed)) { hidden.push((width, height)) }
  }

  expect hidden == []
}

fn loses_her(view: View, speed: Int) -> Bool {
  var sight = sight_of(7), lens = chasing_lens(view)
  for _ in 0..15 { chase(edit lens, view, sight, 0, 0.2) }
  while sight.twin.tick < calendar.seeds_fly {
    sight.run(speed)
    chase(edit lens, view, sight, 0, 1.0 / 60.0, speed: speed)
    if not view.shows(ring_of(sight, 0), lens) { return true }
  }

  false
}
