import test_tabs { css, wait }
import ../helpers { find_sight, open_meadow }
import ../life/account { Crop }
import ../life/calendar
import ../life/world { World }
import ../rules/bee { Bee }
import ../rules/flower { Flower }
import ../rules/habits { Times }

test "a note tells of the first hole, and leads to the bee who cut it" with test_tabs {
  set_time_limit(4m)
  sight = find_sight(found => found.twin.milestones.size == 1)
  first = sight.twin.milestones[0]
  name = words.name_of(first.who, 1)
  tab = open_meadow(sight.seed)
  tab.set_frame_rate(5)
  expect tab.count(css(".toast")) == 0
  wait(1s * sight.seconds())
  expect tab.has_text(
    css(".toast"),
    "{name} couldn't reach all the nectar, so she bit a hole on the {first.side.name}.",
  )
  tab.click("Watch her")
  expect tab.texts(css(".bee-card h2")) == [name]
}

test "a note sums up the summer when its seeds fly" with test_tabs {
  set_time_limit(4m)
  sight = find_sight(found => found.twin.history.last()?.hand() == :left, within: 72)
  tab = open_meadow(sight.seed)
  tab.set_frame_rate(5)
  tab.click("3×")
  wait(24s)
  summer = sight.twin.history[0]
  expect tab.count(css(".toast")) == 1
  expect tab.has_text(
    css(".toast"),
    "A left-handed summer. Robbers took {summer.percent_stolen()}% of the nectar, and the flowers set {summer.seeds} seeds.",
  )
}

test "the note compares whole and holed deep blossoms" with test_tabs {
  set_time_limit(4m)
  tab = open_meadow(7)
  tab.set_frame_rate(5)
  tab.click("3×")
  wait(24s)
  expect tab.texts(css(".toast"))[0].ends_with(
    "and the flowers set 395 seeds. Whole deep blossoms set 4.3 seeds each, and holed ones 1.4. ×"
  )
}

// What the note adds after its count of seeds, if these were the deep blossoms.
fn ending(whole: Size, whole_seeds: Int, holed: Size, holed_seeds: Int) -> Text? {
  var world = World(7)
  world.run(calendar.year)
  var summer = copy world.history[0]
  summer.accounts[2].whole = Crop { blossoms: whole, seeds: whole_seeds }
  summer.accounts[2].holed = Crop { blossoms: holed, seeds: holed_seeds }
  note = summary(summer)
  try note.cut_text("395 seeds.").1
}

test ending {
  4, 9, 20, 7 => ""
  5, 9, 20, 7 => " Whole deep blossoms set 1.8 seeds each, and holed ones 0.4."
  20, 7, 4, 9 => ""
  5, 30, 5, 0 => " Whole deep blossoms set 6.0 seeds each, and holed ones 0.0."
}

test "the note's reason for a cut is true of any bee at any flower that she might cut" {
  (tongue, depth) = (each(4..=15), each(flower.min_depth..=flower.max_depth))
  var blossom = Flower(depth)
  for _ in 0..flower.capacity(depth) { _ = blossom.secrete() }
  keenest = Bee(tongue, Times { enter: 2000, search: 2000, cut: 1 })
  if keenest.plan(blossom, :left) != :cut(:left) { return }

  reached = blossom.enter(tongue, none)
  note = story(Milestone { kind: :first_hole, who: 0, side: :left }, 1)
  expect (note.contains("couldn't reach the nectar") and reached == 0)
    or (note.contains("couldn't reach all the nectar") and blossom.nectar > 0)
}

test story {
  Milestone { kind: :first_hole, who: 0, side: :left }, 1      => "Bramble couldn't reach all the nectar, so she bit a hole on the left."
  Milestone { kind: :first_follower, who: 5, side: :right }, 1 => "Poppy has never cut a hole, but has found one on the right."
  Milestone { kind: :first_turncoat, who: 14, side: :left }, 1 => "Even long-tongued Saffron has tried a side door."
}
