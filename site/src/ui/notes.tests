import test_tabs { css, wait }
import ../helpers { find_sight, open_meadow }
import ../rules/bee { Bee }
import ../rules/flower { Flower }
import ../rules/habits { Times }

test "a note tells of the first hole, and leads to the bee who cut it" with test_tabs {
  set_time_limit(4m)
  sight = find_sight(found => found.twin.milestones.size == 1)
  first = sight.twin.milestones[0]
  name = words.name_of(first.who, 1)
  tab = open_meadow(sight.seed)
  tab.set_frame_rate(5)
  expect tab.count(css(".toast")) == 0
  wait(1s * sight.seconds())
  expect tab.has_text(
    css(".toast"),
    "{name} couldn't reach all the nectar, so she bit a hole on the {first.side.name}.",
  )
  tab.click("Watch her")
  expect tab.texts(css(".bee-card h2")) == [name]
}

test "a note sums up the summer when its seeds fly" with test_tabs {
  set_time_limit(4m)
  sight = find_sight(found => found.twin.history.last()?.hand() == :left, within: 72)
  tab = open_meadow(sight.seed)
  tab.set_frame_rate(5)
  tab.click("3×")
  wait(24s)
  summer = sight.twin.history[0]
  expect tab.count(css(".toast")) == 1
  expect tab.has_text(
    css(".toast"),
    "A left-handed summer. Robbers took {summer.percent_stolen()}% of the nectar, and the flowers set {summer.seeds} seeds.",
  )
}

test "the note's reason for a cut is true of any bee at any flower that she might cut" {
  (tongue, depth) = (each(4..=15), each(flower.min_depth..=flower.max_depth))
  var blossom = Flower(depth)
  for _ in 0..flower.capacity(depth) { _ = blossom.secrete() }
  keenest = Bee(tongue, Times { enter: 2000, search: 2000, cut: 1 })
  if keenest.plan(blossom, :left) != :cut(:left) { return }

  reached = blossom.enter(tongue, none)
  note = story(Milestone { kind: :first_hole, who: 0, side: :left }, 1)
  expect (note.contains("couldn't reach the nectar") and reached == 0)
    or (note.contains("couldn't reach all the nectar") and blossom.nectar > 0)
}

test story {
  Milestone { kind: :first_hole, who: 0, side: :left }, 1      => "Bramble couldn't reach all the nectar, so she bit a hole on the left."
  Milestone { kind: :first_follower, who: 5, side: :right }, 1 => "Poppy has never cut a hole, but has found one on the right."
  Milestone { kind: :first_turncoat, who: 14, side: :left }, 1 => "Even long-tongued Saffron has tried a side door."
}
