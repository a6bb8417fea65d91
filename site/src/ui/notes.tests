import test_tabs { css, wait }
import ../helpers { open_meadow, seed, twin_when }
import ../life/world { World }
import ../life/calendar

with test_tabs

test "a note tells of the first hole, and leads to the bee who cut it" {
  set_time_limit(4m)
  (_, seconds) = twin_when(world => not world.milestones.is_empty())
  tab = open_meadow()
  tab.set_frame_rate(5)
  expect tab.count(css(".toast")) == 0
  wait(1s * seconds)
  expect tab.has_text(
    css(".toast"),
    "Bramble couldn't reach the nectar, so she bit a hole on the left.",
  )
  tab.click("Watch her")
  expect tab.texts(css(".bee-card h2")) == ["Bramble"]
}

test "a note sums up the summer when its seeds fly" {
  set_time_limit(4m)
  (twin, _) = twin_when(world => not world.history.is_empty())
  tab = open_meadow()
  tab.set_frame_rate(5)
  tab.click("3×")
  wait(24s)
  summer = twin.history[0]
  expect tab.count(css(".toast")) == 1
  expect tab.has_text(
    css(".toast"),
    "A left-handed summer. Robbers took {summer.percent_stolen()}% of the nectar, and the flowers set {summer.seeds} seeds.",
  )
}

test "a summer's milestones are its first hole, and then its first follower and turncoat" {
  var world = World(seed)
  world.run(60 * calendar.second)
  expect world.milestones.map(milestone => story(milestone, 1)) == [
    "Bramble couldn't reach the nectar, so she bit a hole on the left.",
    "Poppy has never cut a hole, but has found one on the left.",
    "Even long-tongued Saffron has tried a side door.",
  ]
}
