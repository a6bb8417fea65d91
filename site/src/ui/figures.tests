import test_tabs { css, wait }
import ../helpers { Sight, find_sight, open_meadow }

with test_tabs

test "the figures are those of the summer's plants, bees, nectar and holes" {
  set_time_limit(4m)

  // Each pair of figures differs, so that swapping them would show.
  sight = find_sight(
    found => found.twin.history.last() is some(summer)
      and summer.left_holes != summer.right_holes
      and summer.shallow != summer.deep
      and summer.sipped != summer.stolen,
    within: 72,
  )
  tab = open_meadow(sight.seed)
  tab.set_frame_rate(5)
  tab.click("10×")
  wait(7200ms)

  // Nothing is counted after the seeds fly, so the twin needn't be at the very same tick.
  twin = sight.twin
  depths = twin.plants.filter_map(place => place?.depth)
  (guests, summer) = (twin.meadow.guests, twin.history[0])
  expect tab.texts(css(".amounts")) == [
    "{depths.count(depth => depth < 7)} shallow 0 middling {depths.count(depth => depth > 9)} deep",
    "13 short-tongued 13 long",
    "{guests.sum(guest => guest.sipped)} by the front {guests.sum(guest => guest.stolen)} by the side",
    "{summer.left_holes} on the left {summer.right_holes} on the right",
  ]
}

fn short_tongues(sight: Sight) -> Int {
  sight.twin.meadow.guests.count(guest => guest.bee.tongue < 9)
}

test "the speed buttons pause the year and hurry it" {
  set_time_limit(4m)
  sight = find_sight(found => found.twin.year == 2 and short_tongues(found) != 13, within: 83)
  tab = open_meadow(sight.seed)
  tab.set_frame_rate(5)
  tab.click("Pause")
  wait(70s)
  expect tab.texts(css(".date")) == ["Year 1, summer"]
  tab.click("3×")
  wait(23s)
  expect tab.texts(css(".date")) == ["Year 1, autumn"]
  tab.click("10×")
  wait(1s)
  expect tab.texts(css(".date")) == ["Year 1, winter"]
  tab.click("1×")
  wait(5s)
  expect tab.texts(css(".date")) == ["Year 2, spring"]
  short = short_tongues(sight)
  expect tab.texts(css(".amounts"))[1] == "{short} short-tongued {26 - short} long"
}
