import test_tabs { css, wait }
import ../helpers { open_meadow, seed }
import ../life/world { World }

with test_tabs

test "the figures are those of the summer's plants, bees, nectar and holes" {
  set_time_limit(4m)
  tab = open_meadow()
  tab.set_frame_rate(5)
  tab.click("10×")
  wait(7200ms)

  // Nothing is counted after the seeds fly, so the twin needn't be at the very same tick.
  var twin = World(seed)
  twin.run(72 * calendar.second)
  depths = twin.plants.filter_map(place => place?.depth)
  (guests, summer) = (twin.meadow.guests, twin.history[0])
  expect tab.texts(css(".amounts")) == [
    "{depths.count(depth => depth < 7)} shallow 0 middling {depths.count(depth => depth > 9)} deep",
    "13 short-tongued 13 long",
    "{guests.sum(guest => guest.sipped)} by the front {guests.sum(guest => guest.stolen)} by the side",
    "{summer.left_holes} on the left {summer.right_holes} on the right",
  ]
  expect summer.left_holes > summer.right_holes
}

test "the speed buttons pause the year and hurry it" {
  set_time_limit(4m)
  tab = open_meadow()
  tab.set_frame_rate(5)
  tab.click("Pause")
  wait(70s)
  expect tab.texts(css(".date")) == ["Year 1, summer"]
  tab.click("3×")
  wait(23s)
  expect tab.texts(css(".date")) == ["Year 1, autumn"]
  tab.click("10×")
  wait(1s)
  expect tab.texts(css(".date")) == ["Year 1, winter"]
  tab.click("1×")
  wait(5s)
  expect tab.texts(css(".date")) == ["Year 2, spring"]
  expect tab.texts(css(".amounts"))[1] == "14 short-tongued 12 long"
}
