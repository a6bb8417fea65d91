import test_tabs { css, open_tab, wait }
import ../helpers { find_sight, racing }

with test_tabs

test "the figures are those of the summer's plants, bees, nectar and holes" {
  set_time_limit(4m)

  // Each pair of figures differs, so that swapping them would show.
  sight = find_sight(
    found => found.twin.history.last() is some(summer)
      and summer.left_holes != summer.right_holes
      and summer.shallow != summer.deep
      and summer.sipped != summer.stolen,
    within: 72,
  )
  tab = racing(seed: sight.seed)
  wait(7200ms)

  // Nothing is counted after the seeds fly, so the twin needn't be at the very same tick.
  twin = sight.twin
  depths = twin.plants.filter_map(place => place?.depth)
  (guests, summer) = (twin.meadow.guests, twin.history[0])
  expect tab.texts(css(".amounts")) == [
    "{depths.count(depth => depth < 7)} shallow 0 middling {depths.count(depth => depth > 9)} deep",
    "13 short-tongued 13 long",
    "{guests.sum(guest => guest.sipped)} by the front {guests.sum(guest => guest.stolen)} by the side",
    "{summer.left_holes} on the left {summer.right_holes} on the right",
  ]
}

test "the figures begin with no hole that nobody made" {
  expect open_tab("/?seed=123456").texts(css(".amounts"))[3] == "0 on the left 0 on the right"
}
