import test_tabs { css, open_tab, wait }
import ../helpers { open_meadow, seed }
import ../life/calendar
import ../life/world { World }

with test_tabs

test "the almanac is empty until a summer is over" {
  tab = open_tab("/")
  tab.click("Almanac")
  expect tab.has_text(css("dialog"), "Each summer is written here when its seeds fly.")
  tab.click("Close")
  expect tab.count(css("dialog")) == 0
}

test "the almanac has a row and a column for each summer, with the latest row first" {
  set_time_limit(4m)
  tab = open_meadow()
  tab.resize(1280, 800)
  tab.set_frame_rate(5)
  tab.click("10×")
  wait(18s)
  tab.click("Open the chart")

  var twin = World(seed)
  twin.run(2 * calendar.year)
  expect tab.texts(css("tbody tr")) == twin.history.reversed().map(
    s => "{s.year} {s.shallow} {s.middling} {s.deep} {s.short_bees} {s.percent_stolen()} {s.left_holes} {s.right_holes} {s.seeds}"
  )

  first = twin.history[0]
  expect tab.count(css("dialog circle")) == 2
  expect tab.attribute(css("dialog rect:nth-of-type(1)"), "height") == "{first.deep}"
  expect tab.attribute(css("dialog rect:nth-of-type(3)"), "y")
    == "{90 - first.deep - first.shallow}"
  line = tab.attribute(css("dialog polyline.stolen"), "points") else ""
  expect first.percent_stolen() == 33 and line.starts_with("7.5,60.3 22.5,60.3 ")
  expect tab.count(css("dialog circle.left:nth-of-type(1)")) == 1
}
