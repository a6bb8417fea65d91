import test_tabs { css, open_tab, wait }
import ../helpers { find_sight, open_meadow, racing }
import ../life/calendar
import ../life/world { World }

with test_tabs

test "the almanac is empty until a summer is over" {
  tab = open_tab("/")
  tab.click("Almanac")
  expect tab.has_text(css("dialog"), "Each summer is written here when its seeds fly.")
  tab.click("Close")
  expect tab.count(css("dialog")) == 0
}

test "the almanac has a row and a column for each summer, with the latest row first" {
  set_time_limit(4m)
  seed = find_sight(found => found.twin.history.last()?.hand() == :left, within: 72).seed
  tab = open_meadow(seed)
  tab.resize(1280, 800)
  tab.set_frame_rate(5)
  tab.click("10×")
  wait(18s)
  tab.click("Open the chart")

  var twin = World(seed)
  twin.run(2 * calendar.year)
  expect tab.texts(css(".summers tbody tr")) == twin.history.reversed().map(
    s => "{s.year} {s.shallow} {s.middling} {s.deep} {s.short_bees} {s.percent_stolen()} {s.left_holes} {s.right_holes} {s.seeds}"
  )

  first = twin.history[0]
  expect tab.count(css("dialog circle")) == 2
  expect tab.attribute(css("dialog rect:nth-of-type(1)"), "height") == "{first.deep}"
  expect tab.attribute(css("dialog rect:nth-of-type(3)"), "y")
    == "{90 - first.deep - first.shallow}"
  line = tab.attribute(css("dialog polyline.stolen"), "points") else ""
  expect line == "{theft_points(first, 0, 30.0)} {theft_points(twin.history[1], 1, 30.0)}"
  expect tab.count(css("dialog circle.left:nth-of-type(1)")) == 1
}

test "the line is as high as the share of nectar that was stolen" {
  summer = Summer { ..World(1).this_summer(), sipped: 200, stolen: 100 }
  expect theft_points(summer, 0, 30.0) == "7.5,60.3 22.5,60.3"
  expect theft_points(summer, 1, 30.0) == "37.5,60.3 52.5,60.3"
}

test "the almanac's chart has a scale on each side, and its years are under their columns" {
  set_time_limit(24m)
  tab = racing(seed: 1, year: 4)
  tab.click("Almanac")
  expect tab.texts(css("g.plants text")) == ["Plants", "0", "30", "60", "90"]
  expect tab.attribute(css("g.plants line:nth-of-type(2)"), "y1") == "60"
  expect tab.texts(css("g.stolen text")) == ["Stolen", "0%", "50%", "100%"]
  expect tab.attribute(css("g.stolen text", text: "100%"), "y") == "3"
  expect tab.texts(css("g.years text")) == ["1", "2", "3", "Year"]
  expect tab.attribute(css("g.years text", text: "3"), "x")
    == tab.attribute(css("dialog circle:nth-of-type(3)"), "cx")

  // The chart now starts at year 3, but the account of year 1 can still be chosen.
  wait(29 * 9s)
  expect tab.texts(css("g.years text")) == ["5", "10", "15", "20", "25", "30", "Year"]
  expect tab.attribute(css("g.years text", text: "5"), "x")
    == tab.attribute(css("dialog circle:nth-of-type(3)"), "cx")
  expect tab.count(css(".account option")) == 32
}

test "a summer's dot has the color of the side with two holes in three, or else is gray" {
  set_time_limit(6m)
  tab = racing(year: 14)
  tab.click("Almanac")
  expect tab.count(css("dialog circle")) == 13
  for year in 1..=13 {
    color = match year {
      2..=4 => "right"
      1 | 5..=11 => "left"
      else => "muted"
    }

    expect tab.count(css("dialog circle.{color}:nth-of-type({year})")) == 1
  }

  // The table has the latest summer first, and these columns are its left and right holes.
  holes = tab.texts(css(".summers tbody td:is(:nth-child(7), :nth-child(8))"))
  expect holes[..4] == ["23", "30", "20", "38"]
}
