import test_tabs { BrowserTab, css, wait }
import ../helpers { holds, racing }

with test_tabs

fn lines(tab: BrowserTab) -> List<Text> { tab.texts(css(".account tbody tr")) }

const first_account: List<Text> = [
  "Whole blossoms 82 0 45",
  "Seeds they set 151 0 192",
  "Seeds per blossom 1.8 – 4.3",
  "Holed blossoms 0 0 38",
  "Seeds they set 0 0 52",
  "Seeds per blossom – – 1.4",
  "Drops by the front 205 0 674",
  "Drops by the side 0 0 425",
  "Seeds the weevil ate 19 0 48",
  "Seeds crowded out 95 0 148",
  "Seedlings 37 0 48",
]

test "the almanac opens on the latest summer's account, and shows another once it's chosen" {
  set_time_limit(4m)
  tab = racing(year: 3)
  tab.click("Almanac")
  expect tab.value("Account of") == "2"
  expect tab.texts(css(".account thead tr")) == ["Shape Shallow Middling Deep"]
  expect tab.texts(css(".account td:last-child"))[..6] == ["36", "142", "3.9", "65", "90", "1.4"]
  tab.type("Account of", "Year 1")
  expect lines(tab) == first_account

  // A new summer doesn't turn the page on its reader.
  wait(9s)
  expect tab.count(css(".account option")) == 3 and lines(tab) == first_account
  tab.click("Close")
  tab.click("Almanac")
  expect tab.value("Account of") == "3"
  for key in ["tab", "down", "down"] { tab.press(key) }
  expect lines(tab) == first_account
}

test "an almanac that was opened empty shows the first account when it comes" {
  set_time_limit(4m)
  tab = racing()
  tab.click("Almanac")
  wait(8s)
  expect lines(tab) == first_account
}

test "with eight summers, all of an account can be read, and Close is always in view" {
  set_time_limit(6m)
  tab = racing(year: 9)
  tab.click("Pause")
  for (width, height) in [(568, 320), (360, 640), (760, 481), (1280, 760)] {
    tab.resize(width, height)
    tab.click("Almanac")
    expect tab.count(css(".account option")) == 8
    (book, pages) = (tab.bounding_box(css("dialog")), tab.bounding_box(css(".pages")))
    expect holds(tab.bounding_box(css("body")), book) and holds(book, tab.bounding_box("Close"))
    expect not tab.overflows_horizontally(css("dialog, .pages, .account div"))

    var read = Set<Int>()
    for _ in 0..20 {
      for k, row in tab.bounding_boxes(css(".account tr")) {
        if holds(pages, row) { read.add(k) }
      }

      tab.press_in(css(".pages"), "down")
      wait(200ms)
    }

    expect read.size == 1 + first_account.size and holds(book, tab.bounding_box("Close"))
    tab.click("Close")
  }
}
