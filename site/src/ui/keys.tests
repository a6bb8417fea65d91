import test_tabs { css, open_tab }

with test_tabs

test "the keyboard can snip a hole" {
  tab = open_tab("/?seed=1")
  for key in ["4", "up", "u", "right", "u"] { tab.press(key) }
  expect tab.texts(css(".amounts"))[3] == "1 on the left 1 on the right"
}
