import test_tabs { css, open_tab }

with test_tabs

test "the field guide opens and closes" {
  tab = open_tab("/")
  tab.click("Guide")
  expect tab.has_text(css("dialog"), "Red tails have short tongues")
  expect tab.has_text(css("dialog"), "mites thrive in a crowded nest")
  expect tab.has_text(css("dialog"), "A plant that you sow over still leaves the seed")
  expect tab.has_text(css("dialog"), "green rings mark its own seedlings")
  expect tab.has_text(css("dialog"), "A blossom is counted when it dies")
  expect tab.has_text(css("dialog"), "A collared plant can't be cut, snipped or robbed")
  expect tab.has_text(css("dialog"), "you can only collar a seed that you've sown")
  tab.click("Keys")
  expect tab.has_text(css("dialog details"), "Put a collar on the card's plant, or take it off")
  tab.press("escape")
  expect tab.count(css("dialog")) == 0
}
