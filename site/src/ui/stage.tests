import shading { vec2 }
import test_tabs { css, open_tab }
import ../helpers { color_at, drag, greens_across, let_pass, look, open_meadow }

with test_tabs

test "the wheel zooms in on what's under the pointer, and a drag moves the view" {
  set_time_limit(4m)
  tab = open_meadow(1)
  for _ in 0..8 { tab.scroll_by(css("canvas"), 0.0, -200.0) }
  look(tab)
  expect greens_across(tab, 1) >= 5

  for _ in 0..4 { drag(tab, (400.0, 180.0), (400.0, 540.0)) }

  look(tab)
  expect color_at(tab, vec2(110, 1)).b > 200
}

test "a browser without WebGPU is told so" {
  expect open_tab("/").is_visible("This page needs WebGPU.")
}

test "the meadow carries on where it was when the GPU is lost and found" {
  set_time_limit(4m)
  tab = open_meadow(1)
  tab.click("10×")
  let_pass(tab, 9)
  tab.click("Pause")
  tab.lose_gpu(missing_for: 1s)
  let_pass(tab, 4)
  expect tab.texts(css(".date")) == ["Year 2, summer"]
  expect color_at(tab, vec2(110, 6)).b > 200
}
