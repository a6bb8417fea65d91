import test_tabs { BrowserTab, TestColor, css, open_blank_tab, open_tab, wait }

with test_tabs

// A window that shows just the whole meadow, at five pixels to each of its units.
fn open_meadow() -> BrowserTab {
  tab = open_blank_tab()
  tab.add_gpu()
  tab.resize(880, 550)
  tab.visit("/")
  wait(50ms)
  tab
}

fn color_at(tab: BrowserTab, x: F64, y: F64) -> TestColor {
  tab.color_at(css("canvas"), x * 5.0, y * 5.0)
}

test "the meadow is green, under a blue sky" {
  set_time_limit(120s)
  tab = open_meadow()
  (sky, grass) = (color_at(tab, 110.0, 8.0), color_at(tab, 2.0, 70.0))
  expect sky.b > 200 and sky.b > sky.r + 40
  expect grass.g > grass.r + 15 and grass.g > grass.b + 15
}

test "a browser without WebGPU is told so" {
  expect open_tab("/").is_visible("This page needs WebGPU.")
}
