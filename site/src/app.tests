import test_tabs { open_tab }

with test_tabs

test "clicking and typing at random breaks nothing" {
  set_time_limit(4m)
  open_tab("/").run_random_steps(60)
}
