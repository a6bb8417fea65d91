const naive = Times { enter: 100, search: 160, cut: 350 }

test "the same memories send a long tongue in by the front, and a short one round the side" {
  expect choose(12, naive, 12) == :enter
  expect choose(6, naive, 12) == :search
  expect choose(6, naive, 4) == :enter
}

test "a bee cuts once searching has cost her more than cutting would" {
  expect choose(6, Times { ..naive, search: 350 }, 12) == :search
  expect choose(6, Times { ..naive, search: 351 }, 12) == :cut
}

test "a long tongue takes to holes that have proved quicker, but never cuts one" {
  expect choose(13, Times { enter: 150, search: 150, cut: 1 }, 12) == :enter
  expect choose(13, Times { enter: 150, search: 149, cut: 1 }, 12) == :search
}

test "cutting takes a master about half as long as a novice" {
  expect handling_ticks(:cut, 0, 6, 12) == 256
  expect handling_ticks(:cut, mastery, 6, 12) == 128
}

test "a bad memory fades, and a good one stays" {
  var bad = Habit(100), good = Habit(100)
  bad.record(400)
  good.record(40)
  expect (bad.remembered, good.remembered) == (200, 80)
  bad.fade()
  good.fade()
  expect (bad.remembered, good.remembered) == (190, 80)
}
