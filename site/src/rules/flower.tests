fn full(depth: Depth) -> Flower {
  var flower = Flower(depth)
  for _ in 0..20 { _ = flower.secrete() }
  flower
}

test "a tongue gets the drops that it can reach, and leaves the rest" {
  var flower = full(12)
  expect flower.nectar == 6
  expect flower.enter(6, none) == 0
  expect flower.enter(8, none) == 2
  expect flower.enter(12, none) == 4
}

test "a robber and an honest bee drink from the same supply" {
  var flower = full(12)
  flower.pierce(:left, :viewer)
  expect flower.enter(8, none) == 2
  expect flower.rob(:right) == 0
  expect flower.rob(:left) == 4
  expect flower.enter(15, none) == 0
}

test "pollen takes only on a flower of about the same depth" {
  var flower = full(12)
  _ = flower.enter(15, 8)
  expect flower.fathers.is_empty()
  _ = flower.enter(15, 9)
  expect flower.fathers == [9, 9]
}

test "a snug fit sets two seeds, until the ovules run out" {
  var flower = full(10)
  _ = flower.enter(14, 9)
  for father in 10..=13 { _ = flower.enter(13, father) }
  expect flower.fathers == [9, 10, 10, 11, 11, 12]
}

expect [3, 6, 7, 9, 10, 15].map(depth => shape_of(depth).name)
  == ["shallow", "shallow", "middling", "middling", "deep", "deep"]
