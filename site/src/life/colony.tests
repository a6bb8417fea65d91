import ../rules/flower { Flower }

test "the firstborn cuts at once, and her sisters search first" {
  var rng = random.new(each(1..=20))
  plans = hatch(13, edit rng)[..13].map(bee => bee.plan(Flower(13), :left))
  expect plans[0] == :cut(:left)
  expect plans[1..].all(plan => plan == :miss(:left))
}

test "a brood is reared on nectar from both routes, and long tongues cost more" {
  var rng = random.new(1)
  var meadow = Meadow(hatch(13, edit rng))
  meadow.bloom(0, 4)
  meadow.snip(0, :left)

  // The first bee is short-tongued and the last is long. Each gets 70 drops by each route.
  for _ in 0..70 {
    for who in [0, bee_count - 1] {
      for visit in [bee.Visit.enter, :find(:left, false)] {
        meadow.secrete(0)
        expect meadow.visit(who, 0, visit) == 1
      }
    }
  }

  for colony in Colony.all { expect brood(meadow, colony) == 140 / colony.cost }
  expect brood(meadow, :long) < brood(meadow, :short)
}
