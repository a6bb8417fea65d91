import ../rules/flower { Flower }

test "the firstborn cuts at once, and her sisters search first" {
  var rng = random.new(each(1..=20))
  plans = hatch(13, edit rng)[..13].map(bee => bee.plan(Flower(13), :left))
  expect plans[0] == :cut(:left)
  expect plans[1..].all(plan => plan == :miss(:left))
}

test "a brood is reared on nectar from both routes, and long tongues cost more" {
  var rng = random.new(1)
  var meadow = Meadow(hatch(13, edit rng))
  meadow.bloom(0, 4)
  meadow.snip(0, :left)

  // The first bee is short-tongued and the last is long. Each gets 70 drops by each route.
  for _ in 0..70 {
    for who in [0, bee_count - 1] {
      for visit in [bee.Visit.enter, :find(:left, false)] {
        meadow.secrete(0)
        expect meadow.visit(who, 0, visit) == 1
      }
    }
  }

  // In nests of 13, a young bee costs 23 drops or 39.1.
  expect (brood(meadow, :short), brood(meadow, :long)) == (6, 3)
}

test "each bee in a nest adds a tenth to the cost of its young" {
  expect [6, 10, 20].map(bees => Colony.short.young_from(600, bees)) == [37, 30, 20]
  expect [6, 10, 20].map(bees => Colony.long.young_from(600, bees)) == [22, 17, 11]
}

test "a colony is crowded by its own bees, and fed by every drop that they drink" {
  var rng = random.new(1)
  (short_bees, colony) = (each(6, 13, 20), each(Colony.short, Colony.long))
  (who, bees) = if colony == :short {
    (0, short_bees)
  } else {
    (bee_count - 1, bee_count - short_bees)
  }

  var meadow = Meadow(hatch(short_bees, edit rng))
  meadow.bloom(0, 4)
  for drops in 1..=1000 {
    meadow.secrete(0)
    expect meadow.visit(who, 0, :enter) == 1
    expect brood(meadow, colony) == colony.young_from(drops, bees)
  }
}
