import ./habits { Times }

const robber = 0
const honest = 1

// Two bees, and a full, deep flower at each of the first three plots.
fn three_flowers() -> Meadow {
  hunches = Times { enter: 100, search: 160, cut: 300 }
  var meadow = Meadow([Bee(6, hunches), Bee(14, hunches)])
  for plot in 0..3 {
    meadow.bloom(plot, 10 + plot)
    for _ in 0..9 { meadow.secrete(plot) }
  }

  meadow
}

test "pollen goes from one flower to the next by the front, and the seed is left when it dies" {
  var meadow = three_flowers()
  expect meadow.visit(honest, 0, :enter) == 5
  expect meadow.visit(honest, 2, :enter) == 6
  for plot in 0..3 { meadow.wither(plot) }
  expect meadow.seeds == List.filled(2, Seed { plot: 2, dead_index: 2, mother: 12, father: 10 })
  expect (meadow.made, meadow.dried, meadow.guests[honest].sipped) == (17, 6, 11)
}

test "a bee covered in pollen leaves none by a side door" {
  var meadow = three_flowers()
  _ = meadow.visit(honest, 0, :enter)
  expect meadow.visit(robber, 1, :cut(:left)) == 6
  meadow.secrete(1)
  expect meadow.visit(honest, 1, :find(:left, false)) == 1
  meadow.wither(1)
  expect meadow.seeds.is_empty()
  expect meadow.guests.map(guest => guest.stolen) == [6, 1]
}

test "a flower that gives her no nectar still gives her its pollen" {
  var meadow = three_flowers()
  _ = meadow.visit(robber, 1, :cut(:left))
  expect meadow.visit(honest, 0, :enter) == 5
  expect meadow.visit(honest, 1, :enter) == 0
  expect meadow.visit(honest, 2, :enter) == 6
  expect meadow.flowers[1]?.fathers == [10, 10] and meadow.flowers[2]?.fathers == [11, 11]
}

test "a plant can't pollinate itself" {
  var meadow = three_flowers()
  for _ in 0..2 { _ = meadow.visit(honest, 0, :enter) }
  meadow.wither(0)
  expect meadow.seeds.is_empty()
}

test "only a cut or a snip makes a hole, and only on its own flower and side" {
  var meadow = three_flowers()
  meadow.bloom(3, 15)
  for plot in 0..4 {
    for visit in [Visit.enter, :miss(:left), :find(:right, true)] {
      _ = meadow.visit(robber, plot, visit)
    }
  }

  _ = meadow.visit(robber, 0, :cut(:left))
  meadow.snip(2, :right)
  holes =
    meadow.flowers.filter_map(place => place).map(b => (b.has_hole(:left), b.has_hole(:right)))
  expect holes == [(true, false), (false, false), (false, true), (false, false)]
}

test "a hole goes with its flower, and the next flower is whole" {
  var meadow = three_flowers()
  meadow.snip(0, :right)
  meadow.wither(0)
  expect meadow.visit(robber, 0, :find(:right, false)) == 0
  meadow.bloom(0, 12)
  meadow.secrete(0)
  expect meadow.visit(robber, 0, :find(:right, false)) == 0
}

test "two bees who set out for the same nectar don't both get it" {
  var meadow = three_flowers()
  meadow.snip(0, :left)
  blossom = meadow.flowers[0] else panic("it's in bloom")
  plans = meadow.guests.map(guest => guest.bee.plan(blossom, :left))
  expect plans == [:find(:left, false), :enter]
  expect meadow.visit(robber, 0, plans[robber]) == 5
  expect meadow.visit(honest, 0, plans[honest]) == 0
}

// This meadow, as if its flowers had left just these seeds.
pub fn with_seeds(meadow: Meadow, seeds: [Seed]) -> Meadow { Meadow { ..meadow, seeds } }

test "a flower counts each visit and its drops by route, even a dry one, but not a vain search" {
  var meadow = three_flowers()
  visits: List<Visit> = [:miss(:left), :find(:left, false), :enter, :cut(:left), :enter]
  for visit in visits { _ = meadow.visit(robber, 0, visit) }
  expect meadow.visit(honest, 0, :find(:left, true)) == 0
  expect meadow.flowers[0]?.by_front == Traffic { visits: 2, drops: 1 }
  expect meadow.flowers[0]?.by_side == Traffic { visits: 2, drops: 4 }
}

test "a hole is its first maker's" {
  var meadow = three_flowers()
  _ = meadow.visit(honest, 0, :cut(:left))
  for side in Side.all { meadow.snip(0, side) }
  _ = meadow.visit(robber, 0, :cut(:right))
  expect meadow.flowers[0]
    is some(Flower { left_hole: some(:bee(1)), right_hole: some(:viewer), .. })
}
