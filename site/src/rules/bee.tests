fn short_tongued(cut_hunch: Ticks) -> Bee {
  Bee(6, Times { enter: 100, search: 160, cut: cut_hunch })
}

fn holed(side: Side) -> Flower {
  var blossom = Flower(12)
  blossom.pierce(side, :viewer)
  blossom
}

// Has her make one visit, with a whim that is always for the right.
fn call_at(edit bee: Bee, blossom: Flower) -> Visit {
  visit = bee.plan(blossom, :right)
  bee.learn(visit, blossom.depth)
  visit
}

test "a bold bee who finds no holes starts to cut them, and gets quicker" {
  var bee = short_tongued(300)
  expect call_at(edit bee, Flower(12)) == :miss(:right)
  expect call_at(edit bee, Flower(12)) == :miss(:right)
  expect bee.ticks_for(:cut(:right), 12) == 256
  expect call_at(edit bee, Flower(12)) == :cut(:right)
  expect bee.ticks_for(:cut(:right), 12) == 240
  expect bee.favorite_side() == :right
}

test "a timid bee never cuts, but uses the holes that others leave" {
  var bee = short_tongued(600)
  for _ in 0..30 { expect call_at(edit bee, Flower(12)) == :miss(:right) }
  expect call_at(edit bee, holed(:right)) == :find(:right, false)
}

test "a side passes from a hole to the bee who finds it, and on to the holes that she cuts" {
  var bee = short_tongued(280)
  expect call_at(edit bee, holed(:left)) == :find(:left, true)
  expect call_at(edit bee, holed(:left)) == :find(:left, false)
  for _ in 0..2 { expect call_at(edit bee, Flower(12)) == :miss(:left) }
  expect call_at(edit bee, Flower(12)) == :cut(:left)
}

test "enough holes on the other side change her mind" {
  var bee = short_tongued(600)
  for _ in 0..10 { _ = call_at(edit bee, holed(:left)) }
  for _ in 0..3 { _ = call_at(edit bee, holed(:right)) }
  expect bee.favorite_side() is none
  _ = call_at(edit bee, holed(:right))
  expect bee.favorite_side() == :right
}

test "she remembers the time that a visit took, and a vain search as longer than it was" {
  var bee = short_tongued(300)
  bee.learn(:enter, 9)
  expect bee.times() == Times { enter: 116, search: 160, cut: 300 }  // It took 148 ticks.
  bee.learn(:miss(:left), 12)

  // It took 156, and felt like 468.
  expect bee.times() == Times { enter: 115, search: 262, cut: 300 }
  bee.learn(:cut(:left), 12)
  expect bee.times() == Times { enter: 114, search: 252, cut: 286 }  // It took 256.
}

test "going round a flower costs time" {
  bee = short_tongued(600)
  expect bee.ticks_for(:find(:left, false), 12) == 116
  expect bee.ticks_for(:find(:left, true), 12) == 156
}

test "a bee who comes to cut uses a hole that's there, even on her wrong side" {
  bee = short_tongued(100)
  expect bee.plan(Flower(12), :right) == :cut(:right)
  expect bee.plan(holed(:left), :right) == :find(:left, true)
}
