import ../../rules/habits { Method }
import ../fixtures { await_bee, plots_where, run_until }

test "a snip makes one hole, on one side of one flower" {
  var world = World(1)
  (plot, side) = (each(0..plot_count), each(Side.left, Side.right))
  var expected = copy world.meadow.flowers
  if edit expected[plot] is some(blossom) { blossom.pierce(side, :viewer) }
  world.snip(plot, side)
  expect world.meadow.flowers == expected
}

test "a dozen snips in early summer decide which side the bees take up" {
  var world = World(each(1, 2, 3, 4))
  side = each(Side.left, Side.right)
  deep = plots_where(plot => (world.plants[plot]?.depth else 0) > 9)
  for k in 0..12 { world.snip(deep[k * deep.size / 12], side) }
  run_until(edit world, calendar.autumn_begins)
  expect world.this_summer().hand() == side
  expect world.meadow.guests.count(guest => guest.bee.favorite_side() == side) >= 9
}

// ## Snipping under a bee

// Runs until this bee finishes a visit.
fn await_visit(edit world: World, who: Size) -> Outcome {
  for _ in 0..30 * second {
    world.step()
    if world.news.last_where(visit => visit.who == who and visit.tick == world.tick)
        is some(outcome) {
      return outcome
    }
  }

  panic("she finished no visit")
}

test "a hole that the viewer snips while a bee is chewing it is counted once" {
  var world = World(7)
  (who, job) = await_bee(edit world, :at_work, visit => visit is :cut(_))
  :cut(side) = job.visit else panic("she's cutting")
  world.snip(job.plot, side)
  expect await_visit(edit world, who).visit == :find(side, false)
  expect world.holes.left + world.holes.right
    == world.meadow.flowers.count(place => place?.is_holed() == true)
}

test "a bee uses a hole that was snipped while she was on her way to cut or to search" {
  var world = World(each(1, 2, 3))
  (method, side) = (each(Method.cut, Method.search), each(Side.left, Side.right))
  (who, job) = await_bee(
    edit world,
    :on_her_way,
    visit => visit.method() == method and visit is not :find(_, _),
  )
  world.snip(job.plot, side)
  went_round = job.visit != :cut(side) and job.visit != :miss(side)
  outcome = await_visit(edit world, who)
  expect (outcome.plot, outcome.visit) == (job.plot, :find(side, went_round))
}

test "a bee uses a hole that's snipped while she's cutting, or searching in vain" {
  var world = World(each(1, 2, 3))
  (method, side) = (each(Method.cut, Method.search), each(Side.left, Side.right))
  (who, job) =
    await_bee(edit world, :at_work, visit => visit.method() == method and visit is not :find(_, _))
  world.snip(job.plot, side)
  went_round = job.visit != :cut(side) and job.visit != :miss(side)
  outcome = await_visit(edit world, who)
  expect (outcome.plot, outcome.visit) == (job.plot, :find(side, went_round))
  expect world.meadow.flowers[job.plot]?.has_hole(side.opposite()) == false
}
