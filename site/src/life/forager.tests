import ../rules/habits { Method }
import ./fixtures { run_until }
import ./world { World }

// The claims would hold of bees who never finished anything. This watches real ones, with a
// stopwatch.
test "all summer, each bee does what she'd choose, for as long as her practice says, and learns it" {
  var world = World(each(1, 2, 3))
  var landed: List<Int?> = List.filled(world.foragers.size, none)
  var timed = Set<(Method, Bool)>()
  while world.tick < calendar.autumn_begins {
    bees = world.meadow.guests.map(guest => guest.bee)
    world.run(1)
    for who, bee in bees {
      if world.foragers[who].task is :working(job) and job.elapsed == 0 {
        blossom = world.meadow.flowers[job.plot] else panic("she's on a flower")
        expect job.visit == bee.plan(blossom, job.visit.first_side() else :left)
        landed[who] = world.tick
      }

      var learner = copy bee
      if world.news.first_where(news => news.who == who and news.tick == world.tick)
          is some(outcome) {
        depth = world.meadow.flowers[outcome.plot]?.depth else panic("she's on a flower")
        learner.learn(outcome.visit, depth)
        if landed[who] is some(start) {
          expect world.tick - start == bee.ticks_for(outcome.visit, depth)
          method = outcome.visit.method()
          timed.add((method, bee.habit(method).practice > 0))
        }
      }

      expect world.meadow.guests[who].bee == learner
    }
  }

  // Each method was timed both for a novice and for a bee with some practice.
  expect timed.size == 2 * Method.all.size
}

test "no two bees are ever after the same flower" {
  var world = World(1)
  for _ in 0..30 * second {
    world.run(1)
    plots = world.foragers.filter_map(forager => forager.job()?.plot)
    expect Set.of(plots).size == plots.size
  }
}

test "in one summer, every bee feeds, and short tongues steal the most" {
  var world = World(each(1, 2, 3))
  run_until(edit world, calendar.autumn_begins)
  guests = world.meadow.guests
  expect guests.all(guest => guest.harvest() > 10)
  short = guests.filter(guest => colony.of(guest.bee) == :short).sum(guest => guest.stolen)
  expect short > guests.sum(guest => guest.stolen) / 2
}
