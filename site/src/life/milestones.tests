import ./calendar
import ./world { World }

// The milestone that a visit is, worked out from the visits before it.
fn plain_kind(outcome: Outcome, tongue: Int, earlier: [Outcome]) -> Kind? {
  if outcome.visit is :cut(_) { return :first_hole }
  if outcome.visit is not :find(_, _) { return none }
  if tongue > 9 { return :first_turncoat }
  has_cut = earlier.any(past => past.who == outcome.who and past.visit is :cut(_))
  if has_cut { none } else { :first_follower }
}

test "a summer's milestones are its first hole, and then its first follower and turncoat" {
  var full_summers = 0
  for seed in 1..=8 {
    var world = World(seed), visits = List<Outcome>(), expected = List<Milestone>()
    while world.tick < calendar.autumn_begins {
      world.run(1)
      for outcome in world.news.filter(news => news.tick == world.tick) {
        tongue = world.meadow.guests[outcome.who].bee.tongue
        if plain_kind(outcome, tongue, visits) is some(kind)
            and expected.all(past => past.kind != kind) {
          side = outcome.visit.side_door() else panic("it was at a hole")
          expected.push(Milestone { kind, who: outcome.who, side })
        }

        visits.push(outcome)
      }
    }

    expect world.milestones == expected and expected[0].kind == :first_hole
    if expected.size == 3 { full_summers += 1 }
  }

  // Now and then a summer has no turncoat.
  expect full_summers >= 4
}
