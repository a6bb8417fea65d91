import ./calendar
import ./world { World }

fn milestone_of(kind: Kind, visit: Outcome?) -> Milestone {
  outcome = visit else panic("every summer has one")
  Milestone {
    kind,
    who: outcome.who,
    side: outcome.visit.side_door() else panic("it was at a hole"),
  }
}

test "a summer's milestones are its first hole, and then its first follower and turncoat" {
  var world = World(each(1, 2, 3, 7))
  var cuts = List<Outcome>(), follows = List<Outcome>(), turns = List<Outcome>()
  expect world.milestones.is_empty()
  while world.tick < calendar.autumn_begins {
    world.run(1)
    for outcome in world.news.filter(news => news.tick == world.tick) {
      if outcome.visit is :cut(_) { cuts.push(outcome) }
      if outcome.visit is not :find(_, _) { continue }
      if world.meadow.guests[outcome.who].bee.tongue > 9 {
        turns.push(outcome)
      } else if cuts.all(cut => cut.who != outcome.who) {
        follows.push(outcome)
      }
    }
  }

  expect world.milestones[0] == milestone_of(:first_hole, cuts.first())
  expect world.milestones[1..].sorted_by(milestone => Int(milestone.kind)) == [
    milestone_of(:first_follower, follows.first()),
    milestone_of(:first_turncoat, turns.first()),
  ]
}
