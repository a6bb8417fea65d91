// Leaves forty meadows alone for a century, and checks the story that they tell.
import parallel
import /site/src/life/calendar
import /site/src/life/summer { Summer }
import /site/src/life/world { World }

const meadow_count = 40

data Tally { what: Text, count: Int, least: Int }

fn century_of(seed: Int) -> List<Summer> {
  var world = World(seed)
  world.run(100 * calendar.year)
  world.history
}

fn survivors(centuries: [List<Summer>], year: Int) -> List<Tally> {
  summers = centuries.map(century => century[year - 1])
  [
    Tally {
      what: "meadows with over ten deep plants in year {year}",
      count: summers.count(summer => summer.deep > 10),
      least: 36,
    },
    Tally {
      what: "meadows with over ten shallow plants in year {year}",
      count: summers.count(summer => summer.shallow > 10),
      least: 30,
    },
    Tally {
      what: "meadows where robbers take 20% or more in year {year}",
      count: summers.count(summer => summer.percent_stolen() >= 20),
      least: 30,
    },
  ]
}

fn newcomers(centuries: [List<Summer>]) -> Tally {
  Tally {
    what: "meadows that have had ten middling plants by year 40",
    count: centuries.count(century => century[..40].any(summer => summer.middling >= 10)),
    least: 30,
  }
}

fn fashions(centuries: [List<Summer>], first: Int, last: Int) -> Tally {
  summers = centuries.flat_map(century => century[first - 1..last])
  Tally {
    what: "left-handed or right-handed summers in years {first} to {last}",
    count: summers.count(summer => summer.hand() is not none),
    least: (2 * summers.size).ceil_div(3),
  }
}

fn main() -> u8 {
  centuries = parallel.map(List.filled_by(meadow_count, k => k + 1), seed => century_of(seed))
  tallies = survivors(centuries, 50)
    + survivors(centuries, 100)
    + [newcomers(centuries), fashions(centuries, 1, 10), fashions(centuries, 41, 100)]
  for tally in tallies {
    Console.print("{tally.count} {tally.what} (at least {tally.least})")
  }

  if tallies.all(tally => tally.count >= tally.least) { 0 } else { 1 }
}
