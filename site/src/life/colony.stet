// The two kinds of bumblebee, and how a summer's bees are born.
import random { Rng }
import shading { Vec2, vec2 }
import ../rules/bee { Bee }
import ../rules/flower { Tongue }
import ../rules/habits { Times }
import ../rules/heredity { ColonySize, bee_count }
import ../rules/meadow { Meadow }

// `cost` is the drops that it would take to rear a bee in an empty nest. The long-tongued ones are
// dearer.
pub table Colony | shortest: Tongue | longest: Tongue | cost: Size {
  short          | 5                | 7               | 10
  long           | 11               | 14              | 17
}

// Mites thrive in a crowded nest, so each of its bees adds a tenth to the cost of the young.
// Otherwise the larger colony would drink more just by being larger, and grow until it had crowded
// out the other, along with the flowers that depend on that one.
const bees_to_double_cost = 10

pub fn of(bee: Bee) -> Colony {
  if bee.tongue <= Colony.short.longest { :short } else { :long }
}

// Each colony nests in its own grove at the back of the meadow.
pub fn Colony.nest(self) -> Vec2 {
  vec2(if self == :short { 28 } else { 126 }, 33)
}

pub spec fn is_newborn(bee: Bee) -> Bool {
  bee.lean == 0 and every method: habits.Method { bee.habit(method).practice == 0 }
}

// A summer's bees, of which `short_count` have short tongues. They inherit no skill and no side.
pub fn hatch(short_count: ColonySize, edit rng: Rng) -> List<Bee> {
  claim result.size == bee_count
  claim every k, bee in result { (of(bee) == :short) == (k < short_count) and is_newborn(bee) }

  List.filled_by(bee_count, k => {
    colony: Colony = if k < short_count { :short } else { :long }
    Bee(rng.between(colony.shortest, colony.longest), hunches(k == 0, edit rng))
  })
}

// Most bees expect cutting to be hard, and only try it after searching in vain. The firstborn is
// bolder, so the summer's first hole is usually hers.
fn hunches(is_firstborn: Bool, edit rng: Rng) -> Times {
  Times {
    enter: rng.between(90, 120),
    search: rng.between(100, 150),
    cut: if is_firstborn { 95 } else { rng.between(200, 320) },
  }
}

// The young that a colony could rear on all that its bees have drunk this summer.
pub fn brood(meadow: Meadow, colony: Colony) -> Size {
  drops = meadow.guests.sum(guest => if of(guest.bee) == colony { guest.harvest() } else { 0 })
  colony.young_from(drops, meadow.guests.count(guest => of(guest.bee) == colony))
}

fn Colony.young_from(self, drops: Size, bees: Size) -> Size {
  drops * bees_to_double_cost / (@cost * (bees_to_double_cost + bees))
}

// All else equal, a colony that drinks more never gets fewer of next summer's bees. The long
// tongues get those that the short ones don't.
pub proof fn drinking_pays(short_bees: ColonySize, less: Size, more: Size, rival_brood: Size) {
  require less <= more

  spec short_few = Colony.short.young_from(less, short_bees)
  spec short_many = Colony.short.young_from(more, short_bees)
  spec long_few = Colony.long.young_from(less, bee_count - short_bees)
  spec long_many = Colony.long.young_from(more, bee_count - short_bees)
  claim heredity.next_colony(short_bees, short_many, rival_brood)
    >= heredity.next_colony(short_bees, short_few, rival_brood)
  claim heredity.next_colony(short_bees, rival_brood, long_many)
    <= heredity.next_colony(short_bees, rival_brood, long_few)

  heredity.brood_pays(short_bees, short_few, short_many, rival_brood)
  heredity.brood_pays(short_bees, long_few, long_many, rival_brood)
}
