// The making of a spring: the first from nothing, and each later one from the year before.
part of world

// Each spring, this many seeds blow in from beyond the meadow, so it's never bare for good.
const strays = 3

// The two colonies start out the same size.
const first_short_bees = heredity.bee_count / 2

// How every year starts, including the first. Nothing has come up or been counted, and the bees are
// new and asleep.
spec fn World.has_just_thawed(self) -> Bool {
  is_bare = @plants.all(place => place is none or place?.stage == :seed)
    and @meadow.flowers.all(place => place is none)
    and @meadow.dead.is_empty()
    and @meadow.seeds.is_empty()
    and @seedlings.is_empty()
  is_blank =
    @meadow.made == 0 and @meadow.dried == 0 and @holes == Holes {} and @milestones.is_empty()
  are_new = @foragers.all(forager => forager.task is :resting(_))
    and @meadow.guests.all(
      guest => colony.is_newborn(guest.bee) and guest == Guest { bee: guest.bee }
    )
  @tick == 0 and is_bare and is_blank and are_new
}

fn spring_seed(depth: Depth, origin: Origin, edit rng: Rng) -> Plant {
  Plant(depth, origin, rng.between(second, 4 * second))
}

// ## The first spring

fn first_thaw(seed: Int) -> World {
  claim result.has_just_thawed() and result.year == 1 and result.history.is_empty()
  claim every place in result.plants { place is none or place?.origin == :first_meadow }
  claim every place in result.plants { place?.has_collar != true }

  var rng = random.new(seed)
  plants = List.filled_by(plot_count, plot => first_plant(layout.spots[plot].base.x, edit rng))

  // Saying this keeps the proof of a World's claims short.
  prove every plot: Plot { plant.is_sound(plants[plot], none, 0) }

  bees = colony.hatch(first_short_bees, edit rng)
  foragers = forager.all_of(bees, edit rng)
  World { meadow: Meadow(bees), plants, foragers, short_bees: first_short_bees, rng }
}

// The first meadow has mostly shallow flowers on the left, mostly deep ones on the right, and gaps.
fn first_plant(x: F32, edit rng: Rng) -> Plant? {
  claim result is none or (result?.stage == :seed and result?.origin == :first_meadow)
  claim result?.has_collar != true

  if rng.chance(0.1) { return none }
  stock = if rng.chance(0.25 + 0.6 * F64(x / layout.size.x)) { deep_seed } else { shallow_seed }
  spring_seed(stock + rng.between(-1, 1), :first_meadow, edit rng)
}

// ## Every later spring

// Whether these plants and bees may follow a winter.
spec fn is_next_spring(winter: World, plants: [Plant?], meadow: Meadow) -> Bool {
  // On each plot is the seed that was waiting there, or else its seedling, or else perhaps a stray.
  is_from_seed = plants.size == plot_count and every plot: Plot {
    (depth, origin) = (plants[plot]?.depth, plants[plot]?.origin)
    match (winter.plants[plot], winter.seedlings.get(plot)) {
      (some(sown), _) if sown.stage == :seed => depth == sown.depth and origin == sown.origin
      (_, some(some(seedling))) =>
        depth == seedling.depth and origin == :bred(seedling.seed.mother, seedling.seed.father)
      else => depth is none or (origin == :stray and (depth == shallow_seed or depth == deep_seed))
    }
  }

  // Only a seed that was waiting in a collar has one.
  are_collars_kept = plants.size == plot_count and every plot: Plot {
    (plants[plot]?.has_collar == true)
      == (winter.plants[plot] is some(sown) and sown.stage == :seed and sown.has_collar)
  }

  // No more than a few of the plants are strays.
  seeded = range_list(0, plot_count).count(
    plot => winter.plants[plot]?.stage == :seed or winter.seedlings.get(plot) is some(some(_))
  )
  has_few_strays = plants.count(place => place is not none) <= seeded + strays

  // The new bees know nothing, and carry no pollen.
  is_from_seed
    and are_collars_kept
    and has_few_strays
    and every guest in meadow.guests { colony.is_newborn(guest.bee) and guest.pollen is none }
}

fn World.thaw(edit self) {
  // No flower is alive, so no hole or nectar is lost with the old meadow.
  proved require every place in @meadow.flowers { place is none }
  proved require @seedlings.size == plot_count

  claim is_next_spring(old self, @plants, @meadow)

  // The year starts bare, and ready for its first tick of growth.
  claim @has_just_thawed()
  claim every plot: Plot { plant.is_sound(@plants[plot], @meadow.flowers[plot], -1) }

  heirs = List.filled_by(plot_count, plot => @heir_to(plot))
  @plants = spring_seeds(heirs, edit @rng)
  blow_in_strays(edit @plants, edit @rng)
  @seedlings.clear()

  (short, long) = (colony.brood(@meadow, :short), colony.brood(@meadow, :long))
  @short_bees = heredity.next_colony(@short_bees, short, long)
  bees = colony.hatch(@short_bees, edit @rng)
  @foragers = forager.all_of(bees, edit @rng)
  (@year, @tick, @meadow, @holes) = (@year + 1, 0, Meadow(bees), Holes {})
  @milestones.clear()
}

// What will come up on a plot in spring.
data Heir { depth: Depth, origin: Origin, has_collar: Bool = false }

fn World.heir_to(self, plot: Plot) -> Heir? {
  if @plants[plot] is some(sown) and sown.stage == :seed {
    return Heir { depth: sown.depth, origin: sown.origin, has_collar: sown.has_collar }
  }

  Seedling { seed, depth } = try @seedlings[plot]
  Heir { depth, origin: :bred(seed.mother, seed.father) }
}

fn spring_seeds(heirs: [Heir?], edit rng: Rng) -> List<Plant?> {
  claim result.size == heirs.size
  claim every plot, place in result {
    place?.depth == heirs[plot]?.depth
      and place?.origin == heirs[plot]?.origin
      and place?.has_collar == heirs[plot]?.has_collar
      and (place is none or place?.stage == :seed)
  }

  heirs.map(place => place.map(heir => {
    var seed = spring_seed(heir.depth, heir.origin, edit rng)
    seed.set_collar(heir.has_collar)
    seed
  }))
}

fn blow_in_strays(edit plants: [Plant?], edit rng: Rng) {
  require plants.size == plot_count
  claim plants.count(place => place is not none)
    <= (old plants).count(place => place is not none) + strays
  claim every plot: Plot {
    identical(plants[plot], (old plants)[plot])
      or ((old plants)[plot] is none
        and plants[plot] is some(stray)
        and stray.stage == :seed
        and stray.origin == :stray
        and not stray.has_collar
        and (stray.depth == shallow_seed or stray.depth == deep_seed))
  }

  for _ in 0..strays {
    depth = if rng.chance(0.5) { shallow_seed } else { deep_seed }
    plot = rng.below(plot_count)
    if plants[plot] is none { plants[plot] = spring_seed(depth, :stray, edit rng) }
  }
}
