// The whole living world, which moves on a tick at a time. The page only draws it and pokes it.
import random { Rng }
import ../rules/flower { Depth, Side }
import ../rules/heredity { ColonySize, Seedling }
import ../rules/meadow { Guest, Meadow, Plot, Seed, plot_count }
import ./almanac { Holes, Summer }
import ./biography { Biography }
import ./calendar { second }
import ./colony
import ./conduct
import ./forager { Forager, Outcome }
import ./layout
import ./milestones { Milestone }
import ./plant { Origin, Plant, is_collared }
import ./wind

pub const shallow_seed: Depth = 4
pub const deep_seed: Depth = 13

// Each spring, this many seeds blow in from beyond the meadow, so it's never bare for good.
const strays = 3

// The two colonies start out the same size.
const first_short_bees = heredity.bee_count / 2

// The first flowers have just opened by this tick.
const opening_tick = 8 * second

// The almanac goes back this many summers.
const remembered_summers = 200

// A visit stays in the news for this long, which is as long as it makes a splash.
pub const news_ticks = second

// `tick` is the time of year. There's a place for each plot in `plants`, and also in `seedlings`
// from when the seeds fly until spring.
pub type World {
  pub readonly year: Int = 1,
  pub readonly tick: Int = 0,
  pub readonly meadow: Meadow,
  pub readonly plants: List<Plant?>,
  pub readonly foragers: List<Forager>,
  pub readonly seedlings: List<Seedling?> = [],
  pub readonly history: List<Summer> = [],
  pub readonly news: List<Outcome> = [],
  pub readonly milestones: List<Milestone> = [],
  short_bees: ColonySize,
  holes: Holes = Holes {},
  rng: Rng,
} where plants.size == plot_count
  claim 0 <= @tick < calendar.year
  claim every plot: Plot { plant.is_sound(@plants[plot], @meadow.flowers[plot], @tick) }
  // Each bee has her own memory, and whatever she's about is her own choice.
  claim @foragers.size == @meadow.guests.size
  claim every who, forager in @foragers {
    forager.who == who and conduct.follows_her_mind(forager.task, @meadow.guests[who].bee)
  }
  // No flower can open under her in place of the one that she planned for.
  claim every forager in @foragers {
    conduct.knows_her_flower(forager.task, @plants, @meadow)
      and if forager.job() is some(job) { @plants[job.plot]?.stage != :budding }
  }
  // Both colonies always have their allotted bees.
  claim @meadow.guests.size == heredity.bee_count
  claim every who, guest in @meadow.guests {
    (colony.of(guest.bee) == :short) == (who < @short_bees)
  }
  // Each seedling is the child of a seed that this summer's flowers set.
  claim if @tick >= calendar.seeds_fly { @seedlings.size == plot_count }
  claim every place in @seedlings {
    if place is some(child) {
      any seed in @meadow.seeds { heredity.is_child(child, seed) }
    }
  }
  // The books balance.
  claim every summer in @history { summer.is_balanced() }
  // Only time and the viewer's two tools touch the meadow, and only time the seedlings, even if
  // another method is added.
  claim every method except [run, step, thaw, sow, snip] { identical(@meadow, old @meadow) }
  claim every method except [run, step, go_to_seed, thaw] { @seedlings == old @seedlings }
  // Only time, sowing and collaring touch a plant, and so its collar.
  claim every method except [run, step, thaw, sow, toggle_collar] {
    identical(@plants, old @plants)
  }
  // No collar is put on in vain. Once the seeds have flown, one only goes on a waiting seed, which
  // `is_next_spring` says will come up wearing it.
  claim every method except [run, step, thaw] {
    every plot: Plot {
      if @tick >= calendar.seeds_fly and is_collared(@plants[plot]) {
        is_collared((old @plants)[plot]) or @plants[plot]?.stage == :seed
      }
    }
  }

// A world whose first flowers have just opened.
pub fn World.new(seed: Int) -> World {
  // Only time has touched it since its thaw, so step's claims cover all that has happened in it.
  claim identical(result, first_thaw(seed).after_steps(opening_tick))

  var world = first_thaw(seed)
  world.run(opening_tick)
  world
}

fn first_thaw(seed: Int) -> World {
  claim result.has_just_thawed() and result.year == 1 and result.history.is_empty()
  claim every place in result.plants { place is none or place?.origin == :first_meadow }
  claim every place in result.plants { place?.has_collar != true }

  var rng = random.new(seed)
  plants = List.filled_by(plot_count, plot => first_plant(layout.spots[plot].base.x, edit rng))

  // Saying this keeps the proof of a World's claims short.
  prove every plot: Plot { plant.is_sound(plants[plot], none, 0) }

  bees = colony.hatch(first_short_bees, edit rng)
  foragers = forager.all_of(bees, edit rng)
  World { meadow: Meadow(bees), plants, foragers, short_bees: first_short_bees, rng }
}

// How every year starts, including the first. Nothing has come up or been counted, and the bees are
// new and asleep.
spec fn World.has_just_thawed(self) -> Bool {
  is_bare = @plants.all(place => place is none or place?.stage == :seed)
    and @meadow.flowers.all(place => place is none)
    and @meadow.dead.is_empty()
    and @meadow.seeds.is_empty()
    and @seedlings.is_empty()
  is_blank =
    @meadow.made == 0 and @meadow.dried == 0 and @holes == Holes {} and @milestones.is_empty()
  are_new = @foragers.all(forager => forager.task is :resting(_))
    and @meadow.guests.all(
      guest => colony.is_newborn(guest.bee) and guest == Guest { bee: guest.bee }
    )
  @tick == 0 and is_bare and is_blank and are_new
}

// The first meadow has mostly shallow flowers on the left, mostly deep ones on the right, and gaps.
fn first_plant(x: F32, edit rng: Rng) -> Plant? {
  claim result is none or (result?.stage == :seed and result?.origin == :first_meadow)
  claim result?.has_collar != true

  if rng.chance(0.1) { return none }
  stock = if rng.chance(0.25 + 0.6 * F64(x / layout.size.x)) { deep_seed } else { shallow_seed }
  spring_seed(stock + rng.between(-1, 1), :first_meadow, edit rng)
}

fn spring_seed(depth: Depth, origin: Origin, edit rng: Rng) -> Plant {
  Plant(depth, origin, rng.between(second, 4 * second))
}

pub fn World.this_summer(self) -> Summer { Summer.of(@year, @plants, @meadow, @holes) }

pub fn World.biography(self, plot: Plot) -> Biography? {
  Biography.of(try @plants[plot], plot, @meadow, @seedlings)
}

pub fn World.run(edit self, ticks: Int) {
  // Nothing happens between one step and the next, so step's claims cover all that time does.
  claim identical(self, (old self).after_steps(ticks))

  for done in 0..ticks {
    invariant identical(self, (old self).after_steps(done))

    @step()
  }
}

spec fn World.after_steps(self, count: Int) -> World {
  if count <= 0 { self } else { @after_steps(count - 1).having_stepped() }
}

// A claim can't call `step`, so it calls this.
fn World.having_stepped(self) -> World {
  var world = copy self
  world.step()
  world
}

fn World.step(edit self) {
  claim @tick == (old @tick + 1) % calendar.year

  // No plant comes, goes or changes its shape, its origin or its collar until the year turns.
  claim if @tick > 0 {
    every plot: Plot {
      @plants[plot]?.depth == old @plants[plot]?.depth
        and @plants[plot]?.origin == old @plants[plot]?.origin
        and @plants[plot]?.has_collar == old @plants[plot]?.has_collar
    }
  }

  // All of the summer's seed goes to the wind, and whatever comes of it lies there until spring.
  claim if @tick == calendar.seeds_fly { @seedlings == offspring_of(old @meadow.seeds, old @rng) }
  claim if @tick > calendar.seeds_fly { @seedlings == old @seedlings }

  // A sown seed waits as well.
  claim every plot: Plot {
    if @tick > calendar.seeds_fly and old @plants[plot]?.stage == :seed {
      @plants[plot]?.stage == :seed
    }
  }

  // Then the summer's account is written, from all its blossoms and the seedlings that came of
  // them.
  claim if @tick == calendar.seeds_fly {
    @history.last() is some(summer)
      and summer.year == @year
      and every account in summer.accounts { account.is_true_of((old @meadow).dead, @seedlings) }
  }

  // As it turns, the plants come from seed, and the bees are new.
  claim if @tick == 0 { is_next_spring(old self, @plants, @meadow) }

  // Each bee spends a tick, and changes just as the visit that she finishes should change her.
  claim if @tick > 0 {
    @foragers.size == old @foragers.size and every who, forager in @foragers {
      conduct.keeps_time((old @foragers)[who].task, forager.task, @plants, old @meadow)
        and conduct.is_changed_by(
          conduct.finished(forager.task),
          (old @meadow).guests[who],
          @meadow.guests[who],
        )
    }
  }

  // No bee cuts a flower that had a hole, or searches it in vain, however new the hole is.
  claim every forager in @foragers { conduct.heeds_holes(forager.task, old @meadow) }

  // No bee is robbing a collared flower, or is on her way to.
  claim every forager in @foragers { conduct.heeds_collars(forager.task, @plants) }

  // Whatever the bees are about, a collared plant's flower gains no hole and loses no drop by the
  // side. It only loses any as it dies, or to a bee who finishes going in by its front.
  claim every plot: Plot {
    if old @plants[plot]?.has_collar == true {
      meadow.is_unrobbed(plot, old @meadow, @meadow)
        and (@meadow.nectar_at(plot) >= (old @meadow).nectar_at(plot)
          or @meadow.flowers[plot] is none
          or conduct.any_finishes(@foragers, :enter, plot))
    }
  }

  // A flower only dies once it has wilted. Until then it keeps its holes, and gains one just where
  // a bee finishes a cut.
  claim every plot: Plot {
    if old @meadow.flowers[plot] is not none and @meadow.flowers[plot] is none {
      old @plants[plot]?.stage == :wilting
    }
  }

  claim every plot: Plot {
    every side: Side {
      spec is_kept = (old @meadow).has_hole(plot, side) and @meadow.flowers[plot] is not none
      @meadow.has_hole(plot, side) == (is_kept or conduct.any_finishes(@foragers, :cut(side), plot))
    }
  }

  // A flower only gains seed when a bee finishes going in by its front.
  claim every plot: Plot {
    if @meadow.seed_count(plot) > (old @meadow).seed_count(plot) {
      conduct.any_finishes(@foragers, :enter, plot)
    }
  }

  if @tick + 1 == calendar.seeds_fly { @go_to_seed() }
  if @tick + 1 == calendar.year { @thaw() } else { @tick += 1 }
  plant.grow_all(edit @plants, @tick, edit @meadow, edit @rng)

  @news.retain(outcome => 0 <= @tick - outcome.tick < news_ticks)
  outcomes = forager.step_all(edit @foragers, @tick, edit @plants, edit @meadow, edit @rng)
  for outcome in outcomes { @record(outcome) }
}

fn World.record(edit self, outcome: Outcome) {
  claim identical(self, World { ..old self, news: @news, holes: @holes, milestones: @milestones })

  @news.push(outcome)
  if outcome.visit is :cut(side) { @count_hole(side) }

  milestone = milestones.of(outcome, @meadow.guests[outcome.who].bee) else return
  if @milestones.all(earlier => earlier.kind != milestone.kind) { @milestones.push(milestone) }
}

fn World.count_hole(edit self, side: Side) {
  if side == :left { @holes.left += 1 } else { @holes.right += 1 }
}

// ## What the viewer can do

// Whatever grew on the plot dies, and the seed takes its place. One that's sown too late to flower
// this year waits for the spring.
pub fn World.sow(edit self, plot: Plot, depth: Depth) {
  claim @meadow.flowers[plot] is none
  claim @plants[plot] is some(sown)
    and sown.depth == depth
    and sown.stage is :seed | :rising | :budding

  // It's the viewer's, and starts from nothing, with no credit for the last plant's seed.
  claim @plants[plot]?.origin == :sown and @plants[plot]?.has_collar == false
  claim if @biography(plot) returns life { life == Biography {} }

  claim meadow.differs_only_at(plot, old @meadow, @meadow) and @meadow.guests == old @meadow.guests
  claim every other: Plot {
    other == plot or identical(@plants[other], (old @plants)[other])
  }

  claim identical(self, World { ..old self, meadow: @meadow, plants: @plants })

  // It takes nothing from the record of the summer so far.
  claim @this_summer() == (old self).this_summer()

  is_sown_already = @plants[plot] is some(young)
    and young.depth == depth
    and young.stage is :seed | :rising | :budding
  if not is_sown_already {
    @meadow.wither(plot)
    @plants[plot] = Plant(depth, :sown, second / 3, replaces: plant.latest_growth(@plants[plot]))
  }

  if edit @plants[plot] is some(sown) { sown.adopt(@meadow.dead.size) }
}

pub fn World.snip(edit self, plot: Plot, side: Side) {
  claim if old @plants[plot]?.has_collar == true {
    identical(self, old self)
  } else {
    @meadow.has_hole(plot, side) == (old @meadow.flowers[plot] is not none)
  }

  claim @meadow.has_hole(plot, side.opposite()) == (old @meadow).has_hole(plot, side.opposite())
  claim @meadow.seed_count(plot) == (old @meadow).seed_count(plot)
  claim meadow.differs_only_at(plot, old @meadow, @meadow) and @meadow.guests == old @meadow.guests
  claim @meadow.flowers[plot]?.nectar == (old @meadow).flowers[plot]?.nectar
  claim identical(self, World { ..old self, meadow: @meadow, holes: @holes })

  if is_collared(@plants[plot]) or @meadow.flowers[plot]?.has_hole(side) != false { return }
  @meadow.snip(plot, side)
  @count_hole(side)
}

// Whether the plot has a plant that can gain or lose a collar. Once the seeds have flown, any but
// the viewer's own seed will be gone by spring, and its collar with it.
pub fn World.can_collar(self, plot: Plot) -> Bool {
  wearer = @plants[plot] else return false
  @tick < calendar.seeds_fly or (wearer.stage == :seed and wearer.origin == :sown)
}

// Puts a collar on the plot's plant, or takes it off. The bees only notice on their next tick.
pub fn World.toggle_collar(edit self, plot: Plot) {
  claim identical(self, World { ..old self, plants: @plants })
  spec is_sown_seed = old @plants[plot]?.stage == :seed and old @plants[plot]?.origin == :sown
  claim if @tick < calendar.seeds_fly or is_sown_seed {
    identical(@plants[plot], (old @plants)[plot].map(was => was.with_collar(not was.has_collar)))
  } else {
    identical(self, old self)
  }

  claim every other: Plot {
    other == plot or identical(@plants[other], (old @plants)[other])
  }

  if not @can_collar(plot) { return }
  if edit @plants[plot] is some(wearer) { wearer.set_collar(not wearer.has_collar) }
}

// ## From one year to the next

// The depth of the seed that's lying on a plot, if there is one.
pub fn World.waiting_seed(self, plot: Plot) -> Depth? {
  if @plants[plot] is some(plant) and plant.stage == :seed { plant.depth } else { none }
}

fn World.go_to_seed(edit self) {
  // No flower still holds seed that would be left behind.
  proved require every place in @meadow.flowers { place is none }

  claim @seedlings == offspring_of(old @meadow.seeds, old @rng)
  claim @history.last() is some(summer)
    and summer.year == @year
    and every account in summer.accounts { account.is_true_of(@meadow.dead, @seedlings) }
  claim identical(self, World { ..old self, seedlings: @seedlings, history: @history, rng: @rng })

  summer = @this_summer()
  landings = wind.scatter(@meadow.seeds, edit @rng)
  @seedlings = heredity.sprout(landings, edit @rng)
  @history.push(summer.with_accounts(@meadow, landings, @seedlings))
  if @history.size > remembered_summers { _ = @history.remove(0) }
}

// What the wind makes of these seeds, with this luck. A claim can't call `scatter`, so it calls
// this.
fn offspring_of(seeds: [Seed], luck: Rng) -> List<Seedling?> {
  var rng = copy luck
  heredity.sprout(wind.scatter(seeds, edit rng), edit rng)
}

// Whether these plants and bees may follow a winter.
spec fn is_next_spring(winter: World, plants: [Plant?], meadow: Meadow) -> Bool {
  // On each plot is the seed that was waiting there, or else its seedling, or else perhaps a stray.
  is_from_seed = plants.size == plot_count and every plot: Plot {
    (depth, origin) = (plants[plot]?.depth, plants[plot]?.origin)
    match (winter.plants[plot], winter.seedlings.get(plot)) {
      (some(sown), _) if sown.stage == :seed => depth == sown.depth and origin == sown.origin
      (_, some(some(seedling))) =>
        depth == seedling.depth and origin == :bred(seedling.seed.mother, seedling.seed.father)
      else => depth is none or (origin == :stray and (depth == shallow_seed or depth == deep_seed))
    }
  }

  // Only a seed that was waiting in a collar has one.
  are_collars_kept = plants.size == plot_count and every plot: Plot {
    (plants[plot]?.has_collar == true)
      == (winter.plants[plot] is some(sown) and sown.stage == :seed and sown.has_collar)
  }

  // No more than a few of the plants are strays.
  seeded = range_list(0, plot_count).count(
    plot => winter.plants[plot]?.stage == :seed or winter.seedlings.get(plot) is some(some(_))
  )
  has_few_strays = plants.count(place => place is not none) <= seeded + strays

  // The new bees know nothing, and carry no pollen.
  is_from_seed
    and are_collars_kept
    and has_few_strays
    and every guest in meadow.guests { colony.is_newborn(guest.bee) and guest.pollen is none }
}

fn World.thaw(edit self) {
  // No flower is alive, so no hole or nectar is lost with the old meadow.
  proved require every place in @meadow.flowers { place is none }
  proved require @seedlings.size == plot_count

  claim is_next_spring(old self, @plants, @meadow)

  // The year starts bare, and ready for its first tick of growth.
  claim @has_just_thawed()
  claim every plot: Plot { plant.is_sound(@plants[plot], @meadow.flowers[plot], -1) }

  heirs = List.filled_by(plot_count, plot => @heir_to(plot))
  @plants = spring_seeds(heirs, edit @rng)
  blow_in_strays(edit @plants, edit @rng)
  @seedlings.clear()

  (short, long) = (colony.brood(@meadow, :short), colony.brood(@meadow, :long))
  @short_bees = heredity.next_colony(@short_bees, short, long)
  bees = colony.hatch(@short_bees, edit @rng)
  @foragers = forager.all_of(bees, edit @rng)
  (@year, @tick, @meadow, @holes) = (@year + 1, 0, Meadow(bees), Holes {})
  @milestones.clear()
}

// What will come up on a plot in spring.
data Heir { depth: Depth, origin: Origin, has_collar: Bool = false }

fn World.heir_to(self, plot: Plot) -> Heir? {
  if @plants[plot] is some(sown) and sown.stage == :seed {
    return Heir { depth: sown.depth, origin: sown.origin, has_collar: sown.has_collar }
  }

  Seedling { seed, depth } = try @seedlings[plot]
  Heir { depth, origin: :bred(seed.mother, seed.father) }
}

fn spring_seeds(heirs: [Heir?], edit rng: Rng) -> List<Plant?> {
  claim result.size == heirs.size
  claim every plot, place in result {
    place?.depth == heirs[plot]?.depth
      and place?.origin == heirs[plot]?.origin
      and place?.has_collar == heirs[plot]?.has_collar
      and (place is none or place?.stage == :seed)
  }

  heirs.map(place => place.map(heir => {
    var seed = spring_seed(heir.depth, heir.origin, edit rng)
    seed.set_collar(heir.has_collar)
    seed
  }))
}

fn blow_in_strays(edit plants: [Plant?], edit rng: Rng) {
  require plants.size == plot_count
  claim plants.count(place => place is not none)
    <= (old plants).count(place => place is not none) + strays
  claim every plot: Plot {
    identical(plants[plot], (old plants)[plot])
      or ((old plants)[plot] is none
        and plants[plot] is some(stray)
        and stray.stage == :seed
        and stray.origin == :stray
        and not stray.has_collar
        and (stray.depth == shallow_seed or stray.depth == deep_seed))
  }

  for _ in 0..strays {
    depth = if rng.chance(0.5) { shallow_seed } else { deep_seed }
    plot = rng.below(plot_count)
    if plants[plot] is none { plants[plot] = spring_seed(depth, :stray, edit rng) }
  }
}
