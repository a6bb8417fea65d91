// The life of one plant. It rises in spring, bears a blossom at a time all summer, and goes to
// seed.
import random { Rng }
import shading { mix }
import ../rules/flower { Depth, Flower, Side, Traffic }
import ../rules/meadow { Meadow, Plot, differs_only_at, plot_count }
import ./calendar { second }

pub type Stage = seed | rising | budding | open | wilting | spent

pub type Origin = first_meadow | sown | stray | bred(mother: Depth, father: Depth)

// The ticks between one drop and the next. A deep flower makes nectar about twice as fast.
fn dripping_ticks(depth: Depth) -> Int { 290 - 12 * depth }

// A bee leaves her scent on a flower, and the others pass it by until that has faded.
const scent_ticks = 2 * second

// A plant's first bud takes this long to open, and any blossom takes this long to wilt.
const first_bud_ticks = second
const wilting_ticks = second * 3 / 2

// After this tick no seed comes up, and no plant starts another bud.
const last_start = calendar.autumn_begins - 5 * second

// A stage `lasts` for a number of ticks, of which `age` have gone. `level` follows the nectar
// smoothly, and `seeds` counts those of the plant's earlier blossoms. `replaces` is the depth of
// what had come up on its plot this year, before it was sown. The meadow's dead blossoms that
// come before `first_dead_index` had died by then, so they aren't its own.
pub type Plant {
  pub readonly depth: Depth,
  pub readonly origin: Origin,
  pub readonly first_dead_index: Size = 0,
  pub readonly stage: Stage = :seed,
  pub readonly level: F32 = 0,
  pub readonly seeds: Size = 0,
  pub readonly has_collar: Bool = false,
  age: Int = 0,
  lasts: Int,
  scent: Size = 0,
  replaces: Depth? = none,
}

// A seed that will come up after this many ticks.
pub fn Plant.new(depth: Depth, origin: Origin, delay: Int, replaces: Depth? = none) -> Plant {
  Plant { depth, origin, lasts: delay, replaces }
}

// It becomes the viewer's, and starts from nothing, but goes on growing as it was.
pub fn Plant.adopt(edit self, first_dead_index: Size) {
  (@origin, @first_dead_index, @seeds, @has_collar) = (:sown, first_dead_index, 0, false)
}

pub fn Plant.set_collar(edit self, is_on: Bool) { @has_collar = is_on }

pub spec fn Plant.with_collar(self, is_on: Bool) -> Plant { Plant { ..self, has_collar: is_on } }

pub fn is_collared(place: Plant?) -> Bool { place is some(plant) and plant.has_collar }

// Whether it's a seed that won't come up this year.
pub fn Plant.waits_for_spring(self, tick: Int) -> Bool {
  @stage == :seed and tick + @lasts - @age > last_start
}

// The depth of the latest plant to come up on a plot this year, if any has.
pub fn latest_growth(place: Plant?) -> Depth? {
  plant = try place
  if plant.stage == :seed { plant.replaces } else { plant.depth }
}

// How far it is through its stage, from 0 to 1.
pub fn Plant.progress(self) -> F32 { min(F32(@age) / F32(max(@lasts, 1)), 1) }

pub fn Plant.mark(edit self) { @scent = scent_ticks }

pub fn Plant.is_inviting(self) -> Bool { @stage == :open and @scent == 0 }

// Whether it can still get through its stages, and be dead before the seeds fly.
spec fn Plant.is_on_time(self, tick: Int) -> Bool {
  stage_ends = tick + max(@lasts - @age, 1)
  match @stage {
    :seed | :spent => true
    :rising => stage_ends + first_bud_ticks + 1 + wilting_ticks < calendar.seeds_fly
    :budding => stage_ends + 1 + wilting_ticks < calendar.seeds_fly
    :open => stage_ends + wilting_ticks < calendar.seeds_fly
    :wilting => stage_ends < calendar.seeds_fly
  }
}

// Whether a plot is as it should be at this time of year. It has a flower just while its plant is
// open or wilting, and of that plant's depth.
pub spec fn is_sound(place: Plant?, blossom: Flower?, tick: Int) -> Bool {
  match place {
    none => blossom is none
    some(plant) => plant.is_on_time(tick)
      and blossom?.depth == (if plant.stage is :open | :wilting { some(plant.depth) } else { none })
  }
}

// Whether each plant is as far through its life as it was, with or without a collar as it was.
pub spec fn have_stood_still(before: [Plant?], after: [Plant?]) -> Bool {
  after.size == before.size
    and every plot in 0..before.size { life_of(after[plot]) == life_of(before[plot]) }
}

spec fn life_of(place: Plant?) -> (Depth, Origin, Size, Stage, Int, Int, Bool)? {
  plant = try place
  (
    plant.depth,
    plant.origin,
    plant.first_dead_index,
    plant.stage,
    plant.age,
    plant.lasts,
    plant.has_collar,
  )
}

// What a tick of growth may do to a plot. A flower keeps just the holes and seeds that it had,
// unless it has wilted and dies, and a new one has none. Growing takes no drop, by either route.
pub spec fn has_grown(was: Plant?, before: Flower?, now: Plant?, after: Flower?) -> Bool {
  now?.depth == was?.depth
    and now?.origin == was?.origin
    and now?.first_dead_index == was?.first_dead_index
    and now?.has_collar == was?.has_collar
    and (if was?.stage == :seed { now?.stage is some(:seed | :rising) })
    and (if now?.stage == :open { was?.stage is some(:budding | :open) })
    and match (before, after) {
      (none, none) => true
      (none, some(young)) => was?.stage == :budding
        and not young.is_holed()
        and young.fathers.is_empty()
        and young.by_side == Traffic {}
      (some(_), none) => was?.stage == :wilting
      (some(earlier), some(later)) => later.depth == earlier.depth
        and later.fathers == earlier.fathers
        and later.by_side == earlier.by_side
        and later.nectar >= earlier.nectar
        and every side: Side { later.has_hole(side) == earlier.has_hole(side) }
    }
}

// Moves every plant on by a tick. `tick` is the new time of year.
pub fn grow_all(edit plants: [Plant?], tick: Int, edit meadow: Meadow, edit rng: Rng) {
  proved require plants.size == plot_count
  proved require every plot: Plot { is_sound(plants[plot], meadow.flowers[plot], tick - 1) }
  claim meadow.guests == old meadow.guests
  claim every plot: Plot { is_sound(plants[plot], meadow.flowers[plot], tick) }
  claim every plot: Plot {
    has_grown((old plants)[plot], (old meadow).flowers[plot], plants[plot], meadow.flowers[plot])
  }

  for plot in 0..plot_count {
    invariant every left in plot..plot_count {
      identical(plants[left], (old plants)[left])
        and meadow.flowers[left] == (old meadow).flowers[left]
    }

    if edit plants[plot] is some(plant) { plant.grow(plot, tick, edit meadow, edit rng) }
  }
}

fn Plant.grow(edit self, plot: Plot, tick: Int, edit meadow: Meadow, edit rng: Rng) {
  proved require is_sound(self, meadow.flowers[plot], tick - 1)
  claim is_sound(self, meadow.flowers[plot], tick)
  claim has_grown(old self, (old meadow).flowers[plot], self, meadow.flowers[plot])
  claim differs_only_at(plot, old meadow, meadow) and meadow.guests == old meadow.guests

  @age += 1
  @scent = max(@scent - 1, 0)
  if @stage == :open and @age % dripping_ticks(@depth) == 0 { meadow.secrete(plot) }

  @level = mix(@level, F32(meadow.flowers[plot]?.nectar else 0), 0.1)
  if @age < @lasts { return }

  is_late = tick > last_start
  match @stage {
    :seed => if not is_late { @begin(:rising, second) }
    :rising => @begin(:budding, first_bud_ticks)
    :budding => @open(plot, tick, edit meadow, edit rng)
    :open => @begin(:wilting, wilting_ticks)
    :wilting => {
      @seeds += meadow.flowers[plot]?.fathers.size else 0
      meadow.wither(plot)
      @begin(if is_late { :spent } else { :budding }, 2 * second)
    }
    :spent => {}
  }
}

fn Plant.begin(edit self, stage: Stage, lasts: Int) { (@stage, @age, @lasts) = (stage, 0, lasts) }

// A blossom opens half full, and wilts in time for its seed to fly.
fn Plant.open(edit self, plot: Plot, tick: Int, edit meadow: Meadow, edit rng: Rng) {
  meadow.bloom(plot, @depth)
  for _ in 0..flower.capacity(@depth) / 2 { meadow.secrete(plot) }
  until_autumn = calendar.autumn_begins + rng.below(2 * second) - tick
  @begin(:open, min(rng.between(26 * second, 50 * second), until_autumn))
}
