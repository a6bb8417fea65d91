// A bee's working day: she picks a flower, flies to it, handles it and drinks.
import random { Rng }
import shading { Vec2, mix, vec2 }
import ../rules/bee { Bee, Visit }
import ../rules/flower { Depth, Flower, Side, shape_of }
import ../rules/habits { Ticks }
import ../rules/meadow { Meadow, Plot, is_unrobbed, plot_count }
import ./body { Body, Pose }
import ./calendar { second }
import ./colony
import ./conduct {
  any_finishes, finished, finishes, follows_her_mind, has_open_flower, heeds_collars, heeds_holes,
  is_changed_by, keeps_time, knows_her_flower, starts_by_looking, wears_collar,
}
import ./layout
import ./plant { Plant, is_collared }
import ./taste { Taste }

// Once she's in, she stays this long to drink.
const drinking_ticks = 24

pub const trail_ticks = 70

// Handling the flower takes `ticks`, of which `elapsed` have gone.
pub data Job { plot: Plot, depth: Depth, visit: Visit, ticks: Ticks, elapsed: Size = 0 }

fn Job.of(bee: Bee, plot: Plot, blossom: Flower, whim: Side) -> Job {
  claim result.plot == plot and result.depth == blossom.depth and result.elapsed == 0
  claim result.visit == bee.plan(blossom, whim) and conduct.is_her_choice(result, bee)

  visit = bee.plan(blossom, whim)
  Job { plot, depth: blossom.depth, visit, ticks: bee.ticks_for(visit, blossom.depth) }
}

pub fn Job.progress(self) -> F32 { min(F32(@elapsed) / F32(@ticks), 1) }

// Whether a hole has appeared while she's still cutting one, or searching in vain.
fn Job.is_overtaken(self, meadow: Meadow) -> Bool {
  @visit is :cut(_) | :miss(_) and @elapsed < @ticks and meadow.flowers[@plot]?.is_holed() == true
}

// Whether she means to cut a flower that wears a collar, or to use its hole.
fn Job.is_barred(self, plants: [Plant?]) -> Bool {
  @visit.side_door() is not none and is_collared(plants[@plot])
}

fn Job.perch(self) -> Pose { body.perch(@visit, @progress(), layout.spots[@plot], @depth) }

pub type Task = resting(until: Int) | roaming(goal: Vec2) | approaching(Job) | working(Job) | homing

// A visit that has just been made. `set_seed` says whether it pollinated the flower.
pub data Outcome { tick: Int, who: Size, plot: Plot, depth: Depth, visit: Visit, set_seed: Bool }

// A place that she has flown through in the last `trail_ticks`.
pub data Waypoint { at: Vec2, tick: Int }

// `who` is her number among the meadow's guests.
pub type Forager {
  pub readonly who: Size,
  pub readonly body: Body,
  pub readonly task: Task,
  pub readonly trail: List<Waypoint> = [],
  nest: Vec2,
  taste: Taste = Taste(),
}

fn Forager.new(who: Size, bee: Bee, edit rng: Rng) -> Forager {
  nest = colony.of(bee).nest()
  wakes = calendar.summer_begins + rng.between(-second, 2 * second)
  Forager { who, body: Body { pose: Pose { at: nest, scale: 0 } }, task: :resting(wakes), nest }
}

// Whether she has left the nest and not yet got back to it.
pub fn Forager.is_out(self) -> Bool { @body.pose.scale > 0.05 }

// The flower that she's on or is making for.
pub fn Forager.job(self) -> Job? {
  match @task {
    :approaching(job) | :working(job) => job
    :resting(_) | :roaming(_) | :homing => none
  }
}

// A forager for each of a summer's bees.
pub fn all_of(bees: [Bee], edit rng: Rng) -> List<Forager> {
  claim result.size == bees.size
  claim every who, forager in result { forager.who == who and forager.task is :resting(_) }

  List.filled_by(bees.size, who => Forager(who, bees[who], edit rng))
}

// Moves every bee on by a tick, and returns the visits that they have just made.
pub fn step_all(
  edit foragers: [Forager],
  tick: Int,
  edit plants: [Plant?],
  edit meadow: Meadow,
  edit rng: Rng,
) -> List<Outcome> {
  proved require foragers.size == meadow.guests.size
  proved require every who, forager in foragers {
    forager.who == who
      and follows_her_mind(forager.task, meadow.guests[who].bee)
      and knows_her_flower(forager.task, plants, meadow)
  }

  // Each bee keeps to her own mind and her own time, and only her own visit changes her.
  claim meadow.guests.size == old meadow.guests.size
  claim every who, forager in foragers {
    forager.who == who
      and follows_her_mind(forager.task, meadow.guests[who].bee)
      and knows_her_flower(forager.task, plants, meadow)
      and has_open_flower(forager.task, plants)
      and heeds_holes(forager.task, old meadow)
      and heeds_collars(forager.task, plants)
      and keeps_time((old foragers)[who].task, forager.task, plants, old meadow)
      and is_changed_by(finished(forager.task), (old meadow).guests[who], meadow.guests[who])
  }

  // The bees open and kill no flower. Only a finished cut makes a hole, and only an entry sets
  // seed.
  claim plant.have_stood_still(old plants, plants)
  claim every plot: Plot {
    meadow.flowers[plot]?.depth == (old meadow).flowers[plot]?.depth
  }

  claim every plot: Plot {
    every side: Side {
      meadow.has_hole(plot, side)
        == ((old meadow).has_hole(plot, side) or any_finishes(foragers, :cut(side), plot))
    }
  }

  claim every plot: Plot {
    meadow.seed_count(plot) == (old meadow).seed_count(plot) or any_finishes(foragers, :enter, plot)
  }

  claim meadow.seeds == old meadow.seeds

  // A collared flower is only drunk from by the front.
  claim every plot: Plot {
    if wears_collar(plot, plants) {
      is_unrobbed(plot, old meadow, meadow)
        and (meadow.nectar_at(plot) == (old meadow).nectar_at(plot)
          or any_finishes(foragers, :enter, plot))
    }
  }

  // They make no nectar, so by either route they only get what the flowers already held.
  claim meadow.made == old meadow.made

  var outcomes = List<Outcome>()
  for who in 0..foragers.size {
    invariant every done in 0..who {
      foragers[done].who == done
        and follows_her_mind(foragers[done].task, meadow.guests[done].bee)
        and knows_her_flower(foragers[done].task, old plants, old meadow)
        and has_open_flower(foragers[done].task, old plants)
        and heeds_holes(foragers[done].task, old meadow)
        and heeds_collars(foragers[done].task, old plants)
        and keeps_time((old foragers)[done].task, foragers[done].task, old plants, old meadow)
        and is_changed_by(
          finished(foragers[done].task),
          (old meadow).guests[done],
          meadow.guests[done],
        )
    }

    invariant every left in who..foragers.size {
      identical(foragers[left], (old foragers)[left])
        and meadow.guests[left] == (old meadow).guests[left]
    }

    invariant every plot: Plot {
      every side: Side {
        meadow.has_hole(plot, side)
          == ((old meadow).has_hole(plot, side)
            or any done in 0..who { finishes(foragers[done].task, :cut(side), plot) })
      }
    }

    invariant plant.have_stood_still(old plants, plants)
    invariant every plot: Plot {
      meadow.flowers[plot]?.depth == (old meadow).flowers[plot]?.depth
    }

    if foragers[who].step(tick, edit plants, edit meadow, edit rng) is some(outcome) {
      outcomes.push(outcome)
    }
  }

  outcomes
}

// Moves on by a tick, and returns the visit if she has just made one.
fn Forager.step(
  edit self,
  tick: Int,
  edit plants: [Plant?],
  edit meadow: Meadow,
  edit rng: Rng,
) -> Outcome? {
  proved require @who < meadow.guests.size
  proved require follows_her_mind(@task, meadow.guests[@who].bee)
    and knows_her_flower(@task, plants, meadow)

  // These are step_all's claims, for one bee.
  claim @who == old @who and meadow.guests.size == old meadow.guests.size
  claim follows_her_mind(@task, meadow.guests[@who].bee)
  claim knows_her_flower(@task, plants, meadow) and has_open_flower(@task, plants)
  claim heeds_holes(@task, old meadow) and heeds_collars(@task, plants)
  claim keeps_time(old @task, @task, plants, old meadow)
  claim is_changed_by(finished(@task), (old meadow).guests[@who], meadow.guests[@who])
  claim every other in 0..meadow.guests.size {
    other == @who or meadow.guests[other] == (old meadow).guests[other]
  }

  claim plant.have_stood_still(old plants, plants)
  claim every plot: Plot {
    meadow.flowers[plot]?.depth == (old meadow).flowers[plot]?.depth
  }

  claim every plot: Plot {
    every side: Side {
      meadow.has_hole(plot, side)
        == ((old meadow).has_hole(plot, side) or finishes(@task, :cut(side), plot))
    }
  }

  claim every plot: Plot {
    meadow.seed_count(plot) == (old meadow).seed_count(plot) or finishes(@task, :enter, plot)
  }

  claim meadow.seeds == old meadow.seeds and meadow.made == old meadow.made
  claim every plot: Plot {
    if wears_collar(plot, plants) {
      is_unrobbed(plot, old meadow, meadow)
        and (meadow.nectar_at(plot) == (old meadow).nectar_at(plot)
          or finishes(@task, :enter, plot))
    }
  }

  // She uses a hole that's there when she lands.
  claim starts_by_looking(@task, meadow.guests[@who].bee, meadow)

  has_lost_flower = @job() is some(job) and plants[job.plot]?.stage != :open

  // A collar is checked for last, since she may change her plan as she carries on.
  if has_lost_flower or @carry_on(tick, meadow) or @job()?.is_barred(plants) == true {
    @task = @next_task(tick, plants, meadow, edit rng)
  }

  @leave_trail(tick)

  job = try @job()
  if edit plants[job.plot] is some(plant) { plant.mark() }
  if job.elapsed == job.ticks { @finish(job, tick, edit meadow) } else { none }
}

// Spends a tick on her task, and returns whether that's over.
fn Forager.carry_on(edit self, tick: Int, meadow: Meadow) -> Bool {
  wobble = F32(tick) * (0.07 + F32(@who % 5) * 0.012) + F32(@who)
  match @task {
    :resting(until) => return tick >= until
    :roaming(goal) => return @body.fly_to(goal, goal.y / 85, wobble)
    :homing => _ = @body.fly_to(@nest, min((@nest - @body.pose.at).length() / 40, 0.8), wobble)
    :approaching(job) => {
      perch = job.perch()
      if @body.fly_to(perch.at, perch.scale, wobble) { @task = :working(@look_again(job, meadow)) }
    }
    :working(job) if job.is_overtaken(meadow) => @task = :working(@look_again(job, meadow))
    :working(job) => {
      @body.cling_to(job.perch())
      @task = :working(Job { ..job, elapsed: job.elapsed + 1 })
      return job.elapsed >= job.ticks + (if job.visit is :miss(_) { 0 } else { drinking_ticks })
    }
  }

  false
}

// She starts the job afresh, since the viewer may have snipped a hole after she planned it.
fn Forager.look_again(self, job: Job, meadow: Meadow) -> Job {
  side = job.visit.first_side() else return job
  blossom = meadow.flowers[job.plot] else panic("she has checked that it's still open")
  Job.of(meadow.guests[@who].bee, job.plot, blossom, side)
}

fn Forager.leave_trail(edit self, tick: Int) {
  if tick % 3 != 0 { return }
  @trail.retain(point => tick - point.tick < trail_ticks)
  if @task is not :working(_) { @trail.push(Waypoint { at: @body.pose.at, tick }) }
}

fn Forager.finish(edit self, job: Job, tick: Int, edit meadow: Meadow) -> Outcome {
  Job { plot, depth, visit, .. } = job
  seeds_before = meadow.flowers[plot]?.fathers.size
  drops = meadow.visit(@who, plot, visit)
  set_seed = meadow.flowers[plot]?.fathers.size != seeds_before
  if visit is not :miss(_) { @taste.record(shape_of(depth), drops) }
  Outcome { tick, who: @who, plot, depth, visit, set_seed }
}

fn Forager.next_task(self, tick: Int, plants: [Plant?], meadow: Meadow, edit rng: Rng) -> Task {
  if tick >= calendar.autumn_begins { return :homing }

  // After a vain search she thinks again, and stays if she has now had enough of searching.
  if @task is :working(job) and job.visit is :miss(_) and plants[job.plot]?.stage == :open {
    if @plan(job.plot, plants, meadow, edit rng) is some(again) and again.visit is not :miss(_) {
      return :working(again)
    }
  }

  choice = @taste.pick(meadow.guests[@who].bee, @body.pose.at, plants, meadow, edit rng)
  if choice is some(plot) and @plan(plot, plants, meadow, edit rng) is some(job) {
    return :approaching(job)
  }

  (across, down) = rng.float32_pair()
  :roaming(vec2(mix(@body.pose.at.x, across * layout.size.x, 0.4), mix(35, 85, down)))
}

fn Forager.plan(self, plot: Plot, plants: [Plant?], meadow: Meadow, edit rng: Rng) -> Job? {
  blossom = try meadow.flowers[plot]
  job = Job.of(meadow.guests[@who].bee, plot, blossom, taste.side_to_try(plot, meadow, edit rng))
  if job.is_barred(plants) { none } else { job }
}
