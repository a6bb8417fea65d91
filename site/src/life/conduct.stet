// What a bee in the running world is held to. Only claims use this, and it shares no code with
// forager.stet, which has to live up to it.
import ../rules/bee { Bee, Visit }
import ../rules/flower { Side }
import ../rules/habits
import ../rules/meadow { Guest, Meadow, Plot, Pollen }
import ./forager { Forager, Job, Task }
import ./plant { Plant }

// Whether this bee would choose the job by her own tongue, times and side, and it takes as long as
// her own practice says.
pub spec fn is_her_choice(job: Job, bee: Bee) -> Bool {
  chosen = habits.choose(bee.tongue, bee.times(), job.depth)
  (job.visit.method() == chosen or (chosen == :cut and job.visit is :find(_, _)))
    and (job.visit == :enter or bee.lean == 0 or job.visit.first_side() == bee.favorite_side())
    and job.ticks == bee.ticks_for(job.visit, job.depth)
}

// Whether any job that she has yet to finish is her own choice.
pub spec fn follows_her_mind(task: Task, bee: Bee) -> Bool {
  match task {
    :approaching(job) => job.elapsed == 0 and is_her_choice(job, bee)
    :working(job) => job.elapsed >= job.ticks or is_her_choice(job, bee)
    :resting(_) | :roaming(_) | :homing => true
  }
}

spec fn stage_at(plot: Plot, plants: [Plant?]) -> plant.Stage? { (try try plants.get(plot)).stage }

// Whether her job's flower is of the depth that she planned for, unless it has wilted or been dug
// up.
pub spec fn knows_her_flower(task: Task, plants: [Plant?], meadow: Meadow) -> Bool {
  if task is :approaching(job) | :working(job) and stage_at(job.plot, plants) == :open {
    meadow.flowers[job.plot]?.depth == job.depth
  }
}

// Whether she has no job, or else its flower is open.
pub spec fn has_open_flower(task: Task, plants: [Plant?]) -> Bool {
  if task is :approaching(job) | :working(job) { stage_at(job.plot, plants) == :open }
}

// Whether she has spent one tick. Her work on a flower starts from nothing, and she keeps at it for
// as long as the flower is open, unless she breaks off to use a hole in it, or a collar shuts her
// out. `meadow` is as it was before the tick.
pub spec fn keeps_time(before: Task, after: Task, plants: [Plant?], meadow: Meadow) -> Bool {
  (if before is :working(job) and job.elapsed < job.ticks and stage_at(job.plot, plants) == :open {
    is_shut_out(job, plants, meadow)
      or (after is :working(later) and (is_next_tick(job, later) or turns_to_a_hole(job, later)))
  })
    and if after is :working(later) and later.elapsed > 0 {
      before is :working(job) and is_next_tick(job, later)
    }
}

pub spec fn wears_collar(plot: Plot, plants: [Plant?]) -> Bool {
  plants.get(plot) is some(some(plant)) and plant.has_collar
}

// Whether a collar is in the way of her cut, or of a hole that she would come to.
spec fn is_shut_out(job: Job, plants: [Plant?], meadow: Meadow) -> Bool {
  wears_collar(job.plot, plants) and match job.visit {
    :enter => false
    :cut(_) | :find(_, _) => true
    :miss(_) => meadow.has_hole(job.plot, :left) or meadow.has_hole(job.plot, :right)
  }
}

// Whether, if she's on a collared flower or making for one, it's to go in by the front or to search
// in vain.
pub spec fn heeds_collars(task: Task, plants: [Plant?]) -> Bool {
  if task is :approaching(job) | :working(job) and wears_collar(job.plot, plants) {
    job.visit is :enter | :miss(_)
  }
}

spec fn is_next_tick(job: Job, later: Job) -> Bool {
  later.elapsed == job.elapsed + 1 and Job { ..later, elapsed: job.elapsed } == job
}

spec fn turns_to_a_hole(job: Job, later: Job) -> Bool {
  job.visit is :cut(_) | :miss(_)
    and later.visit is :find(_, _)
    and later.plot == job.plot
    and later.elapsed == 0
}

// Whether work that's just starting is her plan for the flower as it is now, holes and all.
pub spec fn starts_by_looking(task: Task, bee: Bee, meadow: Meadow) -> Bool {
  if task is :working(job) and job.elapsed == 0 {
    meadow.flowers[job.plot] is some(blossom)
      and (job.visit == bee.plan(blossom, :left) or job.visit == bee.plan(blossom, :right))
  }
}

// Whether, if she's at work on a flower that has a hole, she's going in by the front or using a
// hole.
pub spec fn heeds_holes(task: Task, meadow: Meadow) -> Bool {
  if task is :working(job) and job.elapsed <= job.ticks {
    every side: Side {
      if meadow.has_hole(job.plot, side) { job.visit is :enter | :find(_, _) }
    }
  }
}

// The job whose time has just run out, if there is one.
pub spec fn finished(task: Task) -> Job? {
  if task is :working(job) and job.elapsed == job.ticks { job } else { none }
}

// Whether a bee has changed just as the job that she finished should change her, or else not at
// all.
pub spec fn is_changed_by(done: Job?, before: Guest, after: Guest) -> Bool {
  job = done else return after == before
  after.bee == before.bee.having_learned(job.visit, job.depth)
    and if job.visit == :enter {
      after.pollen == Pollen { plot: job.plot, depth: job.depth } and after.stolen == before.stolen
    } else {
      after.pollen == before.pollen and after.sipped == before.sipped
    }
}

pub spec fn finishes(task: Task, visit: Visit, plot: Plot) -> Bool {
  finished(task) is some(job) and job.visit == visit and job.plot == plot
}

// Whether one of these bees has just finished this visit at this plot.
pub spec fn any_finishes(foragers: [Forager], visit: Visit, plot: Plot) -> Bool {
  any forager in foragers { finishes(forager.task, visit, plot) }
}
