// How time passes, and all that one tick may do.
part of world

pub fn World.run(edit self, ticks: Int) {
  // Nothing happens between one step and the next, so step's claims cover all that time does.
  claim identical(self, (old self).after_steps(ticks))

  for done in 0..ticks {
    invariant identical(self, (old self).after_steps(done))

    @step()
  }
}

spec fn World.after_steps(self, count: Int) -> World {
  if count <= 0 { self } else { @after_steps(count - 1).having_stepped() }
}

// A claim can't call `step`, so it calls this.
fn World.having_stepped(self) -> World {
  var world = copy self
  world.step()
  world
}

// The claims are grouped as the rules are in README.md, and each quotes the rule that it's behind.
fn World.step(edit self) {
  claim @tick == (old @tick + 1) % calendar.year

  // ## Nectar and pollen

  // "Side visits never pollinate." A flower only gains seed when a bee finishes going in by its
  // front.
  claim every plot: Plot {
    if @meadow.seed_count(plot) > (old @meadow).seed_count(plot) {
      conduct.any_finishes(@foragers, :enter, plot)
    }
  }

  // ## Holes

  // "A hole stays until its flower dies." It only dies once it has wilted.
  claim every plot: Plot {
    if old @meadow.flowers[plot] is not none and @meadow.flowers[plot] is none {
      old @plants[plot]?.stage == :wilting
    }
  }

  // "Holes come from cuts and snips." A living flower keeps its holes, and gains one just where a
  // bee finishes a cut.
  claim every plot: Plot {
    every side: Side {
      spec is_kept = (old @meadow).has_hole(plot, side) and @meadow.flowers[plot] is not none
      @meadow.has_hole(plot, side) == (is_kept or conduct.any_finishes(@foragers, :cut(side), plot))
    }
  }

  // ## Bees

  // "She never cuts a flower that has a hole," or searches it in vain, however new the hole is.
  claim every forager in @foragers { conduct.heeds_holes(forager.task, old @meadow) }

  // "Only a finished visit teaches her." Each bee spends a tick, and changes just as the visit that
  // she finishes should change her.
  claim if @tick > 0 {
    @foragers.size == old @foragers.size and every who, forager in @foragers {
      conduct.keeps_time((old @foragers)[who].task, forager.task, @plants, old @meadow)
        and conduct.is_changed_by(
          conduct.finished(forager.task),
          (old @meadow).guests[who],
          @meadow.guests[who],
        )
    }
  }

  // ## Plants and years

  // "A plant knows where it came from." None comes, goes or changes its shape or its origin until
  // the year turns.
  claim if @tick > 0 {
    every plot: Plot {
      @plants[plot]?.depth == old @plants[plot]?.depth
        and @plants[plot]?.origin == old @plants[plot]?.origin
    }
  }

  // "All the seed goes to the wind," and whatever comes of it lies there until spring.
  claim if @tick == calendar.seeds_fly { @seedlings == offspring_of(old @meadow.seeds, old @rng) }
  claim if @tick > calendar.seeds_fly { @seedlings == old @seedlings }

  // "Each spring grows from seed," and its bees are new.
  claim if @tick == 0 { is_next_spring(old self, @plants, @meadow) }

  // ## Sowing

  // "No seed comes up from when the seeds fly until the thaw."
  claim every plot: Plot {
    if @tick > calendar.seeds_fly and old @plants[plot]?.stage == :seed {
      @plants[plot]?.stage == :seed
    }
  }

  // ## Collars

  // "A collar shuts the side door." Whatever the bees are about, a collared plant's flower gains no
  // hole and loses no drop by the side. It only loses any as it dies, or to a bee who finishes
  // going in by its front.
  claim every plot: Plot {
    if old @plants[plot]?.has_collar == true {
      meadow.is_unrobbed(plot, old @meadow, @meadow)
        and (@meadow.nectar_at(plot) >= (old @meadow).nectar_at(plot)
          or @meadow.flowers[plot] is none
          or conduct.any_finishes(@foragers, :enter, plot))
    }
  }

  // "Robbers pass a collar by." No bee is robbing a collared flower, or is on her way to.
  claim every forager in @foragers { conduct.heeds_collars(forager.task, @plants) }

  // "A collar belongs to its plant." Time puts none on and takes none off until the year turns.
  claim if @tick > 0 {
    every plot: Plot { @plants[plot]?.has_collar == old @plants[plot]?.has_collar }
  }

  // ## Figures and accounts

  // "The books balance." The summer's account is written as the seeds fly, from all its blossoms
  // and the seedlings that came of them.
  claim if @tick == calendar.seeds_fly {
    @history.last() is some(summer)
      and summer.year == @year
      and every account in summer.accounts { account.is_true_of((old @meadow).dead, @seedlings) }
  }

  if @tick + 1 == calendar.seeds_fly { @go_to_seed() }
  if @tick + 1 == calendar.year { @thaw() } else { @tick += 1 }
  plant.grow_all(edit @plants, @tick, edit @meadow, edit @rng)

  @news.retain(outcome => 0 <= @tick - outcome.tick < news_ticks)
  outcomes = forager.step_all(edit @foragers, @tick, edit @plants, edit @meadow, edit @rng)
  for outcome in outcomes { @record(outcome) }
}

fn World.record(edit self, outcome: Outcome) {
  claim identical(self, World { ..old self, news: @news, holes: @holes, milestones: @milestones })

  @news.push(outcome)
  if outcome.visit is :cut(side) { @count_hole(side) }

  milestone = milestones.of(outcome, @meadow.guests[outcome.who].bee) else return
  if @milestones.all(earlier => earlier.kind != milestone.kind) { @milestones.push(milestone) }
}
