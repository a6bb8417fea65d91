// What the tests of the world share, with each other and with the page's.
import ../rules/bee { Visit }
import ../rules/meadow { Plot, plot_count }
import ./calendar
import ./forager { Job, Task }
import ./world { World }

// In seed 7's first year, the back row ends with a 13 mm plant, and the front row with bare ground.
pub const back_right = 18
pub const front_left = 78
pub const front_right = 89

pub fn plots_where(is_apt: fn(Plot) -> Bool) -> List<Plot> {
  List.filled_by(plot_count, plot => Plot(plot)).filter(is_apt)
}

// `tick` counts from this year's thaw.
pub fn run_until(edit world: World, tick: Int) { world.run(tick - world.tick) }

// The first plot, of those from this one on, whose blossom is 13 mm deep, is whole, and has set
// four seeds.
pub fn four_seeds(world: World, from: Plot = 0) -> Plot? {
  plots_where(
    plot => plot >= from
      and world.meadow.flowers[plot] is some(blossom)
      and blossom.depth == 13
      and blossom.fathers.size == 4
      and not blossom.is_holed()
  ).first()
}

// How far a bee has got with a visit.
pub type Moment = on_her_way | just_landed | at_work | about_to_finish

fn is_at(moment: Moment, task: Task) -> Bool {
  :working(job) = task else return moment == :on_her_way
  match moment {
    :on_her_way => false
    :just_landed => job.elapsed == 0
    :at_work => job.elapsed == 10
    :about_to_finish => job.elapsed == job.ticks - 1
  }
}

// Runs until some bee is at this moment of such a visit, and returns her number and her job.
pub fn await_bee(edit world: World, moment: Moment, is_wanted: fn(Visit) -> Bool) -> (Size, Job) {
  while world.tick < calendar.autumn_begins {
    for forager in world.foragers {
      if forager.job() is some(job) and is_wanted(job.visit) and is_at(moment, forager.task) {
        return (forager.who, job)
      }
    }

    world.run(1)
  }

  panic("no bee did that all summer")
}
