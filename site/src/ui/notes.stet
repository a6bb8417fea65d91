// Field notes, which tell the summer's story as it happens.
import widgets/toasts
import ../life/milestones { Milestone }
import ../life/summer { Summer }
import ./session
import ./words

// It takes this many whole blossoms, and this many holed ones, for a note to compare them.
const fewest_to_compare = 5

live milestone_count = session.world.milestones.size
live last_summer = session.world.history.last()

// How many of this summer's milestones have been dealt with.
var told = 0

// At higher speeds the notes would come faster than anyone could read them.
task tell_milestones {
  restart on @milestone_count

  for milestone in session.world.milestones[min(@told, @milestone_count)..] {
    if session.pace == :easy { tell(milestone, session.world.year) }
  }

  @told = @milestone_count
}

task sum_up {
  restart on @last_summer

  if @last_summer is some(summer) and session.pace != :racing {
    toasts.show(summary(summer), duration: 9s)
  }
}

action tell(milestone: Milestone, year: Int) {
  overlap if running

  is_wanted = await toasts.show_with_button(story(milestone, year), "Watch her", duration: 7s)

  // A note stays while the pointer is on it, so her summer may be over by now.
  if is_wanted and session.world.year == year { session.watch(milestone.who) }
}

fn story(milestone: Milestone, year: Int) -> Text {
  (name, side) = (words.name_of(milestone.who, year), milestone.side.name)
  match milestone.kind {
    :first_hole => "{name} couldn't reach all the nectar, so she bit a hole on the {side}."
    :first_follower => "{name} has never cut a hole, but has found one on the {side}."
    :first_turncoat => "Even long-tongued {name} has tried a side door."
  }
}

fn summary(summer: Summer) -> Text {
  hand = if summer.hand() is some(side) { "A {side.name}-handed summer. " } else { "" }
  "{hand}Robbers took {summer.percent_stolen()}% of the nectar, and the flowers set {summer.seeds.with_noun("seed", "seeds")}.{comparison(summer)}"
}

fn comparison(summer: Summer) -> Text {
  deep = summer.accounts.first_where(account => account.shape == :deep) else return ""
  if min(deep.whole.blossoms, deep.holed.blossoms) < fewest_to_compare { return "" }
  " Whole deep blossoms set {words.seeds_each(deep.whole)} seeds each, and holed ones {words.seeds_each(deep.holed)}."
}

pub view Notes() { <toasts.ToastList label="Field notes"/> }
