// What's in the mind of the bee who's being watched.
import icons { Icon }
import ../life/calendar
import ../life/colony
import ../life/world { deep_seed }
import ../rules/bee { Bee, max_lean }
import ../rules/habits { Habit, Method, mastery }
import ./session
import ./words

// A bar is full at this many seconds.
const longest_time: F32 = 6

pub view BeeCard(who: Size) {
  live guest = session.world.meadow.guests[who]
  live doing = words.doing(session.world.foragers[who].task)
  live choice = habits.choose(@guest.bee.tongue, @guest.bee.times(), deep_seed)

  <aside class="panel bee-card" aria-label="The bee you're watching">
    <header>
      <h2>{words.name_of(who, session.world.year)}</h2>
      <span class="tongue muted">
        "{colony.of(@guest.bee).name} tongue, {@guest.bee.tongue} mm"
      </span>
      <button class="ghost icon small" aria-label="Stop watching" on.click={session.close_card()}>
        <Icon name={icons.x}/>
      </button>
    </header>
    <div class="mind" role="group" aria-label="What she knows" tabindex="0">
      <p class="doing">{@doing}</p>
      <p class="caption"><span>"Time she remembers"</span><span>"Practice"</span></p>
      for method in Method.all {
        <Memory method={method} habit={@guest.bee.habit(method)} is_chosen={method == @choice}/>
      }
      <p class="choice">
        "At a deep flower she'd choose " <strong>{words.label_of(@choice).lower_ascii()}</strong>"."
      </p>
      <Leaning bee={@guest.bee}/>
      <p class="drops muted">"Drops: {@guest.sipped} by the front, {@guest.stolen} by the side"</p>
    </div>
  </aside>
}

view Memory(method: Method, habit: Habit, is_chosen: Bool) {
  live seconds = calendar.seconds(habit.remembered)

  <div class="memory" class.chosen={is_chosen}>
    <span>{words.label_of(method)}</span>
    <span class="track"><span style.width="{min(@seconds / longest_time, 1) * 100}%"></span></span>
    <span class="number">"{F64(@seconds).to_fixed(1)} s"</span>
    <span class="pips" role="img" aria-label="Practice {habit.practice} of {mastery}">
      for pip in 0..mastery { <i class.lit={pip < habit.practice}></i> }
    </span>
  </div>
}

// A row of lamps that light from the middle toward her favorite side.
view Leaning(bee: Bee) {
  <div class="leaning">
    <span>
      match bee.favorite_side() {
        some(side) => "Favors the {side.name}"
        none => "No favorite side yet"
      }
    </span>
    <span class="pips" aria-hidden="true">
      for step in -max_lean..=max_lean {
        <i
          class.left={bee.lean <= step < 0}
          class.lit={step == 0}
          class.right={0 < step <= bee.lean}
        ></i>
      }
    </span>
  </div>
}
