// The plant on the plot that's being inspected, and how its summer has gone.
import icons { Icon }
import ../life/biography { Biography }
import ../life/calendar
import ../rules/flower { Flower, Maker, Shape, Side, Traffic, shape_of }
import ../rules/meadow { Plot }
import ./session
import ./words

table title_of(shape: Shape) -> Str {
  :shallow  => "Shallow plant"
  :middling => "Middling plant"
  :deep     => "Deep plant"
}

pub view PlantCard(plot: Plot) {
  live plant = session.world.plants[plot]
  live is_waiting = @plant?.waits_for_spring(session.world.tick) == true
  live blossom = session.world.meadow.flowers[plot]
  live life = session.world.biography(plot)
  live have_seeds_flown = session.world.tick >= calendar.seeds_fly
  live seed = session.world.seed_on(plot)

  <aside class="panel plant-card" aria-label="The plant you're inspecting">
    <header>
      if @plant is some(plant) {
        <h2>{title_of(shape_of(plant.depth))}</h2>
        <span class="depth muted">"{plant.depth} mm"</span>
        if session.world.can_collar(plot) {
          <button class="small" aria-pressed={plant.has_collar} on.click={session.toggle_collar()}>
            "Collar"
          </button>
        }
      } else {
        <h2>"Bare ground"</h2>
      }
      <button class="ghost icon small" aria-label="Stop inspecting" on.click={session.close_card()}>
        <Icon name={icons.x}/>
      </button>
    </header>
    <div class="story" role="group" aria-label="Its story" tabindex="0">
      if @plant?.has_collar == true { <p class="collar">"Collared, so it can't be robbed"</p> }
      if @plant is some(plant) { <p class="origin">{words.origin_of(plant.origin)}</p> }
      <dl>
        if @blossom is some(blossom) { <Blossom blossom={blossom}/> }
        if @life is some(life) { <Life life={life} have_seeds_flown={@have_seeds_flown}/> }
      </dl>
      if @is_waiting {
        <p class="waiting">"This seed is waiting for spring."</p>
      } else if @seed is some(:wild(seedling)) {
        <p class="waiting">
          "Here {words.a_depth(seedling.depth)} seed is waiting for spring. You can collar it then."
        </p>
      } else if @plant is none {
        <p class="muted">"Sow here, or wait for the wind to bring a seed."</p>
      }
    </div>
  </aside>
}

view Blossom(blossom: Flower) {
  <dt>"Blossom"</dt>
  <dd class="blossom">
    <p>
      "{blossom.nectar.with_noun("drop", "drops")} and {blossom.fathers.size.with_noun("seed", "seeds")}"
    </p>
    for side in Side.all {
      maker = blossom.maker_of(side) else continue
      <p>
        "A hole on the "
        <b class={side.name}>{side.name}</b>
        " by {name_of(maker, session.world.year)}"
      </p>
    }
    if not blossom.is_holed() { <p>"No holes"</p> }
  </dd>
}

fn name_of(maker: Maker, year: Int) -> Text {
  if maker is :bee(who) { words.name_of(who, year) } else { "you" }
}

view Life(life: Biography, have_seeds_flown: Bool) {
  <dt>"Summer"</dt>
  <dd class="summer">
    <p>{life.seeds.with_noun("seed", "seeds")}</p>
    <p>"{traffic_of(life.by_front)} by the " <b class="sipped">"front"</b></p>
    <p>"{traffic_of(life.by_side)} by the " <b class="stolen">"side"</b></p>
  </dd>
  if have_seeds_flown {
    <dt>"Its seed"</dt>
    <dd class="seedlings">
      if life.seedlings.is_empty() {
        "No seedlings"
      } else {
        "{life.seedlings.size.with_noun("seedling", "seedlings")}, ringed in "
        <b class="seedling">"green"</b>
      }
    </dd>
  }
}

fn traffic_of(route: Traffic) -> Text {
  "{route.visits.with_noun("visit", "visits")} and {route.drops.with_noun("drop", "drops")}"
}
