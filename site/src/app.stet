// The page: the meadow fills the window, and the panels float over it.
import icons { Icon }
import ./ui/almanac { Almanac, Chart }
import ./ui/bee_card { BeeCard }
import ./ui/figures { Figures, Heading }
import ./ui/guide { Guide }
import ./ui/keys
import ./ui/notes { Notes }
import ./ui/plant_card { PlantCard }
import ./ui/session
import ./ui/stage { Stage }
import ./ui/toolbar { Toolbar }

type Book = almanac | guide

var open_book: Book? = none

view Page() {
  <main class="dark" class.with-card={session.card is not none} on.keydown={keys.press(event)}>
    <Stage/>
    <Panels/>
    <Toolbar>
      <button class="ghost" on.click={@open_book = :almanac}>
        <Icon name={icons.book_open}/>"Almanac"
      </button>
      <button class="ghost" on.click={@open_book = :guide}><Icon name={icons.info}/>"Guide"</button>
    </Toolbar>
    <Notes/>
    if @open_book == :almanac { <Almanac on.close={@open_book = none}/> }
    if @open_book == :guide { <Guide on.close={@open_book = none}/> }
  </main>
}

view Panels() {
  <div class="top">
    <div class="corner">
      <Heading/>
      match session.card {
        some(:bee(who)) => <BeeCard who={who}/>
        some(:plant(plot)) => <PlantCard plot={plot}/>
        none => {}
      }
    </div>
    <div class="records">
      if not session.world.history.is_empty() {
        <button
          class="plain panel glance"
          aria-label="Open the chart"
          on.click={@open_book = :almanac}
        >
          <Chart/>
        </button>
      }
      <Figures/>
    </div>
  </div>
}
