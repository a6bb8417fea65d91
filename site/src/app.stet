// The page.
import icons { Icon }
import ./ui/bee_card { BeeCard }
import ./ui/figures { Figures, Heading }
import ./ui/history { Almanac, Chart }
import ./ui/notes { Notes }
import ./ui/session
import ./ui/stage { Stage }
import ./ui/toolbar { Toolbar }

var shows_almanac = false

view Page() {
  <main class="dark">
    <Stage/>
    <div class="top">
      <div class="corner">
        <Heading/>
        if session.watched is some(who) { <BeeCard who={who}/> }
      </div>
      <div class="records">
        if not session.world.history.is_empty() {
          <button
            class="plain panel glance"
            aria-label="Open the chart"
            on.click={@shows_almanac = true}
          >
            <Chart/>
          </button>
        }
        <Figures/>
      </div>
    </div>
    <Toolbar>
      <button class="ghost" on.click={@shows_almanac = true}>
        <Icon name={icons.book_open}/><span>"Almanac"</span>
      </button>
    </Toolbar>
    <Notes/>
    if @shows_almanac { <Almanac on.close={@shows_almanac = false}/> }
  </main>
}
