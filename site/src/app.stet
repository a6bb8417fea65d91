// The page.
import ./ui/bee_card { BeeCard }
import ./ui/figures { Figures, Heading }
import ./ui/session
import ./ui/stage { Stage }
import ./ui/toolbar { Toolbar }

view Page() {
  <main class="dark">
    <Stage/>
    <div class="top">
      <div class="corner">
        <Heading/>
        if session.watched is some(who) { <BeeCard who={who}/> }
      </div>
      <Figures/>
    </div>
    <Toolbar/>
  </main>
}
