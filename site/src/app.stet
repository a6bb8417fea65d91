// The page.
import ./ui/stage { Stage }
import ./ui/toolbar { Toolbar }

view Page() {
  <main class="dark">
    <Stage/>
    <Toolbar/>
  </main>
}
