// The page.
import ./ui/stage { Stage }

view Page() {
  <main><Stage/></main>
}
