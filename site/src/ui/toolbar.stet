// The bar along the bottom of the window. Its children go after the tools and the speeds.
import icons { Icon }
import ./session { Pace }
import ./tools { Tool }

pub view Toolbar(children: view()) {
  <footer class="toolbar">
    if session.card is not some(:bee(_)) { <p class="hint">{session.tool.hint}</p> }
    <div class="panel controls">
      <div class="segmented tools" role="group" aria-label="Tool">
        for tool in Tool.all {
          <button
            class="tool-{tool.name}"
            aria-pressed={session.tool == tool}
            on.click={session.take_up(tool)}
          >
            <Icon name={icon_of(tool)}/>
            <span>{tool.label}</span>
          </button>
        }
      </div>
      <div class="segmented speeds" role="group" aria-label="Speed">
        for pace in Pace.all {
          <button
            aria-label={pace.label}
            aria-pressed={session.pace == pace}
            on.click={session.set_pace(pace)}
          >
            if pace == :paused { <Icon name={icons.pause}/> } else { {pace.label} }
          </button>
        }
      </div>
      children()
    </div>
  </footer>
}

table icon_of(tool: Tool) -> icons.Drawing {
  :watch       => icons.eye
  :sow_shallow => icons.flower
  :sow_deep    => icons.flower_2
  :snip        => icons.scissors
  :inspect     => icons.search
}
