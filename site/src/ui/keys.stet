// The keyboard's shortcuts.
import widgets/shortcuts { Command }
import ../rules/heredity
import ./cursor { Arrow }
import ./session
import ./stage
import ./tools { Tool }

const zoom_step = 1.25

pub type Order =
  | take_up(Tool)
  | move(Arrow)
  | use_tool
  | collar
  | zoom_in
  | zoom_out
  | next_bee
  | close_card
  | pause
  | faster

pub const commands: List<Command<Order>> = [
  Command { id: :take_up(:watch), label: "Watch", keys: "1" },
  Command { id: :take_up(:sow_shallow), label: "Sow shallow", keys: "2" },
  Command { id: :take_up(:sow_deep), label: "Sow deep", keys: "3" },
  Command { id: :take_up(:snip), label: "Snip", keys: "4" },
  Command { id: :take_up(:inspect), label: "Inspect", keys: "5" },
  Command { id: :move(:left), label: "Aim or look left", keys: "left" },
  Command { id: :move(:right), label: "Aim or look right", keys: "right" },
  Command { id: :move(:up), label: "Aim or look up", keys: "up" },
  Command { id: :move(:down), label: "Aim or look down", keys: "down" },
  Command { id: :use_tool, label: "Sow, snip or inspect where you've aimed", keys: "u" },
  Command { id: :collar, label: "Put a collar on the card's plant, or take it off", keys: "c" },
  Command { id: :zoom_in, label: "Zoom in", keys: "=" },
  Command { id: :zoom_out, label: "Zoom out", keys: "-" },
  Command { id: :next_bee, label: "Watch the next bee", keys: "b" },
  Command { id: :close_card, label: "Close a bee's or a plant's card", keys: "escape" },
  Command { id: :pause, label: "Pause or go on", keys: "p" },
  Command { id: :faster, label: "Next speed", keys: "f" },
]

var listener = shortcuts.Listener()

pub fn press(event: KeyEvent) {
  order = @listener.press(event, commands) else return
  match order {
    :take_up(tool) => session.take_up(tool)
    :move(arrow) => stage.press_arrow(arrow)
    :use_tool => stage.use_tool_at_cursor()
    :collar => session.toggle_collar()
    :zoom_in => stage.zoom(zoom_step)
    :zoom_out => stage.zoom(1.0 / zoom_step)
    :next_bee => session.watch(next_bee())
    :close_card => session.close_card()
    :pause => session.set_pace(if session.pace == :paused { :easy } else { :paused })
    :faster => session.set_pace(faster(session.pace))
  }
}

fn next_bee() -> Size {
  if session.card is some(:bee(who)) { (who + 1) % heredity.bee_count } else { 0 }
}

table faster(pace: session.Pace) -> session.Pace {
  :easy  => :brisk
  :brisk => :racing
  else   => :easy
}
