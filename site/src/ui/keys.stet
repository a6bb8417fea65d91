// The keyboard's shortcuts.
import widgets/shortcuts { Command }
import ../rules/heredity
import ./aim { Tool }
import ./session

pub type Order = take_up(Tool) | next_bee | stop_watching | pause | faster

pub const commands: List<Command<Order>> = [
  Command { id: :take_up(:watch), label: "Watch", keys: "1" },
  Command { id: :take_up(:sow_shallow), label: "Sow shallow", keys: "2" },
  Command { id: :take_up(:sow_deep), label: "Sow deep", keys: "3" },
  Command { id: :take_up(:snip), label: "Snip", keys: "4" },
  Command { id: :next_bee, label: "Watch the next bee", keys: "b" },
  Command { id: :stop_watching, label: "Stop watching", keys: "escape" },
  Command { id: :pause, label: "Pause or go on", keys: "p" },
  Command { id: :faster, label: "Next speed", keys: "f" },
]

var listener = shortcuts.Listener()

pub fn press(event: KeyEvent) {
  order = @listener.press(event, commands) else return
  match order {
    :take_up(tool) => session.take_up(tool)
    :next_bee => session.watch(session.watched.map(who => (who + 1) % heredity.bee_count) else 0)
    :stop_watching => session.stop_watching()
    :pause => session.set_pace(if session.pace == :paused { :easy } else { :paused })
    :faster => session.set_pace(faster(session.pace))
  }
}

table faster(pace: session.Pace) -> session.Pace {
  :easy  => :brisk
  :brisk => :racing
  else   => :easy
}
