// Where the keyboard is aiming a tool. The arrow keys step it from plot to plot.
import shading { Vec2 }
import ../life/layout
import ../rules/flower { Side }
import ../rules/meadow { Plot, plot_count }
import ./tools { Aim, Tool }

pub table Arrow | columns: Int | rows: Int {
  left          | -1           | 0
  right         | 1            | 0
  up            | 0            | -1
  down          | 0            | 1
}

pub data Cursor { plot: Plot, side: Side = :left }

pub fn Cursor.place(self) -> Vec2 { layout.spots[@plot].base }

pub fn Cursor.aim(self, tool: Tool) -> Aim? { tool.aimed_at(@plot, @side) }

// It stops at the meadow's edges. The scissors also stop at each side of a flower.
pub fn Cursor.moved(self, arrow: Arrow, tool: Tool) -> Cursor {
  row = layout.spots[@plot].row
  if arrow.rows != 0 {
    nearest = List
      .filled_by(plot_count, plot => plot)
      .filter(plot => layout.spots[plot].row == row + arrow.rows)
      .min_by(plot => (layout.spots[plot].base.x - @place().x).abs())
    return Cursor { ..self, plot: nearest else @plot }
  }

  ahead: Side = if arrow == :left { :left } else { :right }
  if tool == :snip and @side != ahead { return Cursor { ..self, side: ahead } }

  next = Plot.of(@plot + arrow.columns) else return self
  if layout.spots[next].row == row { Cursor { plot: next, side: ahead.opposite() } } else { self }
}
