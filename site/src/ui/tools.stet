// The viewer's tools, and what each would do.
import ../life/world { deep_seed, shallow_seed }
import ../rules/flower { Depth, Side }
import ../rules/meadow { Plot }

pub table Tool | label: Str    | hint: Str {
  watch        | "Watch"       | "Tap a bee to follow her and see what she has learned. Scroll or pinch to zoom."
  sow_shallow  | "Sow shallow" | "Tap or drag to sow open cups, which any tongue can empty."
  sow_deep     | "Sow deep"    | "Tap or drag to sow trumpets: rich, but too deep for a short tongue to empty."
  snip         | "Snip"        | "Tap one side of a flower to cut a hole, and see if the bees copy you."
  inspect      | "Inspect"     | "Tap a plant to see who has visited it, and what came of its seed."
}

// What a tool would do, if it were used where it's aimed.
pub type Aim =
  | watch(who: Size)
  | sow(plot: Plot, depth: Depth)
  | snip(plot: Plot, side: Side)
  | inspect(plot: Plot)

// Only Snip minds which side it's aimed at, and Watch is for bees alone.
pub fn Tool.aimed_at(self, plot: Plot, side: Side) -> Aim? {
  match self {
    :watch => none
    :sow_shallow => :sow(plot, shallow_seed)
    :sow_deep => :sow(plot, deep_seed)
    :snip => :snip(plot, side)
    :inspect => :inspect(plot)
  }
}
