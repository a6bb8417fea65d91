// The summers that are over, as a chart and as a table.
import fields
import extra/data_table
import widgets/dialog
import ../life/summer { Summer }
import ../rules/meadow { plot_count }
import ./accounts { Accounts }
import ./session

// The chart has room for this many summers. It's as high as there are plots, and 300 wide.
const most_columns = 30
const fewest_columns = 10

// With more columns than this, there's only room to number every fifth year.
const most_labels = 15

// Each summer is a column of its plants, with a line across them for the share of nectar that was
// stolen, and a dot beneath for the side that the holes were on. The scales go round all that.
pub view Chart(has_scales: Bool = false) {
  live summers = session.world.history[max(session.world.history.size - most_columns, 0)..].list()
  live columns = max(@summers.size, fewest_columns)
  live width = 300.0 / F64(@columns)
  live thefts = List.filled_by(@summers.size, k => theft_points(@summers[k], k, @width))

  <svg
    class="chart"
    viewBox={if has_scales { "-16 -17 344 133" } else { "0 0 300 104" }}
    role="img"
    aria-label="A chart of the last {@summers.size.with_noun("summer", "summers")}"
  >
    for k, summer in @summers key summer.year {
      <Column summer={summer} x={F64(k) * @width} width={@width}/>
    }
    for k in @summers.size..@columns {
      <rect class="to-come" x={F64(k) * @width + 0.5} width={@width - 1.0} height={plot_count}/>
    }
    <polyline class="casing" points={@thefts.join(" ")}/>
    <polyline class="stolen" points={@thefts.join(" ")}/>
    if has_scales {
      <Scales years={@summers.map(summer => summer.year)} width={@width}/>
    }
  </svg>
}

// Plants go up the left, the share that was stolen up the right, and the years along the bottom.
view Scales(years: [Int], width: F64) {
  <g class="plants">
    <text x="-16" y="-9">"Plants"</text>
    for count in 0..=plot_count by 30 {
      <line x1="-2" x2="300" y1={plot_count - count} y2={plot_count - count}/>
      <text x="-4" y={plot_count - count + 3} text-anchor="end">"{count}"</text>
    }
  </g>
  <g class="stolen">
    <text x="328" y="-9" text-anchor="end">"Stolen"</text>
    for percent in 0..=100 by 50 {
      <text x="303" y={plot_count * (100 - percent) / 100 + 3}>"{percent}%"</text>
    }
  </g>
  <g class="years">
    for k, year in years key year {
      if years.size <= most_labels or year % 5 == 0 {
        <text x={(F64(k) + 0.5) * width} y="113" text-anchor="middle">"{year}"</text>
      }
    }
    <text x="328" y="113" text-anchor="end">"Year"</text>
  </g>
}

// The line is level across the middle of each column, so that even a single summer's shows.
fn theft_points(summer: Summer, column: Int, width: F64) -> Text {
  y = F64(plot_count * (100 - summer.percent_stolen())) / 100.0
  "{(F64(column) + 0.25) * width},{y} {(F64(column) + 0.75) * width},{y}"
}

view Column(summer: Summer, x: F64, width: F64) {
  deep_top = plot_count - summer.deep
  middling_top = deep_top - summer.middling

  <rect class="deep" x={x + 0.5} width={width - 1.0} y={deep_top} height={summer.deep}/>
  <rect class="middling" x={x + 0.5} width={width - 1.0} y={middling_top} height={summer.middling}/>
  <rect
    class="shallow"
    x={x + 0.5}
    width={width - 1.0}
    y={middling_top - summer.shallow}
    height={summer.shallow}
  />
  <circle class={summer.hand()?.name else "muted"} cx={x + width / 2.0} cy="98" r="3.5"/>
}

data Entry {
  year: Int,
  shallow: Int,
  middling: Int,
  deep: Int,
  short_bees: Int,
  stolen: Int,
  left: Int,
  right: Int,
  seeds: Int,
}

Entry is fields.Fields

fn entry_of(summer: Summer) -> Entry {
  Entry {
    year: summer.year,
    shallow: summer.shallow,
    middling: summer.middling,
    deep: summer.deep,
    short_bees: summer.short_bees,
    stolen: summer.percent_stolen(),
    left: summer.left_holes,
    right: summer.right_holes,
    seeds: summer.seeds,
  }
}

pub view Almanac(on.close) {
  live columns = [
    data_table.column("year", "Year", width: 72, numeric: true),
    data_table.column("shallow", "Shallow", width: 92, numeric: true),
    data_table.column("middling", "Middling", width: 96, numeric: true),
    data_table.column("deep", "Deep", width: 76, numeric: true),
    data_table.column("short_bees", "Short tongues", width: 130, numeric: true),
    data_table.column("stolen", "% stolen", width: 96, numeric: true),
    data_table.column("left", "Left holes", width: 104, numeric: true),
    data_table.column("right", "Right holes", width: 114, numeric: true),
    data_table.column("seeds", "Seeds", width: 82, numeric: true),
  ]
  live entries = session.world.history.reversed().map(entry_of)
  live table = data_table.table(@entries, entry => "{entry.year}", @columns, is_paged: false)

  <dialog.Dialog class="almanac" aria-label="Almanac" on.close={on.close()}>
    <h2>"Almanac"</h2>
    <div class="pages" role="group" aria-label="Past summers" tabindex="0">
      if @entries.is_empty() {
        <p>"Each summer is written here when its seeds fly. Try 10× to see a few go by."</p>
      } else {
        <div>
          <Chart has_scales={true}/>
          <p class="muted">
            "Each column is a summer's "
            <b class="shallow">"shallow"</b> ", "
            <b class="middling">"middling"</b>
            " and " <b class="deep">"deep"</b> " plants. The " <b class="stolen">"line"</b>
            " is the share of nectar that was stolen, and a dot shows whether most holes were on the "
            <b class="left">"left"</b> " or the " <b class="right">"right"</b> "."
          </p>
        </div>
        <Accounts summers={session.world.history}/>
        <data_table.Table
          class="summers"
          table={@table}
          label="Summers"
          cards={false}
          style.max-height="max(28vh, 10rem)"
        />
      }
    </div>
    <footer><button class="primary" on.click={on.close()}>"Close"</button></footer>
  </dialog.Dialog>
}
