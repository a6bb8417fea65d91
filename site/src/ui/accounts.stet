// One summer's account, which the viewer chooses from those in the almanac.
import fields
import extra/data_table
import ../life/account { Account }
import ../life/summer { Summer }
import ./words

// A line of the account. The shapes go across, so that it all fits on a phone.
table Line    | label: Str {
  whole       | "Whole blossoms"
  whole_seeds | "Seeds they set"
  whole_each  | "Seeds per blossom"
  holed       | "Holed blossoms"
  holed_seeds | "Seeds they set"
  holed_each  | "Seeds per blossom"
  sipped      | "Drops by the front"
  stolen      | "Drops by the side"
  eaten       | "Seeds the weevil ate"
  crowded_out | "Seeds crowded out"
  seedlings   | "Seedlings"
}

fn Line.figure(self, account: Account) -> Text {
  match self {
    :whole => "{account.whole.blossoms}"
    :whole_seeds => "{account.whole.seeds}"
    :whole_each => words.seeds_each(account.whole)
    :holed => "{account.holed.blossoms}"
    :holed_seeds => "{account.holed.seeds}"
    :holed_each => words.seeds_each(account.holed)
    :sipped => "{account.sipped}"
    :stolen => "{account.stolen}"
    :eaten => "{account.eaten}"
    :crowded_out => "{account.crowded_out}"
    :seedlings => "{account.seedlings}"
  }
}

data Entry { id: Text, label: Text, shallow: Text, middling: Text, deep: Text }

Entry is fields.Fields

fn entry_of(line: Line, summer: Summer) -> Entry {
  [shallow, middling, deep] = summer.accounts.map(account => line.figure(account))
    else panic("a summer that's over has an account for each shape")
  Entry { id: line.name, label: line.label, shallow, middling, deep }
}

// The year goes on behind the almanac. It stays at the summer that's being read until that is
// forgotten, and then shows the oldest.
pub view Accounts(summers: [Summer]) {
  var year = summers.last()?.year else 1
  live summer = summers.first_where(kept => kept.year >= @year)
  live entries = @summer.map(chosen => Line.all.map(line => entry_of(line, chosen)))
  live columns = [
    data_table.column("label", "Shape", sortable: false),
    data_table.column("shallow", "Shallow", sortable: false, numeric: true),
    data_table.column("middling", "Middling", sortable: false, numeric: true),
    data_table.column("deep", "Deep", sortable: false, numeric: true),
  ]
  live table = data_table.table(@entries, entry => entry.id, @columns)

  <section class="account">
    <label>
      "Account of"
      <select value={@summer?.year else @year} on.change={@year = value}>
        for kept in summers.reversed() key kept.year {
          <option value={kept.year}>"Year {kept.year}"</option>
        }
      </select>
    </label>
    <data_table.Table table={@table} label="Account" cards={false}/>
  </section>
}
