// The record of each time that an offer went past a household.
import fields
import locale
import extra/data_table { DataTable }
import ../../src/skips { ShownSkip }

data Row {
  id: Text,
  at: Moment,
  household_id: Text,
  household: Text,
  animal_id: Text,
  animal: Text,
  position: Int,
  why: Text,
  offered_to: Text,
  counselor: Text,
  sequel: Text,
}

Row is fields.Fields

fn row_for(skip: ShownSkip) -> Row {
  Row {
    id: skip.id,
    at: skip.at,
    household_id: Text(skip.household.id),
    household: skip.household.name,
    animal_id: Text(skip.animal.id),
    animal: skip.animal.name,
    position: skip.position,
    why: "Was considering {skip.considering.name}",
    offered_to: skip.offered_to.name,
    counselor: skip.counselor,
    sequel: match skip.sequel {
      :in_line(position) => "No. {position} in line"
      :holding => "Has the hold"
      :adopted_it => "Adopted {skip.animal.name}"
      :adopted_another => "Adopted another animal"
      :missed_out => "{skip.animal.name} went to another home"
      :not_in_line => "No longer in line"
    },
  }
}

pub view SkipTable(skips: [ShownSkip]) {
  live table = data_table.table(skips.map(row_for), row => row.id, columns(), default_sort: "-at")

  <DataTable table={@table} label="Skips" empty="No offer has gone past anyone yet.">
    view cell(row, field) {
      match field {
        "household" => <a class="name" href="/households/{row.household_id}">{row.household}</a>
        "animal" => <div class="captioned">
          <a class="name" href="/animals/{row.animal_id}">{row.animal}</a>
          <small>" while No. {row.position}"</small>
        </div>
        "offered_to" => <div class="captioned">
          {row.offered_to} <small>" by {row.counselor}"</small>
        </div>
        "at" => "{locale.date_time(row.at)}"
        else => "{@table.cell_text(row, field)}"
      }
    }
  </DataTable>
}

fn columns() -> List<data_table.Column> {
  [
    data_table.column("household", "Household"),
    data_table.column("animal", "Skipped for"),
    data_table.column("why", "Why"),
    data_table.column("offered_to", "Offered to", also_shows: ["counselor"]),
    data_table.column("at", "When"),
    data_table.column("sequel", "Today"),
  ]
}
