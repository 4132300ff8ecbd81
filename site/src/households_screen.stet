// The table of households.
import avatar { Avatar }
import fields
import icons { Icon }
import locale
import extra/data_table { DataTable }
import ../../src/households { HouseholdFile }
import ./era_tabs { EraTabs }
import ./household_forms { NewHouseholdDialog }
import ./household_parts { PhoneText, search_badge }
import ./layout { Shell }

data Row {
  id: Text,
  name: Text,
  phone: Text,
  entered: Moment,
  status: Text,
  animal: Text,
  lines: Text,
}

Row is fields.Fields

fn row_for(file: HouseholdFile) -> Row {
  Row {
    id: Text(file.id),
    name: file.details.name,
    phone: file.details.phone,
    entered: file.entered,
    status: search_badge(file.search).0,
    animal: match file.search {
      :considering(hold) => hold.animal.name
      :adopted(animal) => animal.name
      else => ""
    },
    lines: file.waiting_for.join(", "),
  }
}

view HouseholdsScreen(edit past: Bool = false) at "/households" in Shell {
  live listed = await Server.households.list(@past)
  live files = Map.of(@listed, file => (Text(file.id), file))
  live table =
    data_table.table(@listed.map(row_for), row => row.id, columns(), default_sort: "name")
  var is_adding = false

  <title>"Households"</title>
  <header>
    <h1>"Households"</h1>
    <button class="primary" on.click={@is_adding = true}>
      <Icon name={icons.plus}/>"Add a household"
    </button>
  </header>
  <EraTabs past={edit @past} current_label="Looking" past_label="No longer looking">
    <DataTable table={@table} label="Households" empty="No households here yet.">
      view cell(row, field) {
        file = @files.get(row.id) else return
        match field {
          "name" => <div class="named">
            <Avatar name={row.name}/>
            <div>
              <a class="name row-link" href="/households/{row.id}">{row.name}</a>
              <small><PhoneText phone={row.phone}/></small>
            </div>
          </div>
          "status" => <span class="badge {search_badge(file.search).1}">
            "{row.status} {row.animal}"
          </span>
          "entered" => "{locale.moment_date(row.entered)}"
          else => "{@table.cell_text(row, field)}"
        }
      }
    </DataTable>
  </EraTabs>
  if @is_adding { <NewHouseholdDialog on.close={@is_adding = false}/> }
}

fn columns() -> List<data_table.Column> {
  [
    data_table.column("name", "Household", also_shows: ["phone"]),
    data_table.column("status", "Status", filter: true, also_shows: ["animal"]),
    data_table.column("lines", "In line for", cell_class: "wrap"),
    data_table.column("entered", "Entered"),
  ]
}
