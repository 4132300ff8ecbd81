// The table of households.
import avatar { Avatar }
import fields
import icons { Icon }
import locale
import extra/data_table { DataTable }
import ../../src/households { HouseholdFile }
import ./household_forms { NewHouseholdDialog }
import ./layout { Shell }

data Row { id: Text, name: Text, phone: Text, entered: Moment }

Row is fields.Fields

fn row_for(file: HouseholdFile) -> Row {
  Row {
    id: Text(file.id),
    name: file.details.name,
    phone: file.details.phone,
    entered: file.entered,
  }
}

view HouseholdsScreen() at "/households" in Shell {
  live listed = await Server.households.list()
  live table =
    data_table.table(@listed.map(row_for), row => row.id, columns(), default_sort: "name")
  var is_adding = false

  <title>"Households"</title>
  <header>
    <h1>"Households"</h1>
    <button class="primary" on.click={@is_adding = true}>
      <Icon name={icons.plus}/>"Add a household"
    </button>
  </header>
  <DataTable table={@table} label="Households" empty="No households here yet.">
    view cell(row, field) {
      match field {
        "name" => <div class="named">
          <Avatar name={row.name}/>
          <div>
            <a class="name row-link" href="/households/{row.id}">{row.name}</a>
            <small>{row.phone}</small>
          </div>
        </div>
        "entered" => "{locale.moment_date(row.entered)}"
        else => "{@table.cell_text(row, field)}"
      }
    }
  </DataTable>
  if @is_adding { <NewHouseholdDialog on.close={@is_adding = false}/> }
}

fn columns() -> List<data_table.Column> {
  [
    data_table.column("name", "Household", also_shows: ["phone"]),
    data_table.column("entered", "Entered"),
  ]
}
