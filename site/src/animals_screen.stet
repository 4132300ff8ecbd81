// The table of animals.
import fields
import icons { Icon }
import extra/data_table { DataTable, FilterOption }
import ../../src/animals { AnimalFile }
import ../../src/records { Species }
import ./animal_forms { NewAnimalDialog }
import ./animal_parts { Portrait, describe, household_named, species_label, standing_badge }
import ./era_tabs { EraTabs }
import ./layout { Shell }

data Row {
  id: Text,
  name: Text,
  about: Text,
  species: Species,
  kennel: Text,
  line_size: Int,
  status: Text,
  household: Text,
}

Row is fields.Fields

fn row_for(animal: AnimalFile) -> Row {
  profile = animal.profile
  Row {
    id: Text(animal.id),
    name: profile.name,
    about: describe(profile),
    species: profile.species,
    kennel: profile.kennel,
    line_size: animal.line_size,
    status: standing_badge(animal.standing).0,
    household: household_named(animal.standing),
  }
}

view AnimalsScreen(edit past: Bool = false) at "/animals" in Shell {
  live listed = await Server.animals.list(@past)
  live files = Map.of(@listed, file => (Text(file.id), file))
  live table =
    data_table.table(@listed.map(row_for), row => row.id, columns(), default_sort: "name")
  var is_adding = false

  <title>"Animals"</title>
  <header>
    <h1>"Animals"</h1>
    <button class="primary" on.click={@is_adding = true}>
      <Icon name={icons.plus}/>"Add an animal"
    </button>
  </header>
  <EraTabs past={edit @past} current_label="At the shelter" past_label="Adopted or gone">
    <DataTable table={@table} label="Animals" empty="No animals here yet.">
      view cell(row, field) {
        file = @files.get(row.id) else return
        match field {
          "name" => <div class="named">
            <Portrait animal={file.tag}/>
            <div>
              <a class="name row-link" href="/animals/{row.id}">{row.name}</a>
              <small>{row.about}</small>
            </div>
          </div>
          "species" => "{species_label(row.species)}"
          "status" => <span class="badge {standing_badge(file.standing).1}">{row.status}</span>
          else => "{@table.cell_text(row, field)}"
        }
      }
    </DataTable>
  </EraTabs>
  if @is_adding { <NewAnimalDialog on.close={@is_adding = false}/> }
}

fn columns() -> List<data_table.Column> {
  species = Species.all.map(it => FilterOption { value: it.name, label: species_label(it) })
  [
    data_table.column("name", "Animal", also_shows: ["about"]),
    data_table.column("species", "Species", options: species, cell_class: "wide-only"),
    data_table.column("kennel", "Kennel"),
    data_table.column("status", "Status", filter: true),
    data_table.column("household", "Household"),
    data_table.column("line_size", "In line"),
  ]
}
