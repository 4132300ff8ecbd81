// Adding a household to a line, and taking it off.
import icons { Icon }
import text_search
import widgets/combobox { Option }
import ../../src/animals { AnimalFile }
import ../../src/households { HouseholdFile }
import ../../src/lines { ListedPlace }
import ../../src/records { AnimalId, HouseholdId }
import ./animal_parts { animal_label }
import ./dialogs
import ./household_parts { phone_label }

pub view AddHouseholdToLine(animal: AnimalId, places: [ListedPlace]) {
  var typed = ""
  live everyone = Server.households.list()
  live others = @everyone?.filter(file => not places.any(place => place.household.id == file.id))

  // allow(unchecked-edit): This form only adds a place.
  <form
    class="row add-to-line"
    on.submit={
      await Server.lines.join(animal, form)
      form.reset()
    }
  >
    <div>
      <combobox.SearchableSelect
        name="household"
        aria-label="Household to add"
        placeholder="Find a household by name or phone"
        required
        options={@others.map(files => matching(files.map(household_option), @typed))}
        on.search={@typed = value}
      />
    </div>
    <button>"Add to line"</button>
  </form>
}

pub view AddLineForHousehold(household: HouseholdId, places: [ListedPlace]) {
  var typed = ""
  live listed = Server.animals.list()
  live others = @listed?.filter(animal => not places.any(place => place.animal.id == animal.id))

  fn join(animal: AnimalId) { await Server.lines.join(animal, household) }

  // allow(unchecked-edit): This form only adds a place.
  <form
    class="row add-to-line"
    on.submit={
      await join(form)
      form.reset()
    }
  >
    <div>
      <combobox.SearchableSelect
        name="animal"
        aria-label="Animal to wait for"
        placeholder="Find an animal by name or breed"
        required
        options={@others.map(found => matching(found.map(animal_option), @typed))}
        on.search={@typed = value}
      />
    </div>
    <button>"Add to line"</button>
  </form>
}

// A form's field `animals`, for the lines that a household wants and isn't in yet.
pub view AnimalsField(already_in: [AnimalId] = []) {
  var typed = ""
  var chosen: List<Option> = []
  live listed = Server.animals.list()
  live others = @listed?.filter(animal => not already_in.has(animal.id))

  <fieldset name="animals" class="stack" style.--gap="0.375rem">
    <label for="wanted-animals">"Animals they'd like to meet"</label>
    <combobox.MultiSelect
      id="wanted-animals"
      name="animals"
      chosen={@chosen}
      options={@others.map(found => matching(found.map(animal_option), @typed))}
      on.search={@typed = value}
      on.change={@chosen = value}
    />

    // A form is only sent what was picked, and can't see the text beside it, so this stops it.
    if not @typed.is_blank() {
      <input
        type="hidden"
        name="animals"
        form-problem="Pick the animal from the list, or clear this text."
      />
    }
  </fieldset>
}

fn animal_option(animal: AnimalFile) -> Option {
  Option { value: Text(animal.id), label: animal_label(animal.profile) }
}

fn household_option(file: HouseholdFile) -> Option {
  Option { value: Text(file.id), label: "{file.details.name}, {phone_label(file.details.phone)}" }
}

fn matching(options: [Option], typed: Str) -> List<Option> {
  options
    .filter(it => text_search.contains(it.label, typed))
    .sorted_by(it => text_search.fold(it.label))
}

pub view LeaveLineButton(place: ListedPlace) {
  live label: Text = "Take {place.household.name} off {place.animal.name}'s line"

  <button
    class="ghost icon"
    aria-label={@label}
    data-tip="Take off this line"
    on.click={
      id = copy place.id
      detail = "If they're added again, they'll be at the back."
      if await dialogs.confirm("{@label}?", detail, "Take off the line") {
        await Server.lines.leave(id)
      }
    }
  >
    <Icon name={icons.x}/>
  </button>
}
