// One household's file.
import avatar { Avatar }
import icons { Icon }
import locale
import ../../src/account { Me }
import ../../src/history
import ../../src/households { Details }
import ../../src/lines
import ../../src/records { HouseholdId }
import ../../src/standing { Search }
import ../../src/tags { AnimalTag }
import ./animal_parts { AnimalLink, Portrait }
import ./availability_buttons { HouseholdAvailability }
import ./history_list { History }
import ./hold_dialogs { Step, StepDialog }
import ./household_forms { EditHouseholdDialog }
import ./household_parts { PhoneLink }
import ./layout { Shell }
import ./line_forms { AddLineForHousehold }
import ./line_lists { HouseholdLines }
import ./standing_parts { HoldDetails }

view HouseholdScreen(id: HouseholdId) at "/households/{id}" in Shell {
  live me = await Server.account.me()
  live file = await Server.households.file(id)
  live places = await Server.lines.for_household(id)
  live entries = await Server.history.of_household(id)
  live name = @file.details.name
  var is_editing = false
  var step: Step? = none

  <title>{@name}</title>
  <header>
    <div class="named file-heading">
      <Avatar name={@name}/>
      <hgroup><h1>{@name}</h1><p>"Entered {locale.moment_date(@file.entered)}"</p></hgroup>
    </div>
    <button on.click={@is_editing = true}><Icon name={icons.pencil}/>"Edit"</button>
    <HouseholdAvailability file={@file}/>
  </header>
  <div class="file">
    <div class="file-column">
      <SearchCard search={@file.search} me={@me} on.step={@step = value}/>
      <About details={@file.details}/>
    </div>
    <div class="file-column">
      if @file.is_looking {
        <section class="stack">
          <h2>"Waiting for"</h2>
          <HouseholdLines places={@places}/>
          <AddLineForHousehold household={id} places={@places}/>
        </section>
      }
      <History entries={@entries} subject={:household}/>
    </div>
  </div>
  <StepDialog step={edit @step}/>
  if @is_editing {
    <EditHouseholdDialog file={@file} on.close={@is_editing = false}/>
  }
}

view SearchCard(search: Search, me: Me, on.step: Step) {
  match search {
    :considering(hold) => <section class="card standing">
      <ChosenAnimal caption="Considering" animal={hold.animal}/>
      <HoldDetails hold={hold} me={me} on.step={on.step(value)}/>
    </section>
    :adopted(animal) => <section class="card standing">
      <ChosenAnimal caption="Adopted" animal={animal}/>
    </section>
    :withdrawn => <p class="alert">"This household is no longer looking."</p>
    :waiting | :in_no_line => {}
  }
}

view ChosenAnimal(caption: Str, animal: AnimalTag) {
  <div class="named">
    <Portrait animal={animal}/>
    <div><small>{caption}</small><h2><AnimalLink animal={animal}/></h2></div>
  </div>
}

view About(details: Details) {
  <section class="stack">
    <h2>"About"</h2>
    <dl class="facts">
      <dt>"Phone"</dt><dd><PhoneLink phone={details.phone}/></dd>
      if not details.email.is_blank() {
        <dt>"Email"</dt><dd><a href="mailto:{details.email}">{details.email}</a></dd>
      }
    </dl>
    if not details.notes.is_blank() { <p class="notes">{details.notes}</p> }
  </section>
}
