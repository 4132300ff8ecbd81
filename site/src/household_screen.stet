// One household's file.
import avatar { Avatar }
import icons { Icon }
import locale
import ../../src/households { Details }
import ../../src/lines
import ../../src/records { HouseholdId }
import ./household_forms { EditHouseholdDialog }
import ./household_parts { PhoneLink }
import ./layout { Shell }
import ./line_forms { AddLineForHousehold }
import ./line_lists { HouseholdLines }

view HouseholdScreen(id: HouseholdId) at "/households/{id}" in Shell {
  live file = await Server.households.file(id)
  live places = await Server.lines.for_household(id)
  live name = @file.details.name
  var is_editing = false

  <title>{@name}</title>
  <header>
    <div class="named file-heading">
      <Avatar name={@name}/>
      <hgroup><h1>{@name}</h1><p>"Entered {locale.moment_date(@file.entered)}"</p></hgroup>
    </div>
    <button on.click={@is_editing = true}><Icon name={icons.pencil}/>"Edit"</button>
  </header>
  <div class="columns">
    <section class="wide stack">
      <h2>"Waiting for"</h2>
      <HouseholdLines places={@places}/>
      <AddLineForHousehold household={id} places={@places}/>
    </section>
    <About details={@file.details}/>
  </div>
  if @is_editing {
    <EditHouseholdDialog file={@file} on.close={@is_editing = false}/>
  }
}

view About(details: Details) {
  <section class="stack">
    <h2>"About"</h2>
    <dl class="facts">
      <dt>"Phone"</dt><dd><PhoneLink phone={details.phone}/></dd>
      if not details.email.is_blank() {
        <dt>"Email"</dt><dd><a href="mailto:{details.email}">{details.email}</a></dd>
      }
    </dl>
    if not details.notes.is_blank() { <p class="notes">{details.notes}</p> }
  </section>
}
