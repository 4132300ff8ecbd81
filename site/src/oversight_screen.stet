// What a supervisor watches: the holds that have stalled, and the households that get skipped.
import avatar { Avatar }
import ../../src/account
import ../../src/animals
import ../../src/lines { ListedPlace }
import ../../src/skips
import ./animal_parts { AnimalLink }
import ./board_screen { CardGroup }
import ./hold_dialogs { Step, StepDialog }
import ./household_parts { HouseholdLink }
import ./layout { Shell }
import ./skip_table { SkipTable }

view OversightScreen() at "/oversight" in Shell {
  live me = await Server.account.me()
  live record = await Server.skips.list()
  live skipped_now = await Server.skips.at_present()
  live listed = await Server.animals.list()
  live stalled = @listed.filter(file => file.standing is :on_hold(hold) and hold.is_stalled)
  var step: Step? = none

  <title>"Oversight"</title>
  <header>
    <hgroup><h1>"Oversight"</h1><p>"A skipped household keeps its place in line."</p></hgroup>
  </header>
  <dl class="stats">
    <div><dt>"Holds"</dt><dd>{@listed.count(file => file.standing is :on_hold(_))}</dd></div>
    <div><dt>"Stalled"</dt><dd class.danger={not @stalled.is_empty()}>{@stalled.size}</dd></div>
    <div>
      <dt>"Households being skipped"</dt>
      <dd>{Set.of(@skipped_now.map(place => place.household.id)).size}</dd>
    </div>
    <div><dt>"Skips on record"</dt><dd>{@record.size}</dd></div>
  </dl>
  <CardGroup id="stalled" title="Stalled holds" files={@stalled} me={@me} on.step={@step = value}/>
  <section class="stack" id="skipped-now">
    <h2>"Being skipped now"</h2>
    if @skipped_now.is_empty() {
      <p class="muted">"Nobody is being skipped."</p>
    } else {
      <ul class="list">
        for place in @skipped_now key place.id { <SkippedPlace place={place}/> }
      </ul>
    }
  </section>
  <section class="stack">
    <h2>"Offers that went past someone"</h2>
    <SkipTable skips={@record}/>
  </section>
  <StepDialog step={edit @step}/>
}

view SkippedPlace(place: ListedPlace) {
  <li>
    <Avatar name={place.household.name}/>
    <div>
      <p>
        <HouseholdLink household={place.household}/>
        " is No. {place.position} for "
        <AnimalLink animal={place.animal}/>
      </p>
      if place.turn is :busy(other) { <small>"Skipped while considering {other.name}"</small> }
    </div>
  </li>
}
