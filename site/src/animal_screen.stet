// One animal's file.
import icons { Icon }
import locale
import ../../src/account
import ../../src/animals { AnimalFile }
import ../../src/history
import ../../src/lines
import ../../src/records { AnimalId }
import ./animal_forms { EditAnimalDialog }
import ./animal_parts { Portrait, describe, species_label, standing_badge }
import ./availability_buttons { AnimalAvailability }
import ./history_list { History }
import ./hold_dialogs { Step, StepDialog }
import ./layout { Shell }
import ./line_forms { AddHouseholdToLine }
import ./line_lists { AnimalLine }
import ./photo_picker { PhotoPicker }
import ./standing_parts { StandingPanel }

view AnimalScreen(id: AnimalId) at "/animals/{id}" in Shell {
  live me = await Server.account.me()
  live file = await Server.animals.file(id)
  live places = await Server.lines.for_animal(id)
  live entries = await Server.history.of_animal(id)
  var is_editing = false
  var step: Step? = none

  <title>{@file.profile.name}</title>
  <header>
    <div class="named file-heading">
      <Portrait animal={@file.tag}/>
      <hgroup><h1>{@file.profile.name}</h1><p>{describe(@file.profile)}</p></hgroup>
    </div>
    <button on.click={@is_editing = true}><Icon name={icons.pencil}/>"Edit"</button>
    <AnimalAvailability file={@file}/>
  </header>
  <div class="file">
    <div class="file-column">
      <section class="card standing">
        <h2>{standing_badge(@file.standing).0}</h2>
        <StandingPanel standing={@file.standing} me={@me} on.step={@step = value}/>
      </section>
      <About file={@file}/>
    </div>
    <div class="file-column">
      if @file.has_open_line {
        <section class="stack">
          <h2>"The line"</h2>
          <AnimalLine places={@places}/>
          <AddHouseholdToLine animal={id} places={@places}/>
        </section>
      }
      <History entries={@entries} subject={:animal}/>
    </div>
  </div>
  <StepDialog step={edit @step}/>
  if @is_editing {
    <EditAnimalDialog file={@file} on.close={@is_editing = false}/>
  }
}

view About(file: AnimalFile) {
  <section class="stack">
    <h2>"About"</h2>
    <dl class="facts">
      <dt>"Species"</dt><dd>{species_label(file.profile.species)}</dd>
      if not file.profile.kennel.is_blank() { <dt>"Kennel"</dt><dd>{file.profile.kennel}</dd> }
      <dt>"Entered"</dt><dd>{locale.moment_date(file.entered)}</dd>
    </dl>
    if not file.profile.notes.is_blank() { <p class="notes">{file.profile.notes}</p> }
    <PhotoPicker animal={file.tag}/>
  </section>
}
