// One animal's file.
import icons { Icon }
import locale
import ../../src/animals { AnimalFile }
import ../../src/lines
import ../../src/records { AnimalId }
import ./animal_forms { EditAnimalDialog }
import ./animal_parts { Portrait, describe, species_label }
import ./layout { Shell }
import ./line_forms { AddHouseholdToLine }
import ./line_lists { AnimalLine }

view AnimalScreen(id: AnimalId) at "/animals/{id}" in Shell {
  live file = await Server.animals.file(id)
  live places = await Server.lines.for_animal(id)
  var is_editing = false

  <title>{@file.profile.name}</title>
  <header>
    <div class="named file-heading">
      <Portrait animal={@file.tag}/>
      <hgroup><h1>{@file.profile.name}</h1><p>{describe(@file.profile)}</p></hgroup>
    </div>
    <button on.click={@is_editing = true}><Icon name={icons.pencil}/>"Edit"</button>
  </header>
  <div class="columns">
    <section class="wide stack">
      <h2>"The line"</h2>
      <AnimalLine places={@places}/>
      <AddHouseholdToLine animal={id} places={@places}/>
    </section>
    <About file={@file}/>
  </div>
  if @is_editing {
    <EditAnimalDialog file={@file} on.close={@is_editing = false}/>
  }
}

view About(file: AnimalFile) {
  <section class="stack">
    <h2>"About"</h2>
    <dl class="facts">
      <dt>"Species"</dt><dd>{species_label(file.profile.species)}</dd>
      if not file.profile.kennel.is_blank() { <dt>"Kennel"</dt><dd>{file.profile.kennel}</dd> }
      <dt>"Entered"</dt><dd>{locale.moment_date(file.entered)}</dd>
    </dl>
    if not file.profile.notes.is_blank() { <p class="notes">{file.profile.notes}</p> }
  </section>
}
