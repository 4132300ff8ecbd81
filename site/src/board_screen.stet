// The call board, which names the next household to call for every animal.
import icons { Icon }
import text_search
import ../../src/account { Me }
import ../../src/animals { AnimalFile }
import ../../src/to_tell { Owed }
import ./animal_parts { AnimalLink, Portrait, describe, household_named }
import ./hold_dialogs { Step, StepDialog }
import ./layout { Shell }
import ./standing_parts { StandingPanel }

view BoardScreen(edit search: Text = "") at "/" in Shell {
  live me = await Server.account.me()
  live listed = await Server.animals.list()
  live owed = await Server.to_tell.animals_owed()
  live found = @listed.filter(file => matches(file, @search))
  live stalled = @listed.count(file => file.standing is :on_hold(hold) and hold.is_stalled)
  live to_call = @found.filter(file => file.standing is :to_call(_))
  live on_hold = @found.filter(file => file.standing is :on_hold(_)).sorted_by(due)
  live idle = @found.filter(file => file.standing is not :to_call(_) | :on_hold(_))
  var step: Step? = none

  <title>"Call board"</title>
  <header>
    <hgroup>
      <h1>"Call board"</h1>
      <p>"{@listed.size.with_noun("animal", "animals")} looking for a home"</p>
    </hgroup>
    <input
      class="board-search"
      type="search"
      aria-label="Search"
      placeholder="Find an animal or a household"
      value={edit @search}
    />
  </header>
  if @stalled > 0 {
    <div class="alert warning">
      <Icon name={icons.triangle_alert}/>
      <a href="/#on-hold">"{@stalled.with_noun("hold has", "holds have")} stalled"</a>
    </div>
  }
  if @found.is_empty() and not @listed.is_empty() {
    <p class="empty">"Nothing on the board matches that."</p>
  }
  if @listed.is_empty() {
    <div class="empty">
      <p>
        "Enter an animal and the households that hope to adopt it, and this board will say who to call."
      </p>
      <a class="button primary" href="/animals">"Go to the animals"</a>
    </div>
  }
  <CardGroup
    id="to-call"
    title="Ready to call"
    files={@to_call}
    me={@me}
    owed={@owed}
    on.step={@step = value}
  />
  <CardGroup
    id="on-hold"
    title="On hold"
    files={@on_hold}
    me={@me}
    owed={@owed}
    on.step={@step = value}
  />
  <CardGroup
    id="idle"
    title="Nobody to call"
    files={@idle}
    me={@me}
    owed={@owed}
    on.step={@step = value}
  />
  <StepDialog step={edit @step}/>
}

fn matches(file: AnimalFile, search: Str) -> Bool {
  words: Text = "{file.profile.name} {file.profile.species.name} {household_named(file.standing)}"
  text_search.contains(words, search.trim())
}

fn due(file: AnimalFile) -> Moment {
  if file.standing is :on_hold(hold) { hold.due } else { file.entered }
}

pub view CardGroup(
  id: HtmlName,
  title: Str,
  files: [AnimalFile],
  me: Me,
  on.step: Step,
  owed: Owed = Map(),
) {
  if files.is_empty() { return }
  <section id={id} class="stack">
    <h2>{title} <span class="badge tally">{files.size}</span></h2>
    <div class="cards">
      for file in files {
        <AnimalCard file={file} me={me} owed={owed} on.step={on.step(value)}/>
      }
    </div>
  </section>
}

view AnimalCard(file: AnimalFile, me: Me, owed: Owed, on.step: Step) {
  <article class="card standing">
    <div class="named">
      <Portrait animal={file.tag}/>
      <div>
        <div class="card-title">
          <h3><AnimalLink animal={file.tag}/></h3>
          <span class="badge">"{file.line_size} in line"</span>
        </div>
        <small>{describe(file.profile)}</small>
      </div>
    </div>
    <StandingPanel standing={file.standing} me={me} owed={owed} on.step={on.step(value)}/>
  </article>
}
