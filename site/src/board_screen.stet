// The call board, which names the next household to call for every animal.
import ../../src/account { Me }
import ../../src/animals { AnimalFile }
import ./animal_parts { AnimalLink, Portrait, describe }
import ./hold_dialogs { Step, StepDialog }
import ./layout { Shell }
import ./standing_parts { StandingPanel }

view BoardScreen() at "/" in Shell {
  live me = await Server.account.me()
  live listed = await Server.animals.list()
  live to_call = @listed.filter(file => file.standing is :to_call(_))
  live on_hold = @listed.filter(file => file.standing is :on_hold(_))
  live idle = @listed.filter(file => file.standing is not :to_call(_) | :on_hold(_))
  var step: Step? = none

  <title>"Call board"</title>
  <header>
    <hgroup>
      <h1>"Call board"</h1>
      <p>"{@listed.size.with_noun("animal", "animals")} looking for a home"</p>
    </hgroup>
  </header>
  if @listed.is_empty() {
    <div class="empty">
      <p>
        "Enter an animal and the households that hope to adopt it, and this board will say who to call."
      </p>
      <a class="button primary" href="/animals">"Go to the animals"</a>
    </div>
  }
  <CardGroup id="to-call" title="Ready to call" files={@to_call} me={@me} on.step={@step = value}/>
  <CardGroup id="on-hold" title="On hold" files={@on_hold} me={@me} on.step={@step = value}/>
  <CardGroup id="idle" title="Nobody to call" files={@idle} me={@me} on.step={@step = value}/>
  <StepDialog step={edit @step}/>
}

pub view CardGroup(id: HtmlName, title: Str, files: [AnimalFile], me: Me, on.step: Step) {
  if files.is_empty() { return }
  <section id={id} class="stack">
    <h2>{title} <span class="badge tally">{files.size}</span></h2>
    <div class="cards">
      for file in files {
        <AnimalCard file={file} me={me} on.step={on.step(value)}/>
      }
    </div>
  </section>
}

view AnimalCard(file: AnimalFile, me: Me, on.step: Step) {
  <article class="card standing">
    <div class="named">
      <Portrait animal={file.tag}/>
      <div>
        <h3><AnimalLink animal={file.tag}/></h3>
        <small>{describe(file.profile)}</small>
      </div>
      <span class="badge">"{file.line_size} in line"</span>
    </div>
    <StandingPanel standing={file.standing} me={me} on.step={on.step(value)}/>
  </article>
}
