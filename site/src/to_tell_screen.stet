// The households that have yet to hear that a line has closed.
import icons { Icon }
import locale
import router
import ../../src/calling
import ../../src/to_tell { Card, CardPlace, ShownCall, ShownNews }
import ./animal_parts { AnimalLink, Portrait }
import ./household_parts { HouseholdLink, PhoneLink }
import ./layout { Shell }
import ./times { day_and_time }
import ./to_tell_dialogs { Outcome, OutcomeDialog }

view ToTellScreen() at "/to-tell" in Shell {
  live cards = await Server.to_tell.cards()
  live due = @cards.filter(card => card.waits_until is none)
  live later = @cards.filter(card => card.waits_until is not none)
  var outcome: Outcome? = none

  <title>"To tell"</title>
  <header>
    <hgroup>
      <h1>"To tell"</h1>
      <p>"These households were still waiting when a line closed."</p>
    </hgroup>
  </header>
  if @cards.is_empty() { <p class="empty">"Nobody is waiting for news."</p> }
  <Group id="due" title="To call" cards={@due} on.outcome={@outcome = value}/>
  <Group id="later" title="Try later" cards={@later} on.outcome={@outcome = value}/>
  <OutcomeDialog outcome={edit @outcome}/>
}

view Group(id: HtmlName, title: Str, cards: [Card], on.outcome: Outcome) {
  if cards.is_empty() { return }
  <section id={id} class="stack">
    <h2>{title} <span class="badge tally">{cards.size.with_commas()}</span></h2>
    <div class="cards">
      for card in cards key card.household.id {
        <HouseholdCard card={card} on.outcome={on.outcome(value)}/>
      }
    </div>
  </section>
}

view HouseholdCard(card: Card, on.outcome: Outcome) {
  <article
    id="card-{card.household.id}"
    class="card standing to-tell"
    class.linked={router.fragment() == "card-{card.household.id}"}
  >
    <div class="card-title">
      <h3><HouseholdLink household={card.household}/></h3>
      <PhoneLink phone={card.household.phone}/>
    </div>
    if not card.notes.is_blank() { <p class="notes muted">{card.notes}</p> }
    <ul class="news">
      for item in card.news key item.animal.id {
        <NewsItem
          item={item}
          is_after_call={card.call is some(call) and not call.animals.has(item.animal.id)}
        />
      }
    </ul>
    <Places places={card.places}/>
    if card.waits_until is some(until) { <p class="muted">"Try again {day_and_time(until)}"</p> }
    <div class="row steps">
      if card.call is some(call) { <Caller call={call}/> }
      <CallButtons card={card} on.outcome={on.outcome(value)}/>
    </div>
  </article>
}

view NewsItem(item: ShownNews, is_after_call: Bool) {
  <li class="named">
    <Portrait animal={item.animal}/>
    <div>
      <p class="notes">
        <AnimalLink animal={item.animal}/>
        " · "
        match item.fate {
          :adopted => "Adopted"
          :gone(reason) => "{reason}"
        }
      </p>
      <small>"Line closed {day_and_time(item.closed)}"</small>
      if item.unanswered.last() is some(latest) {
        tries = item.unanswered.size.with_noun("unanswered call", "unanswered calls")
        <small class="unanswered">"{tries}, last {day_and_time(latest)}"</small>
      }
      if is_after_call {
        <span class="badge warning">"New, and not part of this call"</span>
      }
    </div>
  </li>
}

view Places(places: [CardPlace]) {
  <ul class="remarks places">
    if places.is_empty() { <li>"In no line"</li> }
    for place in places key place.animal.id {
      if place.is_held {
        <li><strong>"Holds {place.animal.name} (No. {place.position} in line)"</strong></li>
      } else {
        <li>"No. {place.position} for {place.animal.name}"</li>
      }
    }
  </ul>
}

view Caller(call: ShownCall) {
  <div class="party held caller">
    <strong>
      if call.is_mine { "You're calling" } else { "{call.caller} is calling" }
    </strong>
    <small>
      "Since {day_and_time(call.taken)}."
      if not call.is_mine and call.reserved_until is some(until) {
        " You can take over at {locale.moment_time(until)}."
      }
    </small>
  </div>
}

view CallButtons(card: Card, on.outcome: Outcome) {
  live name = card.household.name

  fn take_card() { _ = await Server.calling.take_card(card.household.id) }

  match card.call {
    none => <button class="primary" aria-label="I'll call {@name}" on.click={await take_card()}>
      <Icon name={icons.phone_outgoing}/>"I'll call"
    </button>
    some(call) if call.is_mine => {
      <button class="primary" aria-label="Told {@name}" on.click={on.outcome(:told(card, call.id))}>
        <Icon name={icons.check}/>"Told"
      </button>
      <button aria-label="No answer from {@name}" on.click={on.outcome(:no_answer(card, call.id))}>
        "No answer"
      </button>
      <button
        class="ghost"
        aria-label="Put back {@name}'s card"
        on.click={await Server.calling.put_back(call.id)}
      >
        "Put back"
      </button>
    }
    some(call) => if call.reserved_until is none {
      <button aria-label="I'll call {@name} instead" on.click={await take_card()}>
        <Icon name={icons.phone_outgoing}/>"I'll call instead"
      </button>
    }
  }
}
