// The households that have yet to hear that a line has closed.
import ../../src/to_tell { Card, CardPlace, ShownNews }
import ./animal_parts { AnimalLink, Portrait }
import ./household_parts { HouseholdLink, PhoneLink }
import ./layout { Shell }
import ./standing_parts { day_and_time }

view ToTellScreen() at "/to-tell" in Shell {
  live cards = await Server.to_tell.cards()

  <title>"To tell"</title>
  <header>
    <hgroup>
      <h1>"To tell"</h1>
      <p>"These households were still waiting when a line closed."</p>
    </hgroup>
  </header>
  if @cards.is_empty() { <p class="empty">"Nobody is waiting for news."</p> }
  <div id="due" class="cards">
    for card in @cards key card.household.id { <HouseholdCard card={card}/> }
  </div>
}

view HouseholdCard(card: Card) {
  <article id="card-{card.household.id}" class="card standing to-tell">
    <div class="card-title">
      <h3><HouseholdLink household={card.household}/></h3>
      <PhoneLink phone={card.household.phone}/>
    </div>
    if not card.notes.is_blank() { <p class="notes muted">{card.notes}</p> }
    <ul class="news">
      for item in card.news key item.animal.id { <NewsItem item={item}/> }
    </ul>
    <Places places={card.places}/>
  </article>
}

view NewsItem(item: ShownNews) {
  <li class="named">
    <Portrait animal={item.animal}/>
    <div>
      <p class="notes">
        <AnimalLink animal={item.animal}/>
        " · "
        match item.fate {
          :adopted => "Adopted"
          :gone(reason) => "{reason}"
        }
      </p>
      <small>"Line closed {day_and_time(item.closed)}"</small>
    </div>
  </li>
}

view Places(places: [CardPlace]) {
  <ul class="remarks places">
    if places.is_empty() { <li>"In no line"</li> }
    for place in places key place.animal.id {
      if place.is_held {
        <li><strong>"Holds {place.animal.name} (No. {place.position} in line)"</strong></li>
      } else {
        <li>"No. {place.position} for {place.animal.name}"</li>
      }
    }
  </ul>
}
