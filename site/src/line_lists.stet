// The places in line, as seen from an animal and from a household.
import locale
import ../../src/lines { ListedPlace }
import ./animal_parts { AnimalLink, Portrait }
import ./household_parts { HouseholdLink }
import ./line_forms { LeaveLineButton }

pub view AnimalLine(places: [ListedPlace]) {
  if places.is_empty() { <p class="empty">"Nobody is waiting yet."</p> }
  <ol class="list line">
    for place in places key place.household.id {
      <li>
        <span class="position">{place.position}</span>
        <Place place={place}>
          <HouseholdLink household={place.household}/>
          <small>"In line since {locale.moment_date(place.id.joined, :month_and_day)}"</small>
        </Place>
      </li>
    }
  </ol>
}

pub view HouseholdLines(places: [ListedPlace]) {
  if places.is_empty() { <p class="empty">"They aren't in any line."</p> }
  <ul class="list line">
    for place in places key place.animal.id {
      <li>
        <Portrait animal={place.animal}/>
        <Place place={place}>
          <AnimalLink animal={place.animal}/>
          <small>"No. {place.position} of {place.line_size}"</small>
        </Place>
      </li>
    }
  </ul>
}

// `children` names the other party. Its badge goes below that if they don't fit side by side.
view Place(place: ListedPlace, children: view()) {
  <div class="place">
    <div class="captioned">children()</div>
    match place.turn {
      :holding(_) => <span class="badge warning">"Has the hold"</span>
      :busy(other) => <span class="badge">"Considering {other.name}"</span>
      :next => <span class="badge primary">"Next"</span>
      :waiting => {}
    }
  </div>
  if place.turn is not :holding(_) { <LeaveLineButton place={place}/> }
}
