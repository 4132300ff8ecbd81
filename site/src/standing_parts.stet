// Where things stand for an animal, with the buttons that move it on.
import icons { Icon }
import locale
import widgets/relative_time { RelativeTime }
import ../../src/account { Me }
import ../../src/standing { Call, ShownHold, Standing }
import ../../src/tags { HouseholdTag }
import ./hold_dialogs { Step }
import ./household_parts { HouseholdLink, PhoneLink }

pub view StandingPanel(standing: Standing, me: Me, on.step: Step) {
  match standing {
    :on_hold(hold) => {
      <Party caption="On hold for" household={hold.household}/>
      <HoldDetails hold={hold} me={me} on.step={on.step(value)}/>
    }
    :to_call(call) => <CallPanel call={call} me={me} on.step={on.step(value)}/>
    :all_busy => <p class="muted">"Everyone in line is considering another animal."</p>
    :no_line => <p class="muted">"Nobody is in line yet."</p>
    :adopted(household) => <Party caption="Adopted by" household={household}/>
  }
}

view Party(caption: Str, household: HouseholdTag) {
  <div class="party">
    <small>{caption}</small>
    <HouseholdLink household={household}/>
    <PhoneLink phone={household.phone}/>
  </div>
}

view CallPanel(call: Call, me: Me, on.step: Step) {
  <Party caption="Call next" household={call.household}/>
  <ul class="remarks">
    if call.position > 1 {
      <li>"No. {call.position} in line. Everyone ahead is considering another animal."</li>
    }
    if not call.also_next_for.is_empty() {
      <li>"Also next for {locale.list(call.also_next_for)}, and can hold only one."</li>
    }
  </ul>
  if me.may_counsel {
    <div class="row steps">
      <button
        class="primary"
        aria-label="Offer a meeting with {call.animal.name}"
        on.click={on.step(:offer(call))}
      >
        "Offer a meeting"
      </button>
    </div>
  }
}

pub view HoldDetails(hold: ShownHold, me: Me, on.step: Step) {
  <ul class="remarks">
    <li>"Offered by {hold.counselor} " <RelativeTime at={hold.offered} is_past={true}/></li>
    if hold.next is some(next) { <li>"If they pass, {next.name} is next."</li> }
  </ul>
  if me.may_counsel {
    <div class="row steps">
      <button aria-label="Adopt {hold.animal.name}" on.click={on.step(:adopt(hold))}>
        <Icon name={icons.heart}/>"Adopt"
      </button>
      <button aria-label="Pass on {hold.animal.name}" on.click={on.step(:pass(hold))}>
        "Pass"
      </button>
    </div>
  }
}
