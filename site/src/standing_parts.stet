// Where things stand for an animal, with the buttons that move it on.
import icons { Icon }
import locale
import widgets/relative_time { RelativeTime }
import ../../src/account { Me }
import ../../src/standing { NextOffer, ShownHold, Standing }
import ../../src/switching
import ../../src/tags { HouseholdTag }
import ../../src/to_tell { Owed }
import ./dialogs
import ./hold_dialogs { Step }
import ./household_parts { HouseholdLink, PhoneLink }
import ./times { day_and_time }

pub view StandingPanel(standing: Standing, me: Me, on.step: Step, owed: Owed = Map()) {
  match standing {
    :on_hold(hold) => {
      <Party caption="On hold for" household={hold.household} class="held"/>
      <HoldDetails hold={hold} me={me} owed={owed} on.step={on.step(value)}/>
    }
    :to_call(offer) => <NextOfferPanel offer={offer} me={me} owed={owed} on.step={on.step(value)}/>
    :all_busy => <p class="muted">"Everyone in line is considering another animal."</p>
    :no_line => <p class="muted">"Nobody is in line yet."</p>
    :paused(reason) => <p class="muted">"Meetings are paused: {reason}"</p>
    :gone(reason) => <p class="muted">{reason}</p>
    :adopted(household) => <Party caption="Adopted by" household={household}/>
  }
}

view Party(caption: Str, household: HouseholdTag, ...div) {
  <div class="party" ...>
    <small>{caption}</small>
    <HouseholdLink household={household}/>
    <PhoneLink phone={household.phone}/>
  </div>
}

view OwedNews(household: HouseholdTag, owed: Owed) {
  animals = owed.get(household.id) else return

  <li class="owed">
    <Icon name={icons.megaphone}/>
    <a href="/to-tell#card-{household.id}">
      "{household.name} is owed news of {locale.list(animals)}"
    </a>
  </li>
}

view NextOfferPanel(offer: NextOffer, me: Me, owed: Owed, on.step: Step) {
  <Party caption="Call next" household={offer.household}/>
  <ul class="remarks">
    <OwedNews household={offer.household} owed={owed}/>
    if offer.position > 1 {
      <li>
        <Icon name={icons.skip_forward}/>
        "No. {offer.position} in line. Everyone ahead is considering another animal."
      </li>
    }
    if not offer.also_next_for.is_empty() {
      <li>
        <Icon name={icons.split}/>
        "Also next for {other_animals(offer)}, and can hold only one."
      </li>
    }
  </ul>
  if me.may_counsel {
    <div class="row steps">
      <button
        class="primary"
        aria-label="Offer a meeting with {offer.animal.name}"
        on.click={on.step(:offer(offer))}
      >
        "Offer a meeting"
      </button>
    </div>
  }
}

fn other_animals(offer: NextOffer) -> Text {
  var names = copy offer.also_next_for
  if offer.unnamed_count > 0 { names.push("{offer.unnamed_count} more") }
  locale.list(names)
}

pub view HoldDetails(hold: ShownHold, me: Me, on.step: Step, owed: Owed = Map()) {
  <ul class="remarks">
    <OwedNews household={hold.household} owed={owed}/>
    if hold.is_stalled {
      <li class="stalled">
        <Icon name={icons.triangle_alert}/>"Stalled since {day_and_time(hold.due)}"
      </li>
    }
    if hold.plan.meeting is some(meeting) {
      <li class="meeting"><Icon name={icons.calendar}/>"Meeting {day_and_time(meeting)}"</li>
    }
    if not hold.is_stalled {
      <li><Icon name={icons.hourglass}/>"Answer due {day_and_time(hold.due)}"</li>
    }
    if not hold.plan.note.is_blank() {
      <li class="notes"><Icon name={icons.message_square}/>{hold.plan.note}</li>
    }
    <li>
      <Icon name={icons.user}/>
      <span>"Offered by {hold.counselor}, " <RelativeTime at={hold.offered} is_past={true}/></span>
    </li>
    if hold.next is some(next) {
      <li><Icon name={icons.arrow_right}/>"Next if they pass: {next.name}"</li>
      <OwedNews household={next} owed={owed}/>
    }
  </ul>
  if me.may_counsel {
    <HoldButtons hold={hold} me={me} on.step={on.step(value)}/>
  }
}

view HoldButtons(hold: ShownHold, me: Me, on.step: Step) {
  live name = hold.animal.name

  // This is an action because a button ignores presses while its own handler waits. On a slow
  // connection, someone may press Switch, open and cancel Pass, and press Switch again. Pass has
  // overtaken the first press, so if the second were ignored, nothing would open.
  action ask_to_switch(shown: ShownHold) {
    restart if running

    fetched =
      await dialogs.fetch_unless_overtaken(() => await Server.switching.choices(shown.household.id))
    if fetched is some(choices) { await on.step(:switch(shown, choices)) }
  }

  <div class="row steps">
    <button aria-label="Adopt {@name}" on.click={on.step(:adopt(hold))}>
      <Icon name={icons.heart}/>"Adopt"
    </button>
    <button aria-label="Pass on {@name}" on.click={on.step(:pass(hold))}>"Pass"</button>
    <button
      aria-label="Switch from {@name}"
      aria-busy={if ask_to_switch.running { true }}
      on.click={ask_to_switch(hold)}
    >
      "Switch"
    </button>
    <button
      class="ghost"
      aria-label="Schedule the meeting with {@name}"
      on.click={on.step(:plan(hold))}
    >
      "Schedule"
    </button>
    if me.may_supervise {
      <button
        class={if hold.is_stalled { "danger" } else { "ghost" }}
        aria-label="End hold on {@name}"
        on.click={on.step(:end(hold))}
      >
        "End hold"
      </button>
    }
  </div>
}
