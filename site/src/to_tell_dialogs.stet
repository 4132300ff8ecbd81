// The dialogs that record how a call about a closed line went.
import calls
import locale
import widgets/toasts
import ../../src/calling { CallId, Wish }
import ../../src/records { AnimalId, Note, Reason }
import ../../src/to_tell { Card }
import ./dialogs { FormDialog }
import ./form_parts { FormButtons, NoteField }
import ./line_forms { AnimalsField }

// This has its own copy of the card and the call. So if that call ends under an open dialog, the
// dialog stays, and the server says why it's refused.
pub type Outcome = told(Card, CallId) | no_answer(Card, CallId)

pub view OutcomeDialog(edit outcome: Outcome?) {
  match @outcome {
    some(:told(card, call)) => <ToldDialog card={card} call={call} on.close={@outcome = none}/>
    some(:no_answer(card, call)) => <NoAnswerDialog
      card={card}
      call={call}
      on.close={@outcome = none}
    />
    none => {}
  }
}

table Choice | label: Str {
  nothing    | "Nothing else changes"
  join       | "Add them to other lines"
  withdraw   | "Withdraw them, as they've stopped looking"
}

view ToldDialog(card: Card, call: CallId, on.close) {
  live covered = card.news.filter(item => card.call?.animals.has(item.animal.id) == true)
  var choice = Choice.nothing

  fn record(chosen: Choice, note: Note, animals: List<AnimalId> = [], reason: Reason? = none) {
    if chosen is :join and animals.is_empty() { fail calls.invalid("Choose at least one animal.") }

    wish: Wish = match chosen {
      :nothing => :nothing
      :join => :join(animals)
      :withdraw => :withdraw(reason else fail calls.invalid("Give a reason.", field: "reason"))
    }

    await Server.calling.told(call, wish, note)
  }

  <FormDialog title="{card.household.name} has been told" on.close={on.close()}>
    <form
      key={call.id}
      on.submit={
        // allow(unchecked-edit): No field starts from a saved value.
        await record(form)
        form.reset()
        toasts.show("Recorded that {card.household.name} was told.", kind: :success)
        on.close()
      }
    >
      <p>"This settles the news of {locale.list(@covered.map(item => item.animal.name))}."</p>
      <fieldset>
        <legend>"What happens next?"</legend>
        for option in Choice.all {
          <label>
            <input
              type="radio"
              name="chosen"
              value={option.name}
              checked={@choice == option}
              on.change={@choice = option}
            />
            {option.label}
          </label>
        }
      </fieldset>
      match @choice {
        :nothing => {}
        :join => <AnimalsField already_in={card.places.map(place => place.animal.id)}/>
        :withdraw => <NoteField label="Reason" name="reason" required/>
      }
      <NoteField label="Note (optional)" name="note"/>
      <FormButtons submit="Record as told" on.cancel={on.close()}/>
    </form>
  </FormDialog>
}

view NoAnswerDialog(card: Card, call: CallId, on.close) {
  <FormDialog title="{card.household.name} didn't answer" on.close={on.close()}>
    <form
      key={call.id}
      on.submit={
        await Server.calling.no_answer(call, form)
        toasts.show("Recorded that {card.household.name} didn't answer.")
        on.close()
      }
    >
      <p>
        "The card will wait under Try later for four hours. After three unanswered calls over at least 24 hours, an animal's news is settled as not reached."
      </p>
      <NoteField label="Note (optional)" name="note"/>
      <FormButtons submit="Record no answer" on.cancel={on.close()}/>
    </form>
  </FormDialog>
}
