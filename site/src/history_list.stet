// The history in an animal's or a household's file.
import locale
import ../../src/history { ShownEntry }
import ../../src/records { Event, Rewrite }
import ./animal_parts { AnimalLink }
import ./household_parts { HouseholdLink }
import ./times { day_and_time }

// Whose file the history is in. Each entry names the other party.
pub type Subject = animal | household

const shown_at_first = 8

pub view History(entries: [ShownEntry], subject: Subject) {
  var shows_all = false

  if entries.is_empty() { return }
  <section class="stack">
    <h2>"History"</h2>
    <ol class="history">
      for i, entry in entries if @shows_all or i < shown_at_first {
        <EntryRow entry={entry} subject={subject}/>
      }
    </ol>
    if entries.size > shown_at_first and not @shows_all {
      <div><button on.click={@shows_all = true}>"Show all {entries.size}"</button></div>
    }
  </section>
}

view EntryRow(entry: ShownEntry, subject: Subject) {
  <li>
    <p class="event">
      if subject is :animal and entry.household is some(household) {
        <HouseholdLink household={household}/> " · "
      }
      if subject is :household and entry.animal is some(animal) {
        <AnimalLink animal={animal}/> " · "
      }
      {wording(entry.event)}
      if entry.event is :planned(some(meeting)) { " for {day_and_time(meeting)}" }
    </p>
    if entry.rewrites?.name is some(name) { <Rewritten label="Name" rewrite={name}/> }
    if entry.rewrites?.phone is some(phone) { <Rewritten label="Phone" rewrite={phone}/> }
    if not entry.note.is_blank() { <p class="notes">"“{entry.note.trim()}”"</p> }
    <small class="muted">"{entry.author}, {locale.date_time(entry.at)}"</small>
  </li>
}

view Rewritten(label: Str, rewrite: Rewrite) {
  <p class="notes">"{label} changed from “{rewrite.was}” to “{rewrite.now}”"</p>
}

table wording(event: Event) -> Str {
  :joined_line                     => "Joined the line"
  :left_line                       => "Taken off the line"
  :offered                         => "Offered a meeting"
  :planned(some(_))                => "Meeting planned"
  :planned(none)                   => "No meeting time yet"
  :hold_ended(true)                => "Hold ended, and kept their place"
  :hold_ended(false)               => "Hold ended, and taken off the line"
  :passed                          => "Passed"
  :adopted                         => "Adopted"
  :adopted_another                 => "Left the line, having adopted another animal"
  :paused                          => "Meetings paused"
  :resumed                         => "Meetings resumed"
  :gone                            => "No longer at the shelter"
  :withdrew                        => "Stopped looking"
  :looking_again                   => "Started looking again"
  :edited                          => "Details edited"
  :line_closed                     => "Still waiting when the line closed"
  :no_answer                       => "Called with news: No answer"
  :news_settled(:told)             => "News of the closed line: Told"
  :news_settled(:not_reached)      => "News of the closed line: Not reached"
  :news_settled(:no_longer_needed) => "News of the closed line: No longer needed"
}
