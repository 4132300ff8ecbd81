# Notes

## Rules that always hold
Who may do what. Each role includes the one before it, and households don't sign in.

| Role | May |
|-|-|
| Newcomer | See nothing about the shelter, until a supervisor gives them a role |
| Staff | See and enter animals and households, add a household to a line or take it off, see holds and history, and use To tell |
| Counselor | Offer a meeting, and record an adoption, a pass or a switch on any counselor's hold |
| Supervisor | End a hold, see the record of who was skipped and why, and manage accounts |

- An animal has at most one hold, however many counselors are calling.
- A household has at most one hold, however many counselors are calling.
- Nobody jumps the line. A meeting goes to the first household in it that isn't considering another animal.
- A skipped household keeps its original place. No place is ever moved, and a new one is at the back.
- No two households in a line are tied.
- A household loses a place only when its own hold on that animal ends, the line closes, it stops looking, or staff take it off that line.
- An offer, including a switch's, records one skip for each household that it goes past, with the animal that they hold. Nothing else records one.
- A switch happens whole or not at all. It never leaves the household with both animals, or with neither.
- A switch costs no other household a place or a hold.
- A household that holds an animal is in that animal's line.
- An animal that's paused, adopted or gone has no hold.
- A hold's counselor and the time of its offer never change.
- An animal is adopted only by the household that holds it, and only once.
- An adoption removes that household from every other line, closes the animal's own, and marks the household as having adopted.
- Marking an animal as no longer at the shelter closes its line for good.
- Each change to an animal's or a household's status gives it a new revision.
- No entry or edit gives a household a number that another has, however it's punctuated.
- No invitation works once its sender has been disabled or lowered.
- A household's name or Phone never changes without an entry in its history.
- Everyone left waiting when a line closes stays on To tell until the history says, just once, how that news was settled.
- A card on To tell has one caller at most, however many try at once.
- A call changes no place and no hold, except by the joining or withdrawal that its caller records.
- An open dialog never turns into one about another household, animal or step.
- A form that's accepted puts the household in the line of every animal that its field showed.
- Animals and households are never deleted.
- The history and the record of skips are never changed.

## Other rules
- The Phone field takes just one full number, on entry and when it's edited. Anything else is refused at the field, with an example, and remarks and second numbers belong in the notes.
  - Without a plus, it's ten digits, of which the first is 2 to 9. A 1 may come before them.
  - With a leading plus, it's 8 to 15 digits, of which the first isn't 0. After +1 come just ten digits, as above.
  - An extension may follow: "x" or "ext", in either case, and one to six digits.
  - Spaces, hyphens, dots and parentheses are ignored anywhere, including non-breaking spaces and hyphens. The field holds 60 bytes.
- A number is shown as it was typed. Its link leaves out the extension, and the "(0)" of "+44 (0)20 7946 0958". Spaces, hyphens and dots inside "(0)" change neither what a link dials nor which numbers are the same.
- Households don't share a number, since one that was entered twice could hold two animals. Numbers are compared by their last ten digits, including with those of past households, and two that dial alike are the same too. Two different extensions count as different numbers, and a number with none is the same as each of its extensions.
- Households that an earlier release saved with the same number all stay, and their other details can still be edited.
- A saved Phone that isn't one full number is kept, and the household's other details can still be edited. It's shown as typed, with "Check this number" and no link. No other household may be given a number whose last ten digits occur in a row among that Phone's digits, with or without the "(0)" of either.
- Each saved edit that changes a household's name, its Phone or both adds one entry to its history, with who, when, and the old and new text of what changed. Everyone with a role can read it, and nobody else. An edit that's refused, changes nothing, or changes only the email or notes adds none. No edit touches a place or a hold.
- A household that's first in several lines is named for each of them until one is offered. Its card says so, naming up to five of the others. Households don't rank their animals.
- The message after an offer gives the Phone that's saved when the hold is placed, whatever the screen showed.
- A hold stalls if it has no outcome 48 hours after the offer, or after the meeting if a time was set. The app flags it, and never ends one by itself.
- A supervisor may end any hold, stalled or not, and chooses whether the household keeps its place. One that keeps it may be next to call again at once.
- An adoption is final. A returned animal is entered again, with a new line.
- A pass takes the household off that animal's line only. If it's added again, it's at the back.
- A switch is a pass and an offer to the same household, in one step. The new hold is offered by whoever switched it, at that moment, with no meeting or note, so its 48 hours start afresh. The history shows the pass, with the note, and then the offer. The household keeps its other places, any news that it's owed and any call on its card.
  - The dialog lists the other animals that the household is in line for and that are ready and not on hold, in order of name, ignoring case and accents, or says that there are none. One for which a free household is ahead is listed, naming that household, and can't be picked. The list stays as it was when the dialog opened.
  - A switch is refused, saying why, if the hold that the screen showed has ended, if the chosen animal is on hold, paused, adopted or gone, if the household isn't in its line, or if a household that's ahead in it is free. Nothing is then changed or recorded.
- Only the dialog that was asked for last opens, and it stays, with what was typed, until it's sent or closed. Switch opens when its list has come, and not at all if any other dialog or question has been asked for since, even one that's closed again.
- While "Animals they'd like to meet" has text that wasn't picked, other than spaces, Told and Add a household are refused at that field. Nothing is saved, and the form keeps what was entered. The animal is never guessed, even from its whole label.
- A skip is recorded when an offer goes to someone further back. "Being skipped now" also lists the busy households that the next offer would go past.
- Skips needn't be secret from staff. Only the Oversight screen and its record are kept for supervisors. Everyone with a role can see in a line that a household is considering another animal, and can read every note and reason in the history.
- Oversight keeps and loads every skip that was ever recorded.
- A meeting's time can't be in the past, or more than 14 days after the offer. A note alone doesn't delay a stall.
- While there's a hold, its household can't be taken off that line or withdrawn, and its animal can't be paused or marked as gone.
- A paused animal is offered to nobody. Its line keeps its order, and can grow. It can't be paused again until it has been resumed.
- Pausing, resuming, withdrawing and starting to look again are refused if someone else has changed that status since the screen showed it.
- A household that has withdrawn or adopted can start looking again, in no line.
- Ending a hold, pausing, marking an animal as gone and withdrawing each need a reason.
- When a line closes, each household in it but the adopter is owed news of that animal, in the same step. Nothing else makes news, and lines that closed before there was a To tell screen owe none. The app sends households nothing, so staff phone them.
- A household that adopts or withdraws has all its news settled as "No longer needed", with no note. Looking again revives nothing.
- Each household that's owed news has one card on To tell, with its name, Phone, notes, hold and places. For each animal it gives when the line closed, "Adopted" or the reason it left, and the unanswered calls. It never names the adopter.
- Cards are in the order in which their oldest owed news arose, and within one line in that line's order. The navigation counts those that aren't under Try later.
- "I'll call" takes a card, and the call covers just the news that's owed then. Nobody else, even a supervisor, can take it over for 15 minutes. A call never ends by time alone. A caller who takes their own card again begins a new call.
- Only whoever took a card last can put it back, which records nothing, or record an outcome, with an optional note. Either frees the card. A card goes once nothing is owed, and its call ends. An outcome for a call that has ended or been taken over is refused, saying why.
  - Told settles the call's news. In the same step the caller may add the household to open lines, or withdraw it with a reason, and if any part is refused, nothing is saved. A withdrawal settles any news that arose during the call as "No longer needed".
  - No answer counts one unanswered call for each animal of the call. If that makes three or more, at least 24 hours after that animal's first, its news is settled as "Not reached".
- After a No answer, a card with news left waits under Try later for four hours, or until fresh news arises. News that arose during that call waits with it. The card can be taken meanwhile, and neither that nor putting it back changes the wait.
- Where the call board names a household that's owed news, as next, as next after a pass or as holder, it says of which animals and links to the card. Being owed news, on a call or not reached never makes a household busy, and costs it no place.
- Settling one animal's news adds one entry, in the household's history and the animal's, with how, who, when and the note. Each No answer adds one to the household's, however many animals it's for.
- Disabling a supervisor, or lowering their role, withdraws in the same step every invitation of theirs that hasn't been accepted, whatever its role. Accepted accounts stay, and restoring the supervisor revives nothing.
- An invitation belongs to whoever sent it last, and People shows who that is. One that was saved with no sender goes when any supervisor is disabled or lowered. Someone who is only invited as a supervisor doesn't count as one for that, since they can't have sent it.
- If two supervisors change one account, the change that arrives last stands.
- A photo is a JPEG, PNG, GIF or WebP of up to 5 MB, and keeps any location that's in it.
- At 375 px, a line shows every name whole, with no sideways scrolling. A badge goes below the name if they don't fit side by side, and the × stays beside the name.
- Times are shown in the reader's own time zone.
