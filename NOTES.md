# Notes

## Rules that always hold
Each role includes the one before it, and households don't sign in.

| Role | May |
|-|-|
| Newcomer | See nothing about the shelter, until a supervisor gives them a role |
| Staff | See and enter animals and households, add a household to a line or take it off, see holds and the whole history, and use To tell |
| Counselor | Offer a meeting, and record an adoption, a pass or a switch on any counselor's hold |
| Supervisor | End a hold, see the record of who was skipped and why, and manage accounts |

### Holds
- An animal has at most one hold, and so does a household, however many counselors are calling.
- Nobody jumps the line. A meeting goes to the first household in it that isn't considering another animal.
- A household that holds an animal is in that animal's line, and an animal that's paused, adopted or gone has no hold.
- A hold's counselor and the time of its offer never change.
- A switch happens whole or not at all. It never leaves the household with both animals or with neither, and costs no other household a place or a hold.

### Places and skips
- A skipped household keeps its original place. No place is ever moved, a new one is at the back, and no two in a line are tied.
- A household loses a place only when its own hold on that animal ends, the line closes, it stops looking, or staff take it off that line.
- An offer, including a switch's, records one skip for each household that it goes past, with the animal that they hold. Nothing else records one.

### Adoption and closed lines
- An animal is adopted only by the household that holds it, and only once.
- An adoption removes that household from every other line, closes the animal's own, and marks the household as having adopted.
- Marking an animal as no longer at the shelter closes its line for good.
- Everyone left waiting when a line closes stays on To tell until the history says, just once, how that news was settled.
- A card on To tell has one caller at most, however many try at once.
- A call changes no place and no hold, except by the joining or withdrawal that its caller records.

### Records
- Animals and households are never deleted, and the history and the record of skips are never changed.
- Each change to an animal's or a household's status gives it a new revision.
- No entry or edit gives a household a number that another has, or had when it stopped looking, however it's punctuated. Numbers are the same if their last ten digits are, or if they dial alike. Two different extensions count as different numbers, and a number with none is the same as each of its extensions.
- Each saved edit that changes a household's name, its Phone or both adds one entry to its history, with who, when, and the old and new text of what changed. No other edit adds one.

### Accounts
- No invitation works once its sender, who is whoever sent it last, has been disabled or lowered. That step withdraws it for good, whatever its role. One that was saved with no sender goes when any supervisor is disabled or lowered, not counting someone who is only invited as one.

### The page
- Only the dialog that was asked for last opens. It stays, with what was typed, until it's sent or closed, and never turns into one about another household, animal or step. So Switch opens when its list has come, and not at all if another dialog or question has been asked for since, even one that's closed again.
- A form that's accepted puts the household in the line of every animal that its field showed. So while "Animals they'd like to meet" has text that wasn't picked, other than spaces, Told and Add a household are refused at that field, and keep what was entered. The animal is never guessed, even from its whole label.

## Other rules

### Phone numbers
- A Phone that isn't one full number is refused at the field, with an example. Remarks and second numbers belong in the notes.
  - Without a plus, a full number is ten digits, of which the first is 2 to 9. A 1 may come before them.
  - With a leading plus, it's 8 to 15 digits, of which the first isn't 0. After +1 come just ten digits, as above.
  - An extension may follow: "x" or "ext", in either case, and one to six digits.
  - Spaces, hyphens, dots and parentheses are ignored anywhere, including non-breaking spaces and hyphens. The field holds 60 bytes.
- A number is shown as it was typed. Its link leaves out the extension, and the "(0)" of "+44 (0)20 7946 0958", even with spaces, hyphens or dots inside it.
- A Phone that an earlier release saved is kept, even if it's shared or isn't one full number, and the household's other details can still be edited.
- One that isn't a full number is shown with "Check this number" and no link. No other household may be given a number whose last ten digits occur in a row among its digits, with or without the "(0)" of either.

### Offers and holds
- A household that's first in several lines is named for each of them until one is offered. Its card says so, naming up to five of the others.
- A hold stalls if it has no outcome 48 hours after the offer, or after the meeting if a time was set. A note alone doesn't delay that. The app flags a stalled hold, and never ends one by itself.
- A supervisor may end any hold, stalled or not. A household that keeps its place may be next to call again at once.
- While there's a hold, its household can't be taken off that line or withdrawn, and its animal can't be paused or marked as gone.
- The history shows a switch as a pass, with the note, and then an offer.
- The Switch dialog lists the other animals that the household is in line for and that are ready and not on hold, in order of name, ignoring case and accents, or says that there are none. One for which a free household is ahead is listed, naming that household, and can't be picked. The list stays as it was when the dialog opened.
- A switch is refused, saying why, if the hold that the screen showed has ended, if the chosen animal is on hold, paused, adopted or gone, if the household isn't in its line, or if a household that's ahead in it is free.
- Oversight lists every recorded skip. "Being skipped now" also lists the busy households that the next offer would go past.

### Animals and households
- An adoption is final. A returned animal is entered again, with a new line.
- A paused animal's line keeps its order, and can grow. It can't be paused again until it has been resumed.
- A household that has withdrawn or adopted can start looking again, in no line and owed no news.
- Pausing, resuming, withdrawing and starting to look again are refused if someone else has changed that status since the screen showed it.
- Ending a hold, pausing, marking an animal as gone and withdrawing each need a reason.
- A photo is a JPEG, PNG, GIF or WebP of up to 5 MB.

### To tell
- The app sends households nothing. Lines that closed before there was a To tell screen owe no news.
- A card has the household's name, Phone, notes, hold and places. For each animal it gives when the line closed, "Adopted" or the reason it left, and the unanswered calls. It never names the adopter.
- Cards are in the order in which their oldest owed news arose, and within one line in that line's order. The navigation counts those that aren't under Try later.
- "I'll call" takes a card. Nobody else, even a supervisor, can take it over for 15 minutes. A caller who takes their own card again begins a new call.
- The caller puts the card back, or records an outcome with an optional note. A card goes once nothing is owed, and its call ends. An outcome for a call that has ended or been taken over is refused, saying why.
  - Told settles the call's news. In the same step the caller may add the household to open lines, or withdraw it with a reason, and if any part is refused, nothing is saved. A withdrawal settles any news that arose during the call as "No longer needed".
  - No answer counts one unanswered call for each animal of the call. If that makes three or more, at least 24 hours after that animal's first, its news is settled as "Not reached".
- After a No answer, a card with news left waits under Try later for four hours, or until fresh news arises. News that arose during that call waits with it. The card can be taken meanwhile, and neither that nor putting it back changes the wait.
- Where the call board names a household that's owed news, as next, as next after a pass or as holder, it says of which animals and links to the card. Being owed news, on a call or not reached never makes a household busy, and costs it no place.
- A settlement's entry is in both the household's history and the animal's, with the call's note, or with none if it's "No longer needed". Each No answer adds one entry to the household's, however many animals it's for.

### Accounts and screens
- People shows who sent each open invitation.
- If two supervisors change one account, the change that arrives last stands.
- At 375 px, a line shows every name whole, with no sideways scrolling. A badge goes below the name if they don't fit side by side, and the × stays beside the name.
- Times are shown in the reader's own time zone.
