# First in Line

First in Line is a web app that keeps an animal shelter's adoption list. A household may wait in line for several animals, but it holds first choice on only one at a time. Its other lines skip it meanwhile and keep its place, so that they keep moving.

- **Staff** enter animals and households, and add each household to the lines that it wants. When a line closes, they phone the rest of it from To tell, which has a card for each household that's owed news.
- **Counselors** work from the call board, which names the next household to call for every animal. They offer a meeting, which holds the animal, and record an adoption or a pass. If a household falls for another animal that it's waiting for, Switch moves its hold there in one step, unless a household that's ahead in that line is free.
- **Supervisors** end stalled holds, see who has been skipped and why, and give out roles.

## Starting it
Run this in the project's folder:

    ADMIN_EMAIL=you@example.com ADMIN_PASSWORD='a long password' stet run --watch

Open http://127.0.0.1:8081 and sign in with that address and password, as the first supervisor. The server also starts with no settings at all, but then there's no supervisor to let anyone in.

Invite colleagues from People. `stet run` prints their mail in place of sending it. They can also create their own accounts, and see nothing until you give them a role. Any supervisor can demote or disable another, which withdraws that one's open invitations. Accounts that have accepted stay, so look those over at People.

`stet test` runs the tests, and `stet prove` runs the proofs. The tests and `--watch` need Node 22.15 or later, and a few tests need Chromium.

## A first adoption
This starts from an empty shelter, and a supervisor can take every step.

1. **Enter two animals.** In Animals, press "Add an animal", give the name Biscuit, and press "Add animal". Do the same for Mochi, whose kind is Cat.
2. **Enter a household for both lines.** In Households, press "Add a household", and give the name Alvarez and the Phone 503-555-0101. Under "Animals they'd like to meet", type Biscuit and pick it from the list, and then do the same for Mochi. Press "Add household".
3. **Enter one behind it.** Add Brooks in the same way, with 503-555-0102, for Mochi alone. Open the Call board, where both animals' cards say to call Alvarez next.
4. **Offer a meeting.** On Biscuit's card, press "Offer a meeting" and then "Place the hold". The page says "Biscuit is on hold. Call 503-555-0101." Mochi's card now names Brooks, and says "No. 2 in line. Everyone ahead is considering another animal."
5. **See the skip.** Offer Brooks a meeting with Mochi in the same way, and open Oversight. It lists one skip, Alvarez's, with "Mochi while No. 1" and "Was considering Biscuit". Under Today it says "No. 1 in line", since a skip costs no place.
6. **Record the adoption.** Back on the Call board, press "Adopt" on Biscuit's card, and then "Record the adoption".

The board now says "1 animal looking for a home". Its one card is Mochi's, which is on hold for Brooks and has "1 in line", since the adoption took Alvarez out of that line too.

## Limits
A household is known by its phone number, so the Phone field takes just one full number, and refuses one that another household has. **A household that gives another number can still be entered twice,** and could then hold two animals.

- A foreign number with its national 0 left in, other than as "(0)", can count as another number, and is dialed as typed.
- An upgrade doesn't point out a household that was entered twice.
- A search matches a number as it was punctuated.
- Each switch starts a fresh 48 hours, however many there have been.
- Renaming an animal adds nothing to the history.
- Changing an invitation's role doesn't change its sender.
- A photo that's cut short is accepted.

## What's proved
There are two kinds of proof, and each subject below says which it has. A household here is one entry, so one that was entered twice counts as two.

**Some rules hold for every change** that the server can make, provided that Stet's store works as it says. They're also checked each time that the server saves. Their proofs don't cover records that another release saved. As it starts, a new release checks only three things about those: the first item under Holds, that no line has a tie, and that nobody waits in a closed line or after they've stopped looking.

**Others hold for single functions** in the server, and have two gaps. That the screens ask about the right animal or household, and show the answer, is only tested. And "accepted" means that the function doesn't refuse. That it doesn't stop with an internal error instead, which would save nothing, is only tested.

### Holds
These hold for every change:
- An animal has at most one hold, and so does a household. A holder is always in that animal's line, and an animal that's paused, adopted or gone has no hold.
- A hold, whether from an offer or a switch, goes to a household only if everyone ahead of it holds another animal.
- A hold always says who offered it and when. Its meeting is never set in the past, or more than 14 days after the offer.

These hold for single functions:
- The next household to call is the first in line that holds no animal. There is one whenever anyone in the line is free, and a counselor's offer to it is accepted if the animal is ready and not on hold.
- An offer that's accepted replies with the Phone that's saved for its household at that moment. That the message gives it is only tested.
- A counselor's pass on the current hold is accepted, ends that hold, and removes just the one place.
- A switch is whole or not at all. One that's accepted ends the old hold, removes just that place, and gives the same household the chosen animal, offered by whoever switched it at that moment, with no meeting or note. One that's refused changes nothing.
- A switch changes no other household's place or hold, no news and no call on a card.
- A counselor's switch of the current hold is accepted if the chosen animal is ready and not on hold, the household is in its line, and everyone ahead of it there holds another.
- Only a supervisor can use End hold, and theirs is accepted if the hold and its plan are as they saw them. If the household is to keep its place, every line stays as it was, and otherwise it leaves that line.
- A pass, a switch, an adoption or End hold is refused unless it names the animal's current hold.
- A hold counts as stalled 16 days after its offer at the latest, and never until 48 hours after its meeting, or after its offer if it has no meeting.

### Places and skips
These hold for every change:
- A skipped household keeps its place: an offer removes no place, and a switch only the one that its own household gives up. No place is ever moved, a new one is at the back, and no two households in a line are ever tied.
- A household loses a place only when its own hold on that animal ends, the line closes, it stops looking, or staff take it off. Taking it off changes no other place, hold, animal or household, and is in the history.
- Nobody waits in a closed line, or after they've stopped looking. A line that has closed never reopens.
- An offer or a switch records one skip for each household that it goes past. The skip gives that household's position and the animal that it holds, and who got the offer, who made it and when. No other skip is ever recorded.

These hold for single functions:
- The rules for lines let a household that's looking join any open line that it isn't in, and be taken off any whose animal it doesn't hold. That staff's requests to do so are accepted is only tested.

### Adoption
These hold for every change:
- An animal is adopted only once, by the household that holds it. That empties its line, takes the household out of every other, and marks it as having adopted that animal. Nothing else marks a household so.

These hold for single functions:
- An adoption touches no place outside that animal's line and that household's own. A counselor's is accepted, and marks the animal as adopted, if the animal is ready, and its holder is looking and holds no other.

### To tell
These hold for every change:
- When a line closes, everyone in it but the adopter is owed news of that animal, in the same step. Nothing else makes news.
- News stays owed until it's settled, which adds one entry to the history, with who and when. Only the card's caller can settle it as "Told" or "Not reached", and only for an animal that the call covered.
- A household that stops looking is left with no news and no call. Only then is news settled as "No longer needed".
- A card has one caller at most. A call ends only when its caller ends it, a colleague takes the card over after 15 minutes or more, or the household stops looking.

These hold for single functions:
- Taking a card, putting it back and No answer change no place and no hold. Told changes no hold, and no place but those of the joining or withdrawal that's recorded with it.
- A call covers just the news that was owed when its card was taken. Taking a card and putting it back change no news and no history.
- An outcome, or putting a card back, is refused unless it names the card's current call and comes from its caller. One that's accepted frees the card.

### Records and history
These hold for every change:
- No animal or household is ever deleted, and no entry in the history or the record of skips is edited or removed.
- Each change to an animal's or a household's status gets a new revision number. Using that number to refuse a pause or a withdrawal from an out-of-date screen is only tested.
- A Phone that's entered or changed reads as one full number, which matches no other household's. Reading a number, and which ones match, are only tested.
- A change to a household's name or Phone adds just one entry to its history, with who, when, and the old and new text of what changed. Nothing else adds such an entry.

These hold for single functions:
- Editing a household changes no place and no hold.

### Roles
These hold for every change:
- Someone with no role changes none of the shelter's records. Only a counselor or a supervisor changes a hold, and only a supervisor ends one and leaves its household in line.

These hold for single functions:
- Someone with no role is refused every query about the shelter, in the same words whatever is saved. In the same way, staff are refused the Switch dialog's list, and anyone but a supervisor the skips. This covers the fourteen queries that src/privacy.stet lists, and not photos, replies to changes or how long a reply takes. Staff can still work out a skip from the lines and the history.

## What's only checked as it runs
- Every change is checked for the rule that only a supervisor sets someone else's name.
- Every change is also checked for the rule that no invitation stays open once its recorded sender has been disabled or lowered. Recording the sender, and what happens to an invitation that has none, are only tested.

## What's only tested
Tests cover the rest, and none of it is proved.

- **Holds.** They check which animals the Switch dialog lists and in what order, the reason that a refused offer or switch gives, and that a hold stalls as soon as its 48 hours are up.
- **Skips.** They check what Oversight makes of the recorded skips, and who is being skipped now.
- **To tell.** They check what that screen, its count and the call board show of the news that's owed, including the cards' order and Try later. They also check that a free card can be taken and its caller's outcome is accepted, that Told settles all of the call's news, and when No answer settles any as Not reached.
- **Records and history.** They check that the other events are in the history, including a switch's pass and offer. They also check what counts as one full number, when it matches another household's, that a new one is accepted, and which number a link dials.
- **Roles.** They check the rest of who may see what, including that no reply gives away a phone number or a colleague's address. Contact details, skips and the texts of recorded edits are private rows, and the compiler checks that only three functions in src/access.stet and the rules for changes open them.
- **Mishaps and upgrades.** They try people acting at once, screens that are out of date, lost replies, crashes and restarts. They also start the server on an earlier release's Phones, invitations and closed lines.
- **The whole server.** They compare it with a plain model, on generated days with three animals, three households and every role. They also check that no query about the shelter grows much faster than the shelter does, with up to 1,200 animals or a line of 1,200.
- **The page.** They run the example above. They check that only the dialog that was asked for last opens, that a form joins every line that its animals field shows, and that any names fit a line at 375 px. Everything else about the page, photos and accounts is only tested too.

## Reading the code
NOTES.md has the rules, and AGENTS.md says how to make a change. In src/, start with records.stet and state.stet for what's saved, rules/ for what every change has to pass, with a file for each subject, waitlist.stet and moves.stet for how the lines are read and changed, news.stet and calling.stet for what follows when one closes, and access.stet for who may do what. The page starts in site/src/app.stet.

The page uses Stet's look, data tables, dialogs, toasts, tabs, menus, tooltips, comboboxes, uploads and icons. It leaves out extra/sortable, since nobody may reorder a line, extra/zoomable, since a photo is only for recognizing an animal, and shortcuts, since every step belongs to one card. The cards on the board and on To tell, and the lines, aren't data tables, since their order is fixed. The Switch dialog has radio buttons and not a combobox, so that its whole list shows at once, with why an animal can't be picked.

Photos are kept as they were sent, at full size and with any location in them. Only those who have a role can fetch one.

## Putting it online
Stet's pages are experimental.

For a hosting service, run `stet release --verify --target x86_64-linux-gnu` and then `stet deploy docker`, which adds a Dockerfile and out/backup. Ship everything in out/, and give it these settings. `stet doc DEPLOY BACKUPS` has the rest.
- HOST=0.0.0.0 serves other machines, and PORT is 8080 by default. HOSTS lists the names that people call it by, separated by commas, such as notes.example.com or a router's nas.lan or nas.fritz.box. The server refuses any other, apart from an address or a local name such as localhost.
- STET_BEHIND_PROXY=https says that a proxy in front of it handles TLS. With no proxy, as on a local network, set it to `none`. Passwords and cookies then travel unencrypted.
- DATA is the folder that it saves in, which has to be on a disk that lasts. After the first start, set DATA_THERE=1, so that it won't start empty if that disk is missing. Back it up with `out/backup --from FOLDER --to NEW_FOLDER`, and never with cp.
- ADMIN_EMAIL and ADMIN_PASSWORD add a supervisor. Use an address that's yours, since its mail can reset the password. If no supervisor can sign in, a new address adds another.
- SMTP is the mail relay's HOST:PORT, and SMTP_LOGIN is user:password@HOST if it needs a login. MAIL_FROM is the sender's address, and SITE_URL is where a mail's links lead.

If People shows an invitation as "Sender not recorded", an earlier release saved it, and its sender may already have been disabled. Withdraw it, or send it again.
