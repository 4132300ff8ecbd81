# First in Line

An adoption list for an animal shelter. A household may wait for several animals but holds first choice on only one, so the other lines keep moving.

- **Staff** enter animals and households, and add each household to the lines that it wants.
- **Counselors** work from the call board, which names the next household to call for every animal. They offer a meeting, which holds the animal, and record an adoption or a pass.
- **Supervisors** end stalled holds, see who has been skipped and why, and give out roles.

## Starting it

    ADMIN_EMAIL=you@example.com ADMIN_PASSWORD='a long password' stet run --watch

Open http://127.0.0.1:8081 and sign in with those, as the first supervisor. Then invite colleagues from People. They can also create their own accounts, and see nothing until you give them a role. Any supervisor can demote or disable another. `stet run` prints the mail in place of sending it. The server also starts with no settings at all, but then there's no supervisor to let anyone in.

`stet test` runs the tests, and `stet prove` the proofs. The tests and `--watch` need Node 22.15 or later.

## What's proved
These hold for every change that the server can make, taking Stet's store on trust. They're also checked each time that it saves.

- An animal has at most one hold, and so does a household. A holder is always in that animal's line.
- A hold goes to a household only if everyone ahead of it holds another animal.
- A skipped household keeps its place: an offer removes no place, no place is ever moved, and a new one is at the back.
- An animal is adopted only once, by the household that holds it. That empties its line, and takes the household out of every other.
- Nobody waits in a closed line, or after they've stopped looking.
- Someone with no role changes none of the shelter's records. Only a counselor or a supervisor changes a hold, and only a supervisor ends one and leaves its household in line.
- No entry in the history or the record of skips is ever edited or removed.

These are proved of single functions. That the screens and their calls pass the right animal and show the answer is only tested.

- The next household to call is the first in line that holds no animal. There is one whenever anyone in the line is free, and an offer to it is accepted if the animal is ready and not on hold.
- A pass removes just the one place, and an adoption touches no place outside that animal's line and that household's own.

## What's only tested
- Who may see what, and that only a supervisor can use End hold. Contact details and skips are private rows, and the compiler checks that only two functions in src/access.stet open them.
- That each skip and each event is recorded, and when a hold counts as stalled.
- That the same phone number isn't entered for two households. The proofs know a household only by its record.
- Counselors acting at once, screens that are out of date, lost replies, crashes and restarts. Generated days at the shelter are compared with a plain model.
- Everything about the page, photos and accounts.

## Reading the code
NOTES.md has the rules and the open questions. In src/, start with records.stet and state.stet for what's saved, waitlist.stet and moves.stet for how the lines are read and changed, and access.stet for who may do what. The page starts in site/src/app.stet.

The page uses Stet's look, data tables, dialogs, toasts, tabs, menus, tooltips, comboboxes, uploads and icons. It leaves out extra/sortable, since nobody may reorder a line, extra/zoomable, since a photo is only for recognizing an animal, and shortcuts, since every step belongs to one card. The board's cards and the lines aren't data tables, since their order is fixed.

Photos are kept as they were sent, at full size and with any location in them. Only those who have a role can fetch one.

## Putting it online
Stet's pages are experimental.

For a hosting service, run `stet release --verify --target x86_64-linux-gnu` and then `stet deploy docker`, which adds a Dockerfile and out/backup. Ship everything in out/, and give it these settings. `stet doc DEPLOY BACKUPS` has the rest.
- HOST=0.0.0.0 serves other machines, and PORT is 8080 by default. HOSTS lists the names that people call it by, separated by commas, such as notes.example.com or a router's nas.lan or nas.fritz.box. The server refuses any other, apart from an address or a local name such as localhost.
- STET_BEHIND_PROXY=https says that a proxy in front of it handles TLS. With no proxy, as on a local network, set it to `none`. Passwords and cookies then travel unencrypted.
- DATA is the folder that it saves in, which has to be on a disk that lasts. After the first start, set DATA_THERE=1, so that it won't start empty if that disk is missing. Back it up with `out/backup --from FOLDER --to NEW_FOLDER`, and never with cp.
- ADMIN_EMAIL and ADMIN_PASSWORD add a supervisor. Use an address that's yours, since its mail can reset the password. If no supervisor can sign in, a new address adds another.
- SMTP is the mail relay's HOST:PORT, and SMTP_LOGIN is user:password@HOST if it needs a login. MAIL_FROM is the sender's address, and SITE_URL is where a mail's links lead.
