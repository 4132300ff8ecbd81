# Notes

## Open questions
- **When is a hold stalled?** The brief doesn't say. The app flags one that has no outcome 48 hours after the offer, or after the meeting if a time was set. It never ends one by itself.
- **May a supervisor end a hold that isn't flagged yet?** We say yes, with a reason, since it's the only way to undo a mistaken offer without costing the household its place.
- **Does a household keep its place when its hold is ended?** The supervisor chooses each time. One that keeps it may be next to call again at once.
- **What if a household is first in several lines?** It's named for each of them until one is offered, and the counselor is told so. We don't ask households to rank their animals.
- **What if an animal is returned?** An adoption is final here, so staff enter the animal again, with a new line.

## Rules that always hold
Who may do what. Each role includes the one above it, and households don't sign in.

| Role | May |
|-|-|
| Newcomer | See nothing about the shelter, until a supervisor gives them a role |
| Staff | See and enter animals and households, add a household to a line or take it off, and see holds and history |
| Counselor | Offer a meeting, and record an adoption or a pass on any counselor's hold |
| Supervisor | End a hold, see the record of who was skipped and why, and manage accounts |

- An animal has at most one hold, however many counselors are calling.
- A household has at most one hold, however many counselors are calling.
- Nobody jumps the line. A meeting goes to the first household in it that isn't considering another animal.
- A skipped household keeps its original place. No place is ever moved, and a new one is at the back.
- A household that holds an animal is in that animal's line.
- An animal is adopted only by the household that holds it, and only once.
- An adoption removes that household from every other line, and closes the animal's own.
- The history and the record of skips are never changed.
