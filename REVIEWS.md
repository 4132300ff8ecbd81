# Reviews

## 2027-01-08, at e953400
I found two small bugs, and nothing that loses saved data or gives an animal or a household entry two holds.

### What I tried
- **The built server against a model of my own:** 12,000 random steps, with a kill and a restart about every 500. Lines, the board, the Switch list, skips and To tell all agreed.
- **Twelve callers at once,** offering and switching, with four kills. All 1,678 accepted switches were whole, and were in the history once.
- **300 animals and 4,000 households.** The slowest query that I timed took 0.2 s, and a restart 0.3 s.
- **Strangers and roles:** a visitor, staff, a disabled supervisor, a counselor lowered under an open dialog, and inviting an address that has an account.
- **The page, in scenes and partly in Chromium:** slow requests, dialogs that a colleague overtakes, a reload while typing, another time zone, a phone's width and 1,800 random steps. Also odd names and numbers, and the third No answer.

### Bugs
**1. On a slow connection, Switch replaces an open dialog with another household's.**
- Input: Alvarez holds Biscuit and Brooks holds Pip, and Mochi's line is Alvarez, Brooks. On the call board, press Switch on Biscuit while that request takes 5 s (`:late_request(5s)`, only for `/_calls/switching/choices`). Before its dialog comes, press Switch on Pip. "Switch Brooks from Pip" opens, and lists Mochi.
- Right: that dialog stays until it's sent or canceled. It's the one that the counselor asked for last, and a switch can't be undone.
- Seen, in Chromium too: when the first reply comes, the dialog turns into "Switch Alvarez from Biscuit", which also lists Mochi. A counselor who misses the change, picks Mochi and sends it switches Alvarez, who loses first place for Biscuit. An open Pass dialog for Pip is replaced in the same way, and its half-typed note is only quoted in Alvarez's dialog.

**2. Spaces inside "(0)" let a number in twice, and its link dials the wrong number.**
- Input: enter one household with `+33 1 23 45 67 89`, and another with `+33 ( 0 ) 1 23 45 67 89`.
- Right: the second is refused, as it is when written with `(0)`. NOTES.md says that spaces are ignored anywhere, that no household gets another's number "however it's punctuated", and that a link leaves out the "(0)".
- Seen: both are saved, and each can hold an animal. The second's link is `tel:+330123456789`.

### For the owner to decide
Each of these follows NOTES.md or README.md. I tried each, and it could hurt someone.
- **A switch is refused when a free household is ahead in the chosen line,** though the ticket doesn't list that refusal. It's the open question in NOTES.md. Allowing it would let the switching household jump the line.
- **A household can be entered twice, and hold two animals.** A second number does it, and so does the same foreign number with its national 0 left in: `+61 412 345 678` and `+61 0412 345 678`, or `+61 2 9374 4000` and `+61 (02) 9374 4000`. Those links dial the extra 0, and nothing says "Check this number".
- **Switching can keep a household from ever showing as stalled.** A counselor who re-added it to the line that it had left, and switched it back every 47 hours, kept it on hold for 23 days with no flag. The ticket asks for the fresh 48 hours.
- **Raising an invitation's role doesn't make it yours.** One supervisor invites Bo as staff, a second makes Bo a supervisor, and the second is then disabled. Bo's invitation stays open as a supervisor's, and People names only the first as its sender.
- **A photo is served just as it was sent,** so everyone with a role can read any location in it, such as a foster home's.
