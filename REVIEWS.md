# Reviews

## 2027-01-08, at e953400
I found two small bugs, and nothing that loses saved data or gives an animal or a household entry two holds.

### What I tried
- **The built server against a model of my own:** 12,000 random steps, with a kill and a restart about every 500. Lines, the board, the Switch list, skips and To tell all agreed.
- **Twelve callers at once,** offering and switching, with four kills. All 1,678 accepted switches were whole, and were in the history once.
- **300 animals and 4,000 households.** The slowest query that I timed took 0.2 s, and a restart 0.3 s.
- **Strangers and roles:** a visitor, staff, a disabled supervisor, a counselor lowered under an open dialog, and inviting an address that has an account.
- **The page, in scenes and partly in Chromium:** slow requests, dialogs that a colleague overtakes, a reload while typing, another time zone, a phone's width and 1,800 random steps. Also odd names and numbers, and the third No answer.

### Bugs
**1. On a slow connection, Switch replaces an open dialog with another household's.**
- Input: Alvarez holds Biscuit and Brooks holds Pip, and Mochi's line is Alvarez, Brooks. On the call board, press Switch on Biscuit while that request takes 5 s (`:late_request(5s)`, only for `/_calls/switching/choices`). Before its dialog comes, press Switch on Pip. "Switch Brooks from Pip" opens, and lists Mochi.
- Right: that dialog stays until it's sent or canceled. It's the one that the counselor asked for last, and a switch can't be undone.
- Seen, in Chromium too: when the first reply comes, the dialog turns into "Switch Alvarez from Biscuit", which also lists Mochi. A counselor who misses the change, picks Mochi and sends it switches Alvarez, who loses first place for Biscuit. An open Pass dialog for Pip is replaced in the same way, and its half-typed note is only quoted in Alvarez's dialog.

**2. Spaces inside "(0)" let a number in twice, and its link dials the wrong number.**
- Input: enter one household with `+33 1 23 45 67 89`, and another with `+33 ( 0 ) 1 23 45 67 89`.
- Right: the second is refused, as it is when written with `(0)`. NOTES.md says that spaces are ignored anywhere, that no household gets another's number "however it's punctuated", and that a link leaves out the "(0)".
- Seen: both are saved, and each can hold an animal. The second's link is `tel:+330123456789`.

### For the owner to decide
Each of these follows NOTES.md or README.md. I tried each, and it could hurt someone.
- **A switch is refused when a free household is ahead in the chosen line,** though the ticket doesn't list that refusal. It's the open question in NOTES.md. Allowing it would let the switching household jump the line.
- **A household can be entered twice, and hold two animals.** A second number does it, and so does the same foreign number with its national 0 left in: `+61 412 345 678` and `+61 0412 345 678`, or `+61 2 9374 4000` and `+61 (02) 9374 4000`. Those links dial the extra 0, and nothing says "Check this number".
- **Switching can keep a household from ever showing as stalled.** A counselor who re-added it to the line that it had left, and switched it back every 47 hours, kept it on hold for 23 days with no flag. The ticket asks for the fresh 48 hours.
- **Raising an invitation's role doesn't make it yours.** One supervisor invites Bo as staff, a second makes Bo a supervisor, and the second is then disabled. Bo's invitation stays open as a supervisor's, and People names only the first as its sender.
- **A photo is served just as it was sent,** so everyone with a role can read any location in it, such as a foster home's.

## 2027-01-08, at beec9c0
A second review of the same code, which looked where the first didn't. I found three small bugs, all in the page, and nothing that harms saved data.

### What I tried
- **The page in Chromium:** the pickers, search, double clicks and taps over a dialog's button, Back under a question, a session that ends under a dialog, and another person signing in there. Also photos that are too large, cut short or not pictures, the longest notes, and long names on a phone.
- **Real upgrades,** from builds of 258e689 and 0fe4ef0, with a dialog open through each. Nothing was lost, and the first release then refused the newer data.
- **The data folder** cut short, damaged, missing a file, behind a link and opened twice. In scenes, a full disk, the clock set back two hours, and a meeting in the hour that daylight saving skips.
- **Accounts:** joining with an invited or a taken address, an expired invitation, a restart while mail is down, a changed ADMIN_EMAIL, and two supervisors lowering each other at once, 30 times.
- **Changes and screens at size,** with 4,000 households and 36,000 skips. Closing a line of 4,000 took 0.1 s. The slowest screen was To tell, at 8 s for 4,000 cards.
- **Not tried:** out/backup and the Dockerfile, since `stet deploy docker` needs a tool that wasn't installed.

### Bugs
**1. An animal that's typed but not picked is dropped without a word, so the household isn't in its line.**
- Input: on To tell, take Chen's card, press Told and choose "Add them to other lines". Under "Animals they'd like to meet", type Mochi and press Enter. Type Clover, click in the note, and press "Record as told". The field still shows both names.
- Right: Chen joins both lines, or the form is refused at that field. Staff add a household "to the lines it wants", and a place can't be backdated. "Add to line" does refuse such text, with "Choose one of the options."
- Seen, in Chromium: the page says "Recorded that Chen was told", and the card goes. Chen is in Mochi's line and not in Clover's, and nothing says so. "Add a household" does the same: type Mochi, press Tab and send it, and the household is saved in no line, though there the next screen shows that.

**2. After an offer, the page says to call a number that has been corrected.**
- Input: Alvarez is next for Biscuit, with 503-555-0141. A counselor presses "Offer a meeting". Staff then correct the Phone to 503-555-0114. Five seconds later, the counselor presses "Place the hold".
- Right: the message gives 503-555-0114, or no number. The dialog says to place the hold before dialing, so this is the number that gets dialed.
- Seen, in Chromium: "Biscuit is on hold. Call 503-555-0141.", while Biscuit's card on the same screen has 503-555-0114.

**3. On a phone, a long animal's name makes a line hard to read.**
- Input: Alvarez-Montgomery holds "Sir Reginald Fluffington", and is in Mochi's line. Open Mochi's file with 375 px for the page.
- Right: the household's name can be read, since it says whom the × beside it takes off the line. Names may have 60 characters, and this one has 24.
- Seen, in Chromium: the badge "Considering Sir Reginald Fluffington" takes the row, and the household's name runs down the screen two or three letters at a time.

### For the owner to decide
- **An animal can be typed over with no trace,** as a household once could. While Pip was on hold, staff renamed it Rex. No entry was added, and the holder's history then said that it had joined Rex's line and been offered Rex.
- **A search finds a number only as it was punctuated.** With 503-555-0001 saved, `5035550001` and `(503) 555-0001` find nobody in Households, and "Find a household by name or phone" is the same. Staff may take a caller for a new household, and enter it under another number.
- **An upgrade keeps a household that was entered twice, and doesn't point out the pair.** The first release saved both `(503) 555-0143` and `(503) 555-0143 9-5`, and both still wait in one line. A saved `555-0142` also doesn't stop a new `503-555-0142`.
- **A photo that's cut short replaces a good one.** The first 20 bytes of a PNG were accepted, the old photo was gone, and the page had no picture to show.
