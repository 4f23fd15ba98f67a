# Reviews

## 2027-01-09, at 8d473a1

The cases start from `set_up_firm` in src/firm.tests. Ann and Bo are drivers, Dee is a dispatcher, and "North" goes to Mill Lane in the dark and then Harbor Road in daylight.

### Bugs, worst first

**1. A run's form that comes back from the device hides the drops that someone else has saved.**
- Input: Dee opens "Edit run" on North, makes drop 2 Dark, and clicks "Yards". An admin adds Quarry to North, and saves. Dee presses Back, and then "Save run". It's the same if she stays on the form while the admin saves, and then reloads.
- Right: she's shown the admin's drops before she chooses. NOTES.md says "the second is shown what the first saved, and chooses whose to keep". A form that has stayed open does say "Someone else has saved these drops: …".
- Seen: only "This changed while you were editing", with "Keep mine" and "Use theirs". Quarry is nowhere on the screen. "Keep mine" and "Save run" then take off a delivery that she never saw.

**2. A dispatcher can shed a warning by renaming its yard and listing it afresh, if the yard has been renamed before.**
- Input: Bo reviews "Kiln Rd" as difficult at 12 m in daylight. Dee corrects its name to "Kiln Road". She later renames it "Old entry", and adds a new yard, "Kiln Road". Ann reviews that as easy at 16.5 m in daylight.
- Right: "Kiln Road" stays with Bo's warning. NOTES.md says that "a dispatcher can't shed a warning by renaming its yard and listing that afresh". The narrower rule just before those words does hold, since no review was written under "Kiln Road".
- Seen: every step is accepted. At 16.5 m, a search for "kiln road" finds one line, "Kiln Road, Easy", with no sign of the warning or the other entry.

**3. A repeat whose reply is lost is saved twice after a reload, if its form was left as it opened.**
- Input: Dee opens "Repeat weekly" on North, changes nothing, and presses "Repeat". Its replies are lost for a minute, and the page says "This may or may not have been saved. Please check." The network comes back. She reloads, and presses "Repeat".
- Right: one copy, or else she's told that the first was saved. The ticket says that a repeat "saves them once, even if its reply is lost". With no reload, the second press adds nothing. With 4 weeks entered, or a reload after 5 seconds, the page says "The form that you sent before this page loaded was saved."
- Seen: the reloaded form is just as she sent it, with no message, and there are then two runs on March 9. Going to "Runs" and Back, in place of the reload, does the same.

**4. Someone else's action closes the dialog in which a driver is correcting a review, and the correction is lost.**
- Input: Ann's easy review is the 20th on the Reviews screen. She presses "Edit", and chooses Difficult. Before she saves, Bo posts a review of any yard.
- Right: the dialog stays until she saves or cancels. NOTES.md only has a reload closing it.
- Seen: it vanishes with no message, and the review is still easy. If she had typed a note, that alone is quoted. It also vanishes on a yard's screen, if an admin sets the review aside while it's behind the answer there.

**5. Two drivers whose names differ by a stray space can't be told apart in a run's form.**
- Input: Dee invites bob@example.com as "Bo ", with a space at the end, and opens "Plan a run".
- Right: each Bo has an address beside the name, as they do when the names are exactly the same.
- Seen: the choices are "No driver", "Ann", "Bo" and "Bo".

### Gaps for the owner to decide

README.md or NOTES.md allows each of these. I tried each, and each could hurt someone.
- **A dispatcher can make a yard easy in a driver's name.** Dee invited an address of her own as "Bo", and reviewed New Farm from it. Ann saw "Easy", from "Bo". Only an admin sees the address.
- **A driver can undo a setting aside.** Changing that review from 18 m to 17.99 m made New Farm easy again, and the admin's reason was gone.
- **Another spelling splits a yard.** "Quarry." was accepted beside "Quarry". One was easy at 16.5 m, and the other difficult.
- **An approval outlasts a change of place.** Dee approved a run to New Farm, which has no reviews, and then edited that yard to "Docks", in Hull. Its driver saw "Docks" and "Approved by Dee: Rang New Farm", with no sign of the change.
- **A disabled admin can come back.** One invited a second address as an admin, was disabled, and then accepted the invitation.
- **One flooded yard stops whole screens.** With the longest warnings at one yard, its run's approval screen failed at 20,000, its answer and the list of coming runs at 30,000, and the list of yards at 40,000. The daily limit is for each account, and a dispatcher can invite more. I used 400 accounts, and it took minutes.

### What else I tried, and found right

- On the built server: 44,460 coming runs of 20 drops, made by repeats (listed in 0.25 s, and kept through a kill), eight approvals at once (one saved), 60 repeats at once at the daily limit (41 saved, each whole), dates and weeks at and past their limits, bad cursors, a visitor, another's run, and a dispatcher inviting an admin's address.
- On the page: odd lengths, and "16,5" in German; the list's words and answers at 4 m, 60 m and ties; a warning that arrives while an approval is being refused; a review through lost replies, an outage and a reload; two half-written reviews of one run; a run that's deleted while it's being edited; and a run's screen that's offline as a warning comes.
