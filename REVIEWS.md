# Reviews

## 2027-01-09, at 8d473a1

The cases start from `set_up_firm` in src/firm.tests. Ann and Bo are drivers, Dee is a dispatcher, and "North" goes to Mill Lane in the dark and then Harbor Road in daylight.

### Bugs, worst first

**1. A run's form that comes back from the device hides the drops that someone else has saved.**
- Input: Dee opens "Edit run" on North, makes drop 2 Dark, and clicks "Yards". An admin adds Quarry to North, and saves. Dee presses Back, and then "Save run". It's the same if she stays on the form while the admin saves, and then reloads.
- Right: she's shown the admin's drops before she chooses. NOTES.md says "the second is shown what the first saved, and chooses whose to keep". A form that has stayed open does say "Someone else has saved these drops: …".
- Seen: only "This changed while you were editing", with "Keep mine" and "Use theirs". Quarry is nowhere on the screen. "Keep mine" and "Save run" then take off a delivery that she never saw.

**2. A dispatcher can shed a warning by renaming its yard and listing it afresh, if the yard has been renamed before.**
- Input: Bo reviews "Kiln Rd" as difficult at 12 m in daylight. Dee corrects its name to "Kiln Road". She later renames it "Old entry", and adds a new yard, "Kiln Road". Ann reviews that as easy at 16.5 m in daylight.
- Right: "Kiln Road" stays with Bo's warning. NOTES.md says that "a dispatcher can't shed a warning by renaming its yard and listing that afresh". The narrower rule just before those words does hold, since no review was written under "Kiln Road".
- Seen: every step is accepted. At 16.5 m, a search for "kiln road" finds one line, "Kiln Road, Easy", with no sign of the warning or the other entry.

**3. A repeat whose reply is lost is saved twice after a reload, if its form was left as it opened.**
- Input: Dee opens "Repeat weekly" on North, changes nothing, and presses "Repeat". Its replies are lost for a minute, and the page says "This may or may not have been saved. Please check." The network comes back. She reloads, and presses "Repeat".
- Right: one copy, or else she's told that the first was saved. The ticket says that a repeat "saves them once, even if its reply is lost". With no reload, the second press adds nothing. With 4 weeks entered, or a reload after 5 seconds, the page says "The form that you sent before this page loaded was saved."
- Seen: the reloaded form is just as she sent it, with no message, and there are then two runs on March 9. Going to "Runs" and Back, in place of the reload, does the same.

**4. Someone else's action closes the dialog in which a driver is correcting a review, and the correction is lost.**
- Input: Ann's easy review is the 20th on the Reviews screen. She presses "Edit", and chooses Difficult. Before she saves, Bo posts a review of any yard.
- Right: the dialog stays until she saves or cancels. NOTES.md only has a reload closing it.
- Seen: it vanishes with no message, and the review is still easy. If she had typed a note, that alone is quoted. It also vanishes on a yard's screen, if an admin sets the review aside while it's behind the answer there.

**5. Two drivers whose names differ by a stray space can't be told apart in a run's form.**
- Input: Dee invites bob@example.com as "Bo ", with a space at the end, and opens "Plan a run".
- Right: each Bo has an address beside the name, as they do when the names are exactly the same.
- Seen: the choices are "No driver", "Ann", "Bo" and "Bo".

### Gaps for the owner to decide

README.md or NOTES.md allows each of these. I tried each, and each could hurt someone.
- **A dispatcher can make a yard easy in a driver's name.** Dee invited an address of her own as "Bo", and reviewed New Farm from it. Ann saw "Easy", from "Bo". Only an admin sees the address.
- **A driver can undo a setting aside.** Changing that review from 18 m to 17.99 m made New Farm easy again, and the admin's reason was gone.
- **Another spelling splits a yard.** "Quarry." was accepted beside "Quarry". One was easy at 16.5 m, and the other difficult.
- **An approval outlasts a change of place.** Dee approved a run to New Farm, which has no reviews, and then edited that yard to "Docks", in Hull. Its driver saw "Docks" and "Approved by Dee: Rang New Farm", with no sign of the change.
- **A disabled admin can come back.** One invited a second address as an admin, was disabled, and then accepted the invitation.
- **One flooded yard stops whole screens.** With the longest warnings at one yard, its run's approval screen failed at 20,000, its answer and the list of coming runs at 30,000, and the list of yards at 40,000. The daily limit is for each account, and a dispatcher can invite more. I used 400 accounts, and it took minutes.

### What else I tried, and found right

- On the built server: 44,460 coming runs of 20 drops, made by repeats (listed in 0.25 s, and kept through a kill), eight approvals at once (one saved), 60 repeats at once at the daily limit (41 saved, each whole), dates and weeks at and past their limits, bad cursors, a visitor, another's run, and a dispatcher inviting an admin's address.
- On the page: odd lengths, and "16,5" in German; the list's words and answers at 4 m, 60 m and ties; a warning that arrives while an approval is being refused; a review through lost replies, an outage and a reload; two half-written reviews of one run; a run that's deleted while it's being edited; and a run's screen that's offline as a warning comes.

## 2027-01-09, again, at 19b1d4f

This looks where the review above didn't. The code is the same, so its bugs still stand. The cases start from the same firm. I saw each in a scene, and 1, 2 and 6 in Chromium against the built server too.

### Bugs, worst first

**1. A run is approved over a warning that came while its approver was reading a drop's reviews.**
- Input: North has Quarry as its last drop. Dee opens "Approve…", reads "No warnings" at Mill Lane, types the reason "Back gate at Quarry", and clicks "Quarry" to read its reviews. Ann posts Mill Lane as difficult at 12 m in daylight: "Bridge is down". Dee presses Back, and then "Approve".
- Right: she's refused once, as she is if she stays on the screen. NOTES.md says that an approver "is refused if the run, an answer or a warning has changed since".
- Seen: her reason is back in its field, nothing says that anything has changed, and the first press gives "Approved by Dee: Back gate at Quarry". The warning is drawn, unmarked, but with ten drops it's above the top of the window, since Back keeps her place. On a slow line, Back first shows "No warnings" again, and then changes it silently. The run never says "Check again" for that warning. A change to the run's length gets through in the same way.

**2. Pressing Enter on a misspelled drop saves the run without it.**
- Input: North is approved. Dee opens "Edit run", types "Quary" in "Add a drop", and presses Enter, which is how a drop is added.
- Right: the form stays, and says that the yard isn't listed. The review form refuses a yard's field that has anything but a yard.
- Seen: the run is saved and the form closes, with no word about "Quary". It says "Every drop is easy at 16.5 m" and "Approved by Dee", though Quarry is difficult. "Plan a run" does the same, and saves a half-entered run. So does typing "Quarry" correctly and pressing "Save run" while that's still in the field.

**3. A listed yard can't be put on a run if 50 others match its name.**
- Input: "York Road" has no address. "Customer 0" to "Customer 49" are at "0 Hull Road, York" and so on. Dee types "York Road" in "Add a drop".
- Right: "York Road" is offered. NOTES.md lets any listed yard be a drop, and its address is optional.
- Seen: only the 50 customers are offered, with no sign of more, and there's nothing further to type. Enter adds "Customer 0". The review form's list leaves it out too, and then says "Choose a yard from the list."

**4. A driver is told that a yard is already listed, isn't shown which, and is steered into listing it twice.**
- Input: "Hill Top Farm" has a warning at 12 m. Ann types "Hilltop Farm" in the review form, gets "No matches", chooses "It isn't listed", and enters that name.
- Right: "Hill Top Farm" is pointed out. NOTES.md says that those are the same name, and that "The form for a new yard points out similar names".
- Seen: no yard is pointed out. The refusal says "There's already a yard with that name. If this is another, add its town or street." "Hilltop Farm, Hull" is then accepted, again with none pointed out. After her easy review, a search for "hilltop" at 16.5 m finds one line, "Easy". A renamed yard's old name is refused without showing the yard either, and "Mill Lane Depot" doesn't point out "Mill Lane".

**5. A run's form that has stayed open can hide the drops that someone else has saved.**
- Input: Dee has "Edit run" open. Someone else adds Quarry, which appears in her form. She makes drop 2 Dark. They take Quarry off again, and she presses "Save run".
- Right: she's shown their drops before she chooses, as in bug 1 of the review above. Here the form was never left.
- Seen: "Keep mine" and "Use theirs", with no "Someone else has saved these drops". "Keep mine" and "Save run" put the canceled delivery back.

**6. A long name with no spaces pushes some messages off a phone's screen.**
- Input: at 390 pixels, with a yard named "Northumberland_Agricultural_Cooperative_Society_Depot", choose "Add a yard" and type "North".
- Right: NOTES.md says "Every screen fits a phone that's 390 pixels wide. A long name wraps".
- Seen: the name is cut off, and the dialog scrolls sideways. With a name of 80 W's, the screen also overflows at "That yard is now listed as …", at a half-written review that's offered, and at a clash over a run's name.

### Gaps for the owner to decide

NOTES.md allows each of these. I tried each, and each could hurt someone.
- **A night run stops being watched at midnight.** North was approved for March 2, with a drop in the dark. A warning for that drop came at 00:10 on March 3. The run needed checking again, but its driver's Runs screen said "There are no runs today or later", and the menu had no count.
- **A review of a yard that had no address follows it anywhere.** Quarry's address was filled in as "Leeds", and later changed to "Hull". Its earlier reviews still counted, with no word of the change.

### What else I tried, and found right

- On the built server: an upgrade from the release before repeats (an approval held, and only a later warning was new), approving over 12,000 short warnings (under 0.1 s), two admins disabling or demoting each other at once (one won), a restart with ADMIN_EMAIL set to a driver's address, and odd characters in a yard's name.
- On the page: a warning that comes during an outage, or while the approver's tab is hidden; clashes over a run's driver and length; moving a drop as someone else removes it; a yard that's removed while it's in a run's form; a run that's edited while its deletion is being confirmed; a half-written review in a second tab, on the next day, or after a rename; the last page of runs emptying; bad lengths in an address; "5.5" and "5,5" in three languages; and the review form's date at UTC+14 and UTC−11.
