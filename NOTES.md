# Notes

## Rules that must always hold

### Who may see and do what

| | Waiting | Driver | Dispatcher | Admin |
|-|-|-|-|-|
| See the yards, reviews, answers and fleet | | yes | yes | yes |
| Add a yard | | yes | yes | yes |
| Write a review in their own name, and edit or remove their own | | yes | | |
| Edit or remove someone else's review | | | | |
| Set an easy review aside, or restore it | | | | yes |
| Edit or remove a yard | | | yes | yes |
| Change the list of the fleet's tankers | | | yes | yes |
| See email addresses under People, and invite, let in or disable a driver | | | yes | yes |
| Enable an account, or withdraw an invitation that's disabled | | | | yes |
| See the driver's email address with each review | | | | yes |
| Give any role | | | | yes |
| See a run | | their own | yes | yes |
| Plan, repeat, edit, approve or delete a run | | | yes | yes |

A visitor sees only the forms for signing in and joining. Whoever joins by themselves waits to be let in, and until then can't tell what yards, tankers, reviews or runs there are, even from a refusal. No driver learns of another's runs, even from a refusal.

### Reviews

- Dispatchers and admins can never change what a review says, or remove it, even if they wrote it when they were a driver.
- The name that a review is shown with never changes. Staff can only set the name of someone who hasn't yet accepted their invitation, and nobody can correct one after that.
- A review that has been corrected is marked as edited. Writing, correcting or removing one leaves all the others alone.
- A review stays with its yard, and keeps the name and the address that its driver chose, so renaming a yard can't quietly make it about somewhere else. If either changes while the form is open, they're asked to choose again.
- Nobody reviews a visit that hasn't happened yet, or one before 2000-01-01. A review that was saved with such an early date still shows and counts, and can be set aside or removed, but any correction has to mend its date.
- **Setting aside.** An admin can set an easy review aside, with a reason of 1 to 200 characters that isn't only spaces, and can restore it. A difficult review is never set aside.
  - The review then speaks for no trip, so setting one aside never makes an answer easy. It's left out of the list's words, the chart and the fleet's table.
  - It stays as written, and isn't marked as edited. Wherever it's shown, it says "Set aside", with the reason. It's still in its yard's count, and still keeps the yard and its name from being removed or reused.
  - Its driver can correct or remove it. It counts again if they change its length, light or rating, but not if they change only its note or date.
  - Setting aside and restoring are refused if the review has changed since the admin saw it. That includes its note, and another admin's setting it aside.

### Yards

- A yard that has reviews, or is on a run, can't be removed.
- **Names.** A yard is never given a name that another has, or that another has had since one of its present reviews was written, whether by adding or by renaming. So a dispatcher can't shed a warning by renaming its yard and listing that name afresh. The yard itself may take a name back.
  - Names of yards, and of tankers, count as the same if they differ only in capitals, spaces, invisible characters, or the form of a character, such as a curly apostrophe, a long dash or a full-width letter. Two yards that were saved with such names both stay, and can still be edited.

### Answers

- An easy visit speaks for tankers of the same length or shorter, in the same light or better. It never vouches for a longer tanker, and a daylight success never vouches for darkness.
- A difficult visit speaks for tankers of the same length or longer, in the same light or worse. It always counts, and doesn't expire with age.
- The answer is **easy** if only easy reviews apply, **difficult** if only difficult ones do, **disputed** if both do, and **unknown** if none does. So one difficult review that applies keeps the answer from being easy, however many easy ones there are.
- An answer comes with every review that applies to it.

### Daily limits

- No account adds more than 100 reviews, 500 yards or 500 runs in a day, from midnight to midnight UTC, even by calls made at once. Corrections and removals are never limited.
- Only what's saved counts, once each, on the day that it's saved, and each copy of a repeated run is one. A repeat that would go over is refused whole. Removing something gives nothing back, and nor does a restart. What was saved before there were limits doesn't count.

### Runs

- A run has a name of 1 to 80 characters, a date in 2000 to 2099, a length, an optional driver, and 1 to 20 drops in order. A drop is a listed yard, in daylight or dark, and a yard may come more than once.
- Only an enabled driver can be chosen, which includes one who has been invited and hasn't yet accepted. If they stop being one, the run keeps them and says so. It can still be edited and approved, but can't be repeated until it has another driver, or none.
- An edit never silently undoes someone else's, and saving a run never silently loses a drop, whether it was typed in the form or saved by someone else.
  - If two people change a run's drops at once, the second chooses whose to keep. Whenever they're asked, they're shown the drops as they're saved now.
  - Enter in "Add a drop" never saves a run. It adds the yard that's highlighted, which starts as the first on offer, or none if nothing is typed. If no yard matches, the form says so. While that field holds anything but spaces, saving is refused beside it, and the form keeps what was entered.
- Each drop has its yard's present answer, and the run has its worst drop's. Worst first, that's difficult, disputed, unknown, easy. So a run is easy only if every drop is easy now, for the run's length and that drop's light.
- Nothing done to a run writes or changes a review.

### Repeating a run

- A repeat has a first date and 1 to 12 weeks. It plans one copy for that date and for every seventh day after it, one for each week. Each has the run's name, length, driver and drops, and is "Not approved".
- It's refused if any of the dates is outside 2000 to 2099, if the run has been deleted, or if its name, date, length, driver or drops aren't as they were shown. So approving the run doesn't stop a repeat, and an edit that has been undone needn't.
- A repeat saves all its copies or none, and saves them once, even if its reply is lost.
- Repeating a run changes no run that's already there. Each copy is a run of its own, and repeating again makes more, even on the same dates.

### Approval

- A drop's warnings are the difficult reviews that apply to it. Whoever approves a run is shown each drop's answer and all its warnings, new or not. Unless the run is easy, they have to give a reason of 1 to 200 characters, and they may give one if it is. Approving changes no answer.
- **What an approver has read.** Nobody approves a run without being told if the run, an answer or a warning has changed since they read it. They're refused once, and their reason is kept. Someone else's approval is a change, so of two who approve at once, the second is refused.
  - Opening "Approve…" afresh, with no reason waiting, is a new reading.
  - Coming back to a reason that they typed earlier counts as having stayed on the screen. So do Back, Forward, a reload, and loading the screen's address again in the same tab. Once they've approved or canceled, only Back and Forward do, until the page is next loaded.
- A warning is new, and is marked "New" for an approver, just if the run has an approval, and the warning wasn't there then as it now reads.
  - It reads differently once its length, light, date or note has changed, but not if its yard is renamed. One that's reworded and then put back isn't new, so an approval survives it. One that's removed and written again is new, even in the same words.
- An approved run shows "Check again", naming the drops, while any drop has a worse answer than at approval, or a new warning. So no run shows "Approved" while a drop has a warning that its approver wasn't shown, even if both were saved at once.
- A run starts as "Not approved". Changing its length, its drops or their order makes it so again, and changing them back doesn't bring the approval back. Changing its name, date or driver leaves it approved.

## Other rules

### People

- Two people may have the same name.
- Admins can demote or disable each other.
- An invitation outlasts its sender's account, and can be withdrawn.
- A driver's reviews still count, and an approver's approvals still stand, after their account is disabled or given another role.

### Reviews and answers

- A length is in meters, to the centimeter, from 4 to 60. Above 26 m, the review form asks whether it's in feet.
- There's no answer until a length is given. The time of day is daylight or dark, and not a clock time. It starts as daylight, and every answer says which trip it's for.
- A yard's line in the list says in words which lengths have each answer, and leaves out those that are unknown.
- Behind an answer, difficult reviews come first, and then the latest visits.
- A driver can review a yard more than once, and each review counts. To move one to another yard, they remove it and write it again.
- The page refuses a visit that's dated after the driver's own today, which it checks each minute. The date that a form opened with stays until they change it. The server doesn't know their time zone, so it allows any date that has begun somewhere.
- A review says how its yard was listed if the name or the address has changed since. So does the yard's line in the list, which a search for the old name still finds, and so does a run's drop. Filling in a blank address isn't a change.

### Finding a yard

- The review form and "Add a drop" offer first the yard whose name counts as the same as what's typed.
- The form for a new yard points out similar names, as advice. Those are the names that contain the typed one or are contained in it, ignoring what's ignored when names are compared, and from three characters on, those that have all its words. It shows the four that are nearest in length, and the rest on request.
- If a new yard's name is refused as taken, the form shows first the yard that holds it, by its present name, and that can be chosen. It stays first while more is added to that name.

### Runs

- A new drop's light has to be chosen.
- The fleet only saves typing a length, so changing it never changes a review or a run's length.
- A run that isn't easy lists the fleet's tankers for which every drop would be easy, longest first, or says that there are none.
- The Runs screen lists those dated the reader's today or later: "Check again" first, then the soonest, then by name. The menu counts just those that are to check again. Earlier runs are listed apart, latest first, 20 to a page.
- On the approval screen, a drop's new warnings come first. Those, and the rest, each have the latest visits first.
- Deleting a run is refused if it has been edited since it was shown.
- Coming and earlier runs can both be repeated. The form starts with a week after the run's date and 1 week, and lists the dates. It keeps what was entered if it's refused, even once the run is deleted. A repeat that's saved leads to the Runs screen, and says how many were planned.
- From the run's date on, by the driver's own calendar, each drop offers them the review form, with its yard, length, light and date but no rating. Posting it leads back to the run.
- A drop says "Reviewed" to the run's driver, and nobody else, while they have a review of that yard with that date, whatever its length and light. It still offers the form, since a yard may come twice.

### Forms and screens

- A new review that's half written stays on the device, for that account, until it's posted or discarded. It comes back by itself in the same form on the same day, and is otherwise offered. A reload closes a dialog, such as the one for a correction, and only quotes the text that was typed in it.
- A run's form is kept on the device until it's saved or canceled, and so is an approver's reason. Text in "Add a drop" is only kept while its tab is open.
- A refusal for a daily limit gives the limit and when it ends, and the form keeps what was entered. If only some of a repeat's copies would fit, it says how many.
- Every screen fits a phone that's 390 pixels wide. A long name wraps, and a tanker's length stays in view.
