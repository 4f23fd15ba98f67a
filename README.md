# Will My Tanker Fit

Fuel tanker drivers rate each delivery yard as easy or difficult, and give their tanker's length and whether it was dark. A dispatcher picks a length and a time of day, and sees **easy**, **difficult**, **disputed** or **unknown** for every yard. Opening a yard shows the reviews behind its answer, a chart of every length, and which of the fleet's tankers could go instead. Answers change on the screen as reviews come in.

- A dispatcher plans a **run**, which sends one tanker to several yards, and approves it. Its answer is its worst drop's, and it says "Check again" if a drop gets a worse answer or a new warning, which the approval screen marks as "New". Its driver sees it, and reviews each drop from it.
- "Repeat weekly" plans a copy of a run for each of 1 to 12 weeks. Each copy is a run of its own.
- An admin can set a mistaken easy review aside, with a reason, and can restore it. Admins see each review's driver's email address, since two people may have the same name.
- An account may add at most 100 reviews, 500 yards and 500 runs a day, from midnight to midnight UTC. Each copy of a run counts. Corrections and removals aren't limited.
- A yard's name can't be listed twice, even with other capitals, spaces or forms of a character. The form for a new yard also points out a name that contains the typed one, is contained in it, or has all its words. That can't catch a typo ("Quary"), an abbreviation ("Mill Ln", "St" or "&"), other punctuation inside a name ("Hill-Top Farm" for "Hill Top Farm"), different words added to each ("Mill Lane Depot" and "Mill Lane Yard"), or another name altogether. The two entries then stay separate, and one may be easy while the other has the warning.
- While a yard has a review, no other yard may be given any name that it has had since that review was written. Renames from before the server began to record them aren't known, so of the names that were given up by then, only those that a review was written under are kept. A release from before then won't start once one has been recorded.

[NOTES.md](NOTES.md) has the rules, and who may do what.

## Starting it

    ADMIN_EMAIL=you@example.com ADMIN_PASSWORD=a-long-password stet run --watch

Open http://127.0.0.1:8081, sign in as that admin, and invite a driver and a dispatcher under People. Their invitations are printed in the terminal. People can also join by themselves, and then wait to be let in. It needs Node 22.15 or later.

    stet test --scripts   # the tests; the scripts need Python 3 and Chromium
    stet prove            # the proofs
    stet accept           # records the saved types, after they change

## What's proved

These are about what the server saves and sends. What the page draws from that is only tested, unless a line says otherwise.

About answers, whatever reviews are saved:
- An easy visit speaks for tankers of the same length or shorter, in the same light or better. A difficult one speaks for the same length or longer, in the same light or worse. Neither speaks for any other trip.
- The answer is easy only if a driver found the yard easy with a tanker at least as long, in light at least as poor, and no difficult review applies. The other three answers are as NOTES.md defines them.
- A review that's set aside speaks for no trip, and a difficult review that applies always counts. Setting one aside makes no trip easy, and takes the warning off none.
- When the server answers for a yard, it answers the trip that was asked about, from every saved review of that yard that isn't set aside, and from no other. It sends each of the yard's reviews once, latest visit first: those that apply as the ones behind the answer, and the rest as the others.
- A review is sent as it was saved, with its own driver's name, its "edited" mark, any reason that it's set aside, and its yard's earlier name or address if that has changed. An admin is sent its driver's email address with it, and nobody else is.
- The list of yards has every yard once, with its own name, address and count of reviews, and each earlier name or address that it was reviewed under. The fleet's list has every tanker, with its saved length.
- What's sent for the list, the chart and the fleet's table agrees with the yard's own answer at every length. So do three things that the page works out: the chart's bands, the list's rows, and words such as "Easy up to 16.5 m". Those words begin with "Easy" only if some length is easy.

About runs:
- A run's answer is its worst drop's, from the reviews that are saved now. So it's easy only if every drop is easy, for the run's length and that drop's light.
- Each drop has its answer, its yard's name, and any earlier name or address that the yard was reviewed under. So a yard with no reviews can be renamed without its runs saying so.
- A dark drop that isn't easy says whether it would be in daylight. A drop says "Reviewed" to the run's driver alone, while they have a review of that yard with the run's date.
- The tankers that are offered for a run are exactly those for which every drop would be easy. That's proved for the run's own screen. The approval screen uses the same code, but no proof or test checks its list.
- An approver is sent each drop's answer and all its warnings, as they're saved. An approval is accepted exactly when it's from a dispatcher or an admin, the run and its answers and warnings haven't changed since, and it has a reason unless the run is easy. It records what they were sent, and changes nothing else.
- An approved run says "Check again", naming just the drops concerned, while any has a worse answer than at approval, or a new warning. Otherwise it says who approved it, and why. So it's never "Approved" with a warning that its approver wasn't sent.
- A warning is sent as new exactly when the run has an approval that didn't record it. Warnings are told apart by a SHA-256 fingerprint. That another review, or a reworded one, gets another fingerprint is only tested.
- A repeat is accepted exactly when it's from a dispatcher or an admin, the run's name, date, length, driver and drops are as they saw them, every date is in 2000 to 2099, its yards are listed, any driver is still enabled, and all the copies fit in the day's limit. It then adds one run for each week, seven days apart, with that name, length, driver and drops, and no approval. It changes no other run. That a refused one saves nothing rests on the store, and is tested.
- Planning, editing and deleting are accepted just when NOTES.md allows them, unless what the person saw has changed since. Each leaves the other runs alone. An edit keeps the approval just if it changes no more than the name, date or driver.

About who is answered:
- A run is only ever read for a dispatcher, an admin or its own driver. Looking up another driver's run fails as if it didn't exist. That no refusal, count or list then gives it away is only tested.
- No driver, dispatcher or admin is refused the yards, the fleet, the reviews, or an answer for a yard that's listed.
- Someone who is waiting is refused every call about yards, tankers, reviews, answers and runs, in the same words whatever is saved. What they're told of their own account depends on none of those. This covers the calls that are listed in src/privacy.stet, which are all that there are today.

About today's changes to reviews, yards and the fleet, including setting aside and restoring:
- Each is accepted just when NOTES.md allows it, unless what the person saw has changed since. That a review which is written after a rename doesn't keep the earlier name rests on the order of the store's ids, and is tested.
- Each saves just what was sent, and leaves every other review, yard, tanker and name alone. For a new review, that includes the yard's name and address. A rename also records the name that's given up, if the yard has a review.

About every change that the server saves, including any kind that's added later:
- Only a driver can write, edit or remove a review, and only their own. No change touches more than one review, and one that its driver has changed is marked as edited.
- Only an admin sets a review aside or restores it, and that changes nothing else in it. A difficult review is never set aside. A driver's correction makes it count again just if it has a new length, light or rating.
- No account adds more than 100 reviews, 500 yards or 500 runs on one UTC day. Each that's saved counts once, and nothing lowers a count.
- The name of a driver who has reviews doesn't change. Only dispatchers and admins can set someone else's name.
- A review keeps its yard, and the name and address that the yard had. A yard that has reviews isn't removed.
- A yard isn't given a name that another has, or that another's reviews were written under. Nor is it given one that another gave up while it had a review that's still saved, if this build made that rename. Which names count as the same is only tested.
- No review is written or corrected with a date before 2000, or one that hasn't yet begun anywhere in the world.
- Only dispatchers and admins can edit or remove a yard, or change the fleet. Nobody who is waiting can add a yard.
- Only dispatchers and admins change a run, and no change to a run changes a review. A run's yards are listed, and a yard on a run isn't removed.
- A change that adds runs leaves every run that's already there alone.
- A new run has no approval. An approval is given in its approver's own name, and never outlasts a change of length or drops.
- Only an admin enables an account. That a dispatcher can't get round that by a new invitation is only tested.

Where the proofs stop:
- They take Stet's store, its sign-in, and the sending of calls and replies on trust. They say nothing of a call that panics or runs out of memory, or of how long one takes. Memory does run out if one yard has enough of the longest warnings. Approving a run that goes there fails by 20,000, the yard's answer and a list with that run by 30,000, and the list of yards by 40,000. One account would need over 100 days to write that many, but a dispatcher can invite more accounts.
- A yard's answer, the newest reviews and the approval screen can also fail if the store is too busy to be read.
- The proofs cover the changes that this build makes, and not rows that something else saved. If such a review or run had lost its yard, reading it could be refused.
- That a driver's name stays on their reviews is checked each time a name is set, by `account.name_newcomer`, which panics if the account has any. That joining and inviting never reach that panic is only tested.

## What's checked on every save

These aren't proved, but a change that breaks one saves nothing.
- A dispatcher gives no role but driver, and only an admin gives the others.
- Staff only set the name of someone who hasn't yet accepted an invitation.

## What's only tested

- That a review is saved once through lost replies, races and crashes. src/model.tests compares the running server with a plain list, through corrections, removals, setting aside, changes of role and restarts.
- That a repeat saves all its copies or none, and once, through lost replies, a reload, crashes and a race with an edit. REVIEWS.md has a case where a reload lets it be saved twice.
- That a run's answer, approval and new warnings come through the store and the wire. src/run_model.tests compares them with a plain model, which keeps whole warnings. Other tests race an approval with a warning, and edits with each other.
- That the page sends the server what its approver had read, through Back, Forward, a reload or a closed tab. src/approver_model.tests compares each press with a plain model. A device that won't store anything forgets it at a reload.
- That a save never loses what's typed in "Add a drop", and that nobody is asked whose drops to keep without being shown the saved ones. src/editor_model.tests draws two people's edits.
- Which runs are in each list, their order, the menu's count, the order of a run's tankers, and saying that a driver is no longer available.
- What the page does with a run: its forms, listing a repeat's dates, drawing every warning for an approver with the new ones marked and first, filling in the review form, and knowing what day it is.
- That the daily limits hold through restarts and calls made at once, and that rows from an earlier release still open, even with a date before 2000.
- Which reviews are on each page of the newest, and the order of the yards and of the fleet.
- Which yards are offered or pointed out for a name, including the one that holds a name that's refused. src/naming_model.tests compares who may have each name with a plain model, through renames, removals and restarts.
- Which names count as the same, and how a length is written. The test of that tries every length.
- The rest of what the page does with an answer: its banner, counts, chart, picture and buttons, showing a yard's earlier names and what's set aside, and putting the warnings first.
- That every screen fits a phone, with the longest names.
- That the review form sends the yard as the driver saw it, keeps what they've entered through a reload, and knows what day it is.
- That visitors see nothing, and that only dispatchers and admins see the list of people and their email addresses.
- Accounts and invitations, and who may disable whom.
- Size: test/large_firm.py runs the built server with 1,000 yards and 8,000 reviews, from 80 drivers, and 200 coming runs and 20,000 earlier ones of 20 drops each. The list of yards reads every review each time, which took 20 to 40 ms at that size. The coming runs and the menu's count each read the reviews of their yards, and took about 30 ms. A page of earlier runs took about 12 ms, a repeat of 12 weeks about 3 ms, and renaming a yard with 1,000 reviews about 1 ms.

## Finding your way

- share/fit.stet is the rule that carries a review over to other trips, so start there. share/limits.stet applies it to every length at once, and share/names.stet says which names count as the same.
- src/ is the server. state.stet has the saved data and its rules, access.stet says who may do what, and answers.stet answers. moderation.stet sets reviews aside, and daily_limits.stet counts what's added. runs.stet plans a run and repeats it on the dates from share/weekly.stet, run_answers.stet answers it from survey.stet, approvals.stet approves it, and run_lists.stet lists them. answer_spec.stet, run_spec.stet and privacy.stet are only for the proofs.
- site/src/ is the page, which starts in app.stet. It uses Stet's look, data tables, sortable list, combobox, dialogs, drafts, menus, tabs, toasts and tooltips. It leaves out relative_time, since a visit has a date and no time, and the combobox's MultiSelect, since a run's drops have an order and may repeat a yard. A repeat's form is a screen and not a dialog, so that it outlasts its run's deletion. The chart is drawn by hand, as Stet has no part for one.

Admins can demote or disable each other.

## Putting it online
Stet's pages are experimental.

For a hosting service, run `stet release --verify --target x86_64-linux-gnu` and then `stet deploy docker`, which adds a Dockerfile and out/backup. Ship everything in out/, and give it these settings. `stet doc DEPLOY BACKUPS` has the rest.
- HOST=0.0.0.0 serves other machines, and PORT is 8080 by default. HOSTS lists the names that people call it by, separated by commas, such as notes.example.com or a router's nas.lan or nas.fritz.box. The server refuses any other, apart from an address or a local name such as localhost.
- STET_BEHIND_PROXY=https says that a proxy in front of it handles TLS. With no proxy, as on a local network, set it to `none`. Passwords and cookies then travel unencrypted.
- DATA is the folder that it saves in, which has to be on a disk that lasts. After the first start, set DATA_THERE=1, so that it won't start empty if that disk is missing. Back it up with `out/backup --from FOLDER --to NEW_FOLDER`, and never with cp.
- ADMIN_EMAIL and ADMIN_PASSWORD add an admin. Use an address that's yours, since its mail can reset the password. If no admin can sign in, a new address adds another.
- SMTP is the mail relay's HOST:PORT, and SMTP_LOGIN is user:password@HOST if it needs a login. MAIL_FROM is the sender's address, and SITE_URL is where a mail's links lead.
