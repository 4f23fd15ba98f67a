# Will My Tanker Fit

This web app tells a fuel dispatcher whether a tanker can maneuver in a customer's yard. Drivers rate each yard as easy or difficult, and say how long their tanker was and whether it was dark. An easy visit also speaks for shorter tankers and better light, and a difficult one for longer tankers and worse light.

A dispatcher picks a length and a time of day, and sees **easy**, **difficult**, **disputed** or **unknown** for every yard, with the reviews behind each answer. They can also plan a **run**, which sends one tanker to several yards, and approve it. Answers change on the screen as reviews come in. [NOTES.md](NOTES.md) has the rules, and who may do what.

## Try it

You need Stet, and Node 22.15 or later. Start the app with this command:

    ADMIN_EMAIL=you@example.com ADMIN_PASSWORD=a-long-password \
      SMTP=log SITE_URL=http://127.0.0.1:8081 stet run --watch

Once the terminal says to, open http://127.0.0.1:8081, and sign in with that address and password. You're an admin, who can do all that a dispatcher can.

1. **Invite a driver.** Under "People", enter the name `Ann` and the email `ann@example.com`, and press "Invite". Her invitation is printed in the terminal. Open its link in a private window, set a password, and sign in there as Ann.
2. **Add a yard.** As Ann, press "Add a yard", enter `Mill Lane`, and press "Add yard".
3. **Review it.** Press "Review this yard", and enter a length of `16.5`. Choose "Daylight" and "Easy", and press "Post review".
4. **Read the answer.** In your own window, go to "Yards", enter a tanker length of `13.6`, and open Mill Lane. It's **Easy** in daylight, and Ann's review is behind that. Press "Dark", and it's **Unknown**, since she went by day.
5. **Plan a run.** Under "Runs", press "Plan a run". Name it `North`, and give it tomorrow's date, a length of `13.6`, and Ann as its driver. Type `Mill Lane` in "Add a drop", press Enter, and choose "Daylight" for that drop. Press "Save run". It's **Easy**, and "Not approved".
6. **Approve it.** Press "Approve…", read the drops, and press "Approve". It now says "Approved by Admin".

If Ann now reviews Mill Lane as difficult at `12` meters in daylight, the run turns **Disputed**, and says "Check again".

From there, "Repeat weekly" copies a run, and "Fleet" lists your tankers, so that each yard and run can say which of them could go. An admin can set a mistaken easy review aside. People can also join by themselves, and then wait to be let in.

## What's proved, and what's only tested

The proofs are about what the server saves and sends. What the page does is only tested, unless a line says otherwise.

The four promises of [SPEC.md](SPEC.md) are proved:

1. A dispatcher can't edit or remove a driver's review. Only the driver who wrote it can.
2. An easy visit never vouches for a longer tanker.
3. A daylight success never vouches for darkness.
4. Any difficult review that applies keeps the answer from being easy.

### Answers

- A yard's answer is the one that NOTES.md defines for the trip that was asked about. It comes from all of that yard's reviews that aren't set aside, and from no others. Setting one aside makes no trip easy, and takes the warning off none.
- Each of the yard's reviews is sent once, as it was saved and with its own driver's name, either behind the answer or among the others. The latest visits come first. Only an admin is sent a driver's email address with it.
- The lists have every yard and every tanker as it's saved, with each yard's count of reviews. A review, a yard's line and a run's drop each give any earlier name or address that the yard was reviewed under.
- The list, the chart and the fleet's table are sent figures that agree with the yard's own answer at every length. The page's bands, rows and words, such as "Easy up to 16.5 m", are proved to agree too. Those words begin with "Easy" only if some length is easy.

The order of the lists, the pages of the newest reviews, and how a length is written are only tested.

### Runs

- Each drop has its yard's present answer, and the run has its worst drop's. A dark drop that isn't easy says whether it would be in daylight, and a drop says "Reviewed" just when NOTES.md has it do so.
- A run's own screen is sent exactly the tankers for which every drop would be easy. Their order, and the approval screen's list of them, are only tested.
- An approver is sent each drop's answer and all its warnings, with just the new ones marked. Their approval records what they were sent.
- A run says "Check again", naming just the drops concerned, while any has a worse answer than at approval, or a new warning. So it's never "Approved" with a warning that its approver wasn't sent. Warnings are told apart by a SHA-256 fingerprint, and it's only tested that another review, or a reworded one, gets another fingerprint.
- The page is proved to check "Add a drop" before it saves a run. What that check finds is only tested.

Which runs are in each list, their order, the menu's count, and saying that a driver is no longer available are only tested.

### Who is answered

- No driver, dispatcher or admin is refused the yards, the fleet, the reviews or a listed yard's answer.
- A run is only read for a dispatcher, an admin or its own driver, and looking up another driver's fails as if it didn't exist. That no other refusal, count or list gives it away is only tested.
- Someone who is waiting is refused every call about yards, tankers, reviews, answers and runs, in the same words whatever is saved, and their own account tells them nothing of those. This covers the calls in src/privacy.stet, which are all that there are today.

It's only tested that visitors see nothing, that only dispatchers and admins see the list of people, and how accounts are invited and disabled.

### Changes

Each of today's changes to a review, a yard, the fleet or a run is proved to be accepted just when NOTES.md allows it, unless what the person saw has changed since. It saves just what was asked for, and leaves the rest alone. That includes setting aside, approving and repeating. Two things there rest on the store, and are only tested: a refused repeat saves nothing, and a review that's written after a rename doesn't keep the earlier name taken.

These are proved of every change, including any kind that's added later:

- The first promise holds, and only drivers write reviews. A change touches one review at most, and a correction is marked as edited. No review is written or corrected with a date before 2000, or one that hasn't yet begun anywhere.
- Only an admin sets a review aside or restores it, which changes nothing else in it. A difficult review is never set aside. An easy one that was set aside counts again after a correction just if it has a new length, light or rating.
- A review keeps its driver's name, its yard, and the name and address that the yard had. A yard that has reviews, or is on a run, isn't removed.
- A yard isn't given a name that another has, was reviewed under, or gave up while it had a review that's still saved. That last only covers the renames that were recorded. Which names count as the same is only tested.
- Only dispatchers and admins edit or remove a yard, change the fleet or a run, or set someone else's name. Nobody who is waiting adds a yard.
- A run only goes to listed yards, and no change to one changes a review. Adding runs leaves the others alone.
- A new run has no approval. An approval is in its approver's own name, and never outlasts a change of length or drops.
- No account adds more than 100 reviews, 500 yards or 500 runs on one UTC day. Each counts once, and nothing lowers a count.
- Only an admin enables an account. That a dispatcher can't get round this by a new invitation is only tested.

Two rules aren't proved, but are checked on every save: a dispatcher gives no role but driver, and staff only name someone who hasn't yet accepted an invitation.

### Where the proofs stop

- They take Stet's store, its sign-in, its model of a page, and the sending of calls and replies on trust. They say nothing of a call that panics or runs out of memory, or of how long one takes. A yard's answer, the newest reviews and the approval screen can also fail if the store is too busy to be read.
- They cover the changes that this build makes, and not rows that something else saved. If such a review or run had lost its yard, reading it could be refused.
- A driver's name stays on their reviews because `account.name_newcomer` checks on every call, and panics if the account has any. That joining and inviting never reach that panic is only tested.

### What else is tested

- Scenes open the real page against the real server, and read back each screen, on a phone too. Others check that reviews, repeats, approvals and the daily limits come through lost replies, races, crashes and restarts, and that an earlier release's rows still open.
- Plain models are compared with the app on generated steps. They cover reviews and answers, runs and their warnings, who may have a name, what an approver has read, and two people's edits of a run's drops.
- test/large_firm.py runs the built server with 1,000 yards, 8,000 reviews and 20,200 runs. The lists of yards and of coming runs each took 20 to 40 ms at that size.

## Known limits

- "Repeat weekly", after Back, copies a run that was edited meanwhile without saying so.
- A repeat can be saved twice if its form was left as it opened, its replies are lost for a minute, and it's sent again after a reload or Back.
- A driver's unsaved correction is lost if someone else's action moves that review, as a new review does to the last on a page.
- Two drivers whose names differ only by a stray space look the same in a run's form.
- A very long name with no spaces runs off a phone's screen in three messages: a relisted yard, a half-written review, and a clash over a run's name.
- A device that won't store anything forgets at a reload what its approver had read.
- A night run leaves the coming runs and the menu's count at midnight, so a warning after that is easily missed.
- Another spelling, such as "Quarry.", can list a yard twice. The two entries stay separate, so one may be easy while the other has the warning. The form points out similar names, but can't catch a typo ("Quary"), an abbreviation ("Mill Ln"), other punctuation inside a name ("Hill-Top Farm"), different words added to each ("Mill Lane Depot" and "Mill Lane Yard"), or another name altogether.
- Renames from before the server began to record them aren't known. Of those names, a yard only keeps the ones that it was reviewed under.
- A yard with no reviews can be edited into another place, and its runs stay approved without saying so. A review of a yard that had no address follows it to any address in the same way.
- A dispatcher can invite an address of their own under a driver's name, and make a yard easy from it. Only an admin sees the address.
- A driver can undo a setting aside by changing that review's length by a centimeter, and the admin's reason is then gone.
- A disabled admin can come back by accepting an invitation that they had sent to another address.
- One flooded yard can use up the server's memory. With the longest warnings, approving a run there fails by 20,000, the yard's answer and a list with that run by 30,000, and the list of yards by 40,000. The daily limits only slow a flood, since a dispatcher can invite more accounts. Disabling those stops it.

## Finding your way

    stet test --scripts   # the tests; the scripts need Python 3 and Chromium
    stet prove            # the proofs
    stet accept           # records the saved types, after they change

- share/ is for both the server and the page. Start with fit.stet, the rule that carries a review over to other trips. limits.stet applies it to every length at once, and names.stet says which names count as the same.
- src/ is the server. state.stet has the saved data, and its parts rules.stet and yard_names.stet have the rules for every change. access.stet says who may do what.
  - answers.stet answers for a yard, and digest.stet sums up its reviews for the list and for runs. moderation.stet sets reviews aside, and daily_limits.stet counts what's added.
  - runs.stet plans and repeats a run, run_answers.stet answers it from survey.stet, approvals.stet approves it, and run_lists.stet lists them.
  - answer_spec.stet, run_spec.stet and privacy.stet are only for the proofs.
- site/src/ is the page, which starts in app.stet. yard_search.stet finds a yard by name, and reading.stet keeps what an approver has read.

The page uses Stet's look, data tables, sortable list, combobox, dialogs, drafts, menus, tabs, toasts and tooltips. It leaves out relative_time, since a visit has a date and no time, and the combobox's MultiSelect, since a run's drops have an order and may repeat a yard. A repeat's form is a screen and not a dialog, so that it outlasts its run's deletion. The chart is drawn by hand, as Stet has no part for one.

## Putting it online
Stet's pages are experimental.

For a hosting service, run `stet release --verify --target x86_64-linux-gnu` and then `stet deploy docker`, which adds a Dockerfile and out/backup. Ship everything in out/, and give it these settings. `stet doc DEPLOY BACKUPS` has the rest.
- HOST=0.0.0.0 serves other machines, and PORT is 8080 by default. HOSTS lists the names that people call it by, separated by commas, such as notes.example.com or a router's nas.lan or nas.fritz.box. The server refuses any other, apart from an address or a local name such as localhost.
- STET_BEHIND_PROXY=https says that a proxy in front of it handles TLS. With no proxy, as on a local network, set it to `none`. Passwords and cookies then travel unencrypted.
- DATA is the folder that it saves in, which has to be on a disk that lasts. After the first start, set DATA_THERE=1, so that it won't start empty if that disk is missing. Back it up with `out/backup --from FOLDER --to NEW_FOLDER`, and never with cp.
- ADMIN_EMAIL and ADMIN_PASSWORD add an admin. Use an address that's yours, since its mail can reset the password. If no admin can sign in, a new address adds another.
- SMTP is the mail relay's HOST:PORT, and SMTP_LOGIN is user:password@HOST if it needs a login. MAIL_FROM is the sender's address, and SITE_URL is where a mail's links lead.

Once a reviewed yard has been renamed, a release from before renames were recorded won't start on that data.
