# Will My Tanker Fit

Fuel tanker drivers rate each delivery yard as easy or difficult, and give their tanker's length and whether it was dark. A dispatcher picks a length and a time of day, and sees **easy**, **difficult**, **disputed** or **unknown** for every yard. Opening a yard shows the reviews behind its answer, a chart of every length, and which of the fleet's tankers could go instead. Answers change on the screen as reviews come in.

[NOTES.md](NOTES.md) has the rules, and who may do what.

## Starting it

    ADMIN_EMAIL=you@example.com ADMIN_PASSWORD=a-long-password stet run --watch

Open http://127.0.0.1:8081, sign in as that admin, and invite a driver and a dispatcher under People. Their invitations are printed in the terminal. People can also join by themselves, and then wait to be let in. It needs Node 22.15 or later.

    stet test --scripts   # the tests; the scripts need Python 3 and Chromium
    stet prove            # the proofs
    stet accept           # records the saved types, after they change

## What's proved

About answers, whatever reviews are saved:
- An easy visit speaks for just the trips with no longer a tanker and no worse light. A difficult one speaks for just those with no shorter a tanker and no better light.
- The answer is easy only if a driver found the yard easy with a tanker at least as long, in light at least as poor, and no difficult review applies. The other three answers are as NOTES.md defines them.
- When the server answers for a yard, it has taken in every saved review of that yard and of no other, and it sends just the reviews that apply as the ones behind the answer.
- The limits that the server sends for the list, the chart and the fleet's table give that same answer at every length, and so do the bands that the chart is drawn from.

About changes, for every mutation:
- Only a driver can write, edit or remove a review, and only their own.
- A review keeps its yard, and the name and address that the yard had. A yard that has reviews isn't removed.
- No review is saved with a date that hasn't yet begun anywhere in the world.
- Only dispatchers and admins can edit or remove a yard, or change the fleet. Nobody who is waiting can add a yard.

The proofs take Stet's store and sign-in on trust.

## What's only tested

- That the server does accept what people are allowed to do, saves a review as it was written, and saves it once through lost replies, races and crashes.
- All that the page does with an answer: its words, counts, chart, picture and buttons.
- That visitors and people who are waiting see nothing. Reviews are private rows, and the one function that opens them for a query is proved to refuse anyone who is waiting. Yards, the fleet and counts of reviews rest on tests.
- Accounts, invitations and giving roles. That no two yards share a name is checked on every save.
- Size: test/large_firm.py runs the built server with 1,000 yards and 8,000 reviews. The list of yards reads every review each time, which took about 20 ms at that size.

## Finding your way

- share/fit.stet is the rule that carries a review over to other trips, so start there. share/limits.stet applies it to every length at once.
- src/ is the server. state.stet has the saved data and its rules, access.stet says who may do what, and answers.stet answers.
- site/src/ is the page, which starts in app.stet. It uses Stet's look, data tables, combobox, dialogs, menus, tabs, toasts and tooltips. It leaves out relative_time, since a visit has a date and no time. The chart is drawn by hand, as Stet has no part for one.

Admins can demote or disable each other.

## Putting it online
Stet's pages are experimental.

For a hosting service, run `stet release --verify --target x86_64-linux-gnu` and then `stet deploy docker`, which adds a Dockerfile and out/backup. Ship everything in out/, and give it these settings. `stet doc DEPLOY BACKUPS` has the rest.
- HOST=0.0.0.0 serves other machines, and PORT is 8080 by default. HOSTS lists the names that people call it by, separated by commas, such as notes.example.com or a router's nas.lan or nas.fritz.box. The server refuses any other, apart from an address or a local name such as localhost.
- STET_BEHIND_PROXY=https says that a proxy in front of it handles TLS. With no proxy, as on a local network, set it to `none`. Passwords and cookies then travel unencrypted.
- DATA is the folder that it saves in, which has to be on a disk that lasts. After the first start, set DATA_THERE=1, so that it won't start empty if that disk is missing. Back it up with `out/backup --from FOLDER --to NEW_FOLDER`, and never with cp.
- ADMIN_EMAIL and ADMIN_PASSWORD add an admin. Use an address that's yours, since its mail can reset the password. If no admin can sign in, a new address adds another.
- SMTP is the mail relay's HOST:PORT, and SMTP_LOGIN is user:password@HOST if it needs a login. MAIL_FROM is the sender's address, and SITE_URL is where a mail's links lead.
