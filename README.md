# Make a Whole Crew

This is a repair board for one province after a typhoon. One town may have an excavator to spare, another an operator, and a third some laborers. None of them can clear a landslide alone, so the board puts their offers together into whole crews.

Engineers post repair sites, and say what one crew needs for a day. Towns offer machines and people, date by date. The board counts the crews that each date's offers make, and names the missing piece that matters most. When an engineer accepts a crew, each town in it gets an order that says where to report.

## Try it
You need Stet, and Node 22.15 or later. Start the board from this folder:

    ADMIN_EMAIL=you@example.com ADMIN_PASSWORD=a-long-password stet run --watch

1. When it prints "Open http://127.0.0.1:8081", open that address. Sign in as `you@example.com` with `a-long-password`.
2. Press "Load a sample province", and then "Load it". The board says that 1 operator would complete 1 crew for Landslide at Km 31.
3. Choose tomorrow, which is the second date. Under Landslide at Km 31, press "Accept a crew", and then "Commit all parts".
4. Open "Towns", and choose Baras. Its order sends 4 laborers to Km 30 waiting shed at 6:30 AM, with an excavator from Bato and an operator from San Miguel.

The sample can't be unloaded, so to start again, stop the board and delete the folder data/. For a real province, add your towns, and invite their coordinators and your engineers. `stet run` prints the mail that it would send.

## What's proved and what's only tested
To check a change, run `stet prove --thorough` and then `stet test --thorough --scripts`. The tests need Python 3 and Chromium.

The proofs are about the server, and about calls to it that end without a panic. They trust the store to save and find rows, and to save nothing of a call that fails.

A *ready* crew has all of its parts counted for it, and a *short* one doesn't. A *piece* is something missing that the board asks for. A site's *work* is its crew-days in all, and its *room* is how many crews fit there on one day. A crew is *still to come* if it isn't called off and its meeting time hasn't been reached. Today's ready crews are *late* once their site's meeting time is reached.

### Proved of every change
These are in src/rules.stet.
- Every saved crew has just the parts that it needs, all on its date. They're all committed, or all freed if it's called off.
- An offer counts as committed exactly what its crews take. That this is never more than was offered is checked on every call.
- A new crew fits an open site's needs, work, room and first day. Afterward it can only be called off, or moved to another meeting.
- A crew is moved only while it's still to come, and never to a time that's reached. It's marked with what its meeting was, and its towns are saved for the mover to ring.
- No edit takes away the work, room or first day that a crew still to come needs, and its site isn't closed.
- Offers and crews don't change once their date has passed, except that an older crew may be given a copy of the meeting that it already shows. No site or town is removed.
- Only engineers and admins change sites and crews, and only admins change towns. Only a town's coordinator or an admin changes what it offers. Nobody changes another's phone number, or whom another has to ring.

### Proved of single actions
- A crew is accepted exactly when an engineer or an admin asks from an up-to-date screen, its date hasn't passed, it fits its site, and its parts are whole and free. It takes just the parts that were chosen.
- Crews that are accepted together are all saved just as they were sent, or none is.
- An engineer or an admin can call off any crew whose date hasn't passed, and that changes no other crew.
- A new meeting goes to just that site's crews that are still to come, and adds just their towns to those that its engineer has to ring.
- An offer adds just what was offered. From an up-to-date screen, a town can withdraw whatever is uncommitted on a date that hasn't passed, and nothing more.
- Withdrawing from a day on takes all that's free of that kind, up to 60 days ahead, and the server answers with just the dates and counts that stay committed.

### Proved of what the server shows
- Each date's uncommitted offers go to its crews in the order of serving that NOTES.md gives. Nothing is counted twice, and no crew is short while all of its parts are idle.
- A site is counted no crew before its first day, and no more ready crews than it has room for. Late ones aside, it's counted no more than it has work for.
- If just a listed piece is offered, each site gains exactly the ready crews that were promised on that date, and the piece has no unit to spare. Offers for later dates change none of that date's ready or short counts. Both hold while nothing else changes, no day ends and no meeting time is reached.
- While any crew is short, the board has a piece for the first one's site.
- A town's orders have each crew that it's in from today on, once, with the right date, meeting, parts and mark. Their sorting, the other towns' names, the engineer to ring and the query that passes them on are only tested.
- Just two functions can read a phone number. They give it only to its owner, to engineers and admins, and to someone who has been let in and asks about a crew that its owner accepted. While its owner is disabled or waiting, they give it to nobody. That no other reply gives it away is only tested.

### Only tested
Whatever isn't listed above should be taken as only tested. These matter most:
- **Which piece matters most, and what a site is missing, are only tested on the board.** The ranking and the sum are proved by themselves, but it isn't proved that the board shows their answers.
- The whole page is only tested, including that it sends what was entered and shows what it's sent.
- So are signing in, the giving of roles, who may read the board, and the privacy of email addresses.
- So are the time zone, forecasts, proposed crews, warnings, the words of a refusal, and which phone numbers count as valid.
- It's only tested that a site is saved as it was entered, and that a valid edit, offer or list of crews isn't refused.

The tests open the real page against the real server, with races, stale screens, lost replies, restarts and midnights. src/model.tests compares the server with a plain model over random days of work. test/large_province.py runs the built server with 50 towns and 500 sites, and fails if a change takes over a second.

## Known limits
- The board can't know what's broken. Withdrawing takes only what's free, and calling off a crew puts its parts back on offer. So a town that can't send something has to have its crews called off, and then withdraw again.
- A phone number has to be one Philippine number. Only its start and its length are checked, so a mistyped digit isn't caught.
- A crew that's accepted late can't be moved, and nobody is told that it stayed behind.
- A late crew is still counted parts that a site which meets later could use.
- A "Changed" mark gives only the meeting before the latest change.
- "Starts" gives no year, so a first day in the wrong year looks right.
- An "Accept a crew" dialog that's already open may give a new first day only on a second press. It also takes a count over 999 as none.
- An invitation that the mail relay refuses looks as if it was sent.
- The first admin is named "Admin" for good.
- A tab from an earlier release needs a reload to show all marks and messages.

## The code
NOTES.md has the rules, and AGENTS.md has advice on changing the code.
- src/state.stet has the saved data, src/rules.stet has its rules, and src/access.stet says who may see and do what.
- src/planning.stet counts one date's crews, and src/schedule.stet counts the dates in order. Most of the rest of src/ is queries and mutations.
- A file whose name ends in `_claims` says what its module's claims mean. src/promises.stet proves that pieces come true, and src/privacy.stet that phone numbers stay private.
- site/src/ is the page, and share/ is what both sides use. package.stet limits what each can access.

The page uses Stet's look, icons, data tables, dialogs, toasts and menus, and leaves out these parts:
- It has no combobox, since there are few towns and kinds, and a phone's own select suits them.
- It has no tabs, since a town's screen is read and printed as one page, and no tooltips, since a phone has no pointer.
- The messages about whom to ring and what stays committed aren't toasts, since one has to outlast a reload and the other has to go with its screen.
- "Accept ready crews" has checkboxes and not a data table, since its crews stay in order, with nothing to sort or search.

## Putting it online
Stet's pages are experimental.

For a hosting service, run `stet release --verify --target x86_64-linux-gnu` and then `stet deploy docker`, which adds a Dockerfile and out/backup. Ship everything in out/, and give it these settings. `stet doc DEPLOY BACKUPS` has the rest.
- HOST=0.0.0.0 serves other machines, and PORT is 8080 by default. HOSTS lists the names that people call it by, separated by commas, such as notes.example.com or a router's nas.lan or nas.fritz.box. The server refuses any other, apart from an address or a local name such as localhost.
- STET_BEHIND_PROXY=https says that a proxy in front of it handles TLS. With no proxy, as on a local network, set it to `none`. Passwords and cookies then travel unencrypted.
- DATA is the folder that it saves in, which has to be on a disk that lasts. After the first start, set DATA_THERE=1, so that it won't start empty if that disk is missing. Back it up with `out/backup --from FOLDER --to NEW_FOLDER`, and never with cp.
- ADMIN_EMAIL and ADMIN_PASSWORD add an admin. Choose a long password of your own. Use an address that's yours, since its mail can reset the password. If no admin can sign in, a new address adds another.
- SMTP is the mail relay's HOST:PORT, and SMTP_LOGIN is user:password@HOST if it needs a login. MAIL_FROM is the sender's address, and SITE_URL is where a mail's links lead.
