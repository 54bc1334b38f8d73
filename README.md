# Make a Whole Crew

A typhoon repair board for one province. Engineers post repair sites and what one crew needs for a day. Towns offer the machines and people that they can spare, by date. The board counts the whole crews that each date's offers make, shows what's missing for one more, and names the piece that matters most. An engineer accepts a crew, and each town sees where its part of it reports.

Sites are served in order: by priority, then by turns, oldest first. Because of this order, an offer that the board didn't ask for can lower a date's count: it may complete an earlier crew, which then takes the parts of several later ones. Offering only some of a piece can do that too, until the rest is offered. Offering just a listed piece gives the crews that it promises, and costs no site a crew.

    ADMIN_EMAIL=you@example.com ADMIN_PASSWORD=… stet run --watch

Open http://127.0.0.1:8081 and sign in. Then load the sample province, or add your towns and invite their coordinators and your engineers. `stet run` prints the mail that it would send. Anyone can also join, and sees nothing until an admin lets them in. Admins can demote or disable each other.

It needs Node 22.15 or later. Check a change with `stet prove --thorough` and `stet test --thorough --scripts`, which needs Python 3 and Chromium too. NOTES.md has the rules and the open questions.

## What's proved and what's tested
Proved for every mutation, in src/rules.stet:
- What an offer counts as committed is exactly what its crews take. An offer's type doesn't allow more committed than offered, which is checked on every call where it isn't proved. So nothing is in two crews at once, and nothing that's in a crew is withdrawn.
- Only engineers and admins change sites and crews. Only a town's coordinator or an admin changes what it offers. Only admins change towns and their coordinators.
- An offer or a crew doesn't change once its date has passed. When a day begins is only tested.

Proved of one function each:
- A crew's parts pass `check_whole` exactly when they add up to what it needs.
- The arithmetic of a withdrawal allows whatever is uncommitted, and nothing more.
- In a date's plan, each machine or person is in one ready crew or else idle, and no crew waits while all its parts are idle. The order in which sites are served is only tested, and so is gathering the offers and sites.
- What a crew is said to lack is just the gap between its needs and the idle parts.
- `access.phone` gives a number only to its owner, an engineer or an admin. The compiler checks that just one other function reads numbers. That it gives the number of whoever accepted a crew is only tested.

Proved of a date's plan, in src/promises.stet, given that all of one site's crews need the same parts:
- If just a listed piece is offered, each site gains exactly the ready crews that the piece promised it, and no other site's count changes.
- With one unit fewer of that piece, those crews couldn't all be made beside the ready ones.

Which pieces are listed is only tested, on many drawn dates: that one is for the first short crew, that none is listed twice, and that none which would come true is left out. So are their ranking, which site is named as ahead, and the code that feeds the plan and shows its pieces.

Checked on every change, and not proved: a saved crew has all its parts on its one date, or has freed them all; a new crew is one that its site wants; and nobody sets another's phone number.

Only tested: who may read what, accounts, and all of the page. The tests include races, stale screens, lost replies, restarts, midnight and a phone's margins. test/large_province.py runs the built server with 50 towns and 500 sites, and again with 500 sites that each lack something different.

## The code
- src/state.stet has the saved data, src/rules.stet its rules, and src/access.stet who may see and do what.
- src/planning.stet and src/tally.stet count crews, and know nothing of the store. The rest of src/ has the queries and mutations, and src/province.tests has the scenes' helpers.
- site/src/ is the page, and share/ is what both sides use. package.stet limits what each can access.

The page uses Stet's look, icons, data tables, dialogs, toasts and menus. It leaves out the combobox, since there are few towns and kinds and a phone's own select suits them. It leaves out tabs, since the dates are cards that page by week and a town's screen is read and printed as one page, and tooltips, since a phone has no pointer to rest.

## Putting it online
Stet's pages are experimental.

For a hosting service, run `stet release --verify --target x86_64-linux-gnu` and then `stet deploy docker`, which adds a Dockerfile and out/backup. Ship everything in out/, and give it these settings. `stet doc DEPLOY BACKUPS` has the rest.
- HOST=0.0.0.0 serves other machines, and PORT is 8080 by default. HOSTS lists the names that people call it by, separated by commas, such as notes.example.com or a router's nas.lan or nas.fritz.box. The server refuses any other, apart from an address or a local name such as localhost.
- STET_BEHIND_PROXY=https says that a proxy in front of it handles TLS. With no proxy, as on a local network, set it to `none`. Passwords and cookies then travel unencrypted.
- DATA is the folder that it saves in, which has to be on a disk that lasts. After the first start, set DATA_THERE=1, so that it won't start empty if that disk is missing. Back it up with `out/backup --from FOLDER --to NEW_FOLDER`, and never with cp.
- ADMIN_EMAIL and ADMIN_PASSWORD add an admin. Use an address that's yours, since its mail can reset the password. If no admin can sign in, a new address adds another.
- SMTP is the mail relay's HOST:PORT, and SMTP_LOGIN is user:password@HOST if it needs a login. MAIL_FROM is the sender's address, and SITE_URL is where a mail's links lead.
