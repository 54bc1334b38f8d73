# Make a Whole Crew

A typhoon repair board for one province. Engineers post repair sites, what one crew needs for a day, and any first day on which work can start. Towns offer the machines and people that they can spare, by date. The board counts the whole crews that each date's offers make, shows what's missing for one more, and names the piece that matters most. It forecasts when each repair will end. An engineer accepts a crew, or several of a site's together, and each town sees where its part of it reports, and a mark if that changes. The engineer who changed it is told which towns to ring, until they dismiss that.

Dates are counted in order from today, and a site's ready crews on one use up its work for the next. On each date, sites are served in order: by priority, then by turns, oldest first. Because of this order, an offer that the board didn't ask for can lower a date's count: it may complete an earlier crew, which then takes the parts of several later ones. Offering only some of a piece can do that too, until the rest is offered. Offering just a listed piece gives the crews that it promises on its date, and costs no site a crew on that date or before. It may change later dates.

**The board can't know what's broken.** Withdrawing takes only what's free, and calling off a crew puts its parts back on offer, even after their town has withdrawn the rest. So a town that can't send something has to ask an engineer to call its crews off, and then withdraw again. Until it does, the board counts that machine or person.

**A phone number has to be one Philippine number.** Foreign numbers are refused. Only its start and its length are checked, so a mistyped digit isn't caught.

    ADMIN_EMAIL=you@example.com ADMIN_PASSWORD=… stet run --watch

Open http://127.0.0.1:8081 and sign in. Then load the sample province, or add your towns and invite their coordinators and your engineers. `stet run` prints the mail that it would send. Anyone can also join, and sees nothing until an admin lets them in. Admins can demote or disable each other.

It needs Node 22.15 or later. Check a change with `stet prove --thorough` and `stet test --thorough --scripts`, which needs Python 3 and Chromium too. NOTES.md has the rules and the open questions, and REVIEWS.md what reviews have found.

## What's proved and what's tested
The proofs are about the server, and calls to it that end without a panic. They trust the store to save and find rows, and to save nothing of a call that fails. These are only tested, so no rule below proves them:
- The page: that it sends what was entered, and shows what it's sent.
- That a site is saved as it was entered, with its first day. The rules go by what's saved.
- Signing in, and who is given which role.
- The province's time zone.

A crew is *still to come* if it isn't called off and its meeting time hasn't been reached. A *ready* crew has all of its parts counted for it, and a *short* one doesn't. Today's ready crews are *late* once their site's meeting time is reached. A *piece* is something missing that the board asks for.

**Proved for every mutation,** and checked on every change too, in src/rules.stet:
- Every saved crew is whole. Its parts add up to just what it needs and are all on its date, and they're all committed, or all freed if it was called off. Crews that are already saved are checked when the server starts.
- Nothing is in two crews at once, and nothing that's in a crew is withdrawn. What's proved is that an offer counts as committed exactly what its crews take. That this is never more than was offered is checked on every call where it isn't proved.
- A new crew is for an open site, isn't before its first day, has the needs that the site gives, and fits its room and its work.
- A crew changes only by being called off or given a new meeting, and its parts only by being freed. Calling off and freeing aren't undone, and nothing of a crew is removed.
- A crew's meeting place, town and time change only while it's still to come, and never to a time that's already reached. Each change marks the crew with what they were just before, and nothing else adds or clears a mark.
- Lowering a site's work or room leaves enough of what was lowered for each crew that's still to come, and its first day is never moved past such a crew.
- An offer, a crew or a crew's part doesn't change once its date has passed. The one exception shows nowhere: a crew that an earlier release saved is given a copy of its site's meeting before that changes.
- No site or town is removed, and a site isn't closed while it has a crew still to come. The town of each site, offer and coordinator exists.
- Only engineers and admins change sites and crews. Only a town's coordinator or an admin changes what it offers. Only admins change towns and their coordinators. Nobody sets another's phone number, or changes the towns that another has to ring.
- Whoever changes a crew's meeting has each of that crew's towns saved for them to ring, under its site. This one is proved, and isn't checked again on each change.

**Proved of one mutation each,** in src/crews.stet, src/sites.stet, src/reminders.stet, src/offers.stet and src/phones.stet:
- A crew is accepted exactly when an engineer or an admin asks from an up-to-date screen, its date hasn't passed and isn't before its site's first day, its site is open and has room and work for it, and its parts are whole and free. It then takes just the parts that were chosen, and has its site's meeting, unmarked.
- Crews that are accepted together are all saved or none is. Each has its own date and just the parts that were sent, and no other crew changes. They're refused if the site's needs, or its crews on one of those dates, aren't what the engineer saw.
- Crews that could all be accepted at once pass the checks of their dates, parts, room and work. That an up-to-date list of them is then saved is only tested.
- An edit that changes a site's meeting gives the new one to just that site's crews that are still to come. Any other edit changes no crew.
- An edit adds just the towns of the crews that it moved to those that its engineer has to ring, and takes none away. A dismissal clears just that person's towns for that site. That it's refused after a later move and works otherwise, that nothing else clears them, and the query that sends them to the page are only tested.
- An edit is refused if it lowers work or room below what a crew still to come needs, puts the first day after such a crew, or moves one to a time that's already reached. Those checks refuse nothing else, but that other edits are then saved is only tested.
- An engineer or an admin can call off any crew whose date hasn't passed, and that changes no other crew.
- From an up-to-date screen, a town can withdraw whatever is uncommitted on a date that hasn't passed, and nothing more.
- Withdrawing from a date onward takes all that the town has free of that kind, up to 60 days ahead, and changes no other offer. It answers with each of those dates on which some stay committed, and how many, and with no other. That a town can always do so is only tested.
- An offer that's saved frees just that many more of its kind, on just its dates, and changes no other town's offers. Which offers are refused is only tested.
- A phone number is saved only if it passes the check that also decides what's a link. That this check allows just one Philippine number, and that a link dials what's shown, are only tested.

**Proved of the board that the server sends,** from the saved rows on, in src/board_claims.stet, src/schedule_claims.stet, src/planning.stet and src/promises.stet:
- A date's uncommitted offers, and no others, go to the crews that are wanted on it, in the order of serving. A site wants as many as it has room and work for. Its accepted crews use up work, and so do its earlier ready ones that aren't late. Every site that wants a crew is listed.
- A site has no crew ready or short before its first day. From that day on, or if it has none, it's counted as above.
- Late ones aside, a site's ready crews on all dates together fit the work that its accepted crews leave, and each date's fit the room that they leave.
- Each wanted crew is either ready or short. Each free machine or person is in one ready crew or else idle, and no crew is short while all its parts are idle.
- If just a listed piece is offered, each site gains exactly the ready crews that the piece promised it on its date, and no other ready or short count changes there. With one unit fewer, those crews couldn't all be made beside the ready ones. The same holds for the pieces on a town's screen.
- A date's ready and short crews don't change with what's offered or withdrawn for later dates. This and a piece's promise hold so long as nothing else changes, no day ends and no site's meeting time is reached.
- While any crew is short, the board has a piece for the first one's site. So does a town's screen, for each of the next seven days.

The ranking of pieces, and the sum that says what one crew lacks, are proved by themselves. That the board shows their answers is only tested, so **which piece matters most and what a site is missing aren't proved of the board.** The rest of it is only tested too:
- That no piece is listed twice or names a site before its first day, that none which would come true is left out, and that a town's screen gets each date's top piece.
- Which site is ahead, which sites earlier crews would finish or may go out of turn, and the sites' names and order.
- The accepted crews, the week's totals, a site's next seven days, and the table of committed, ready and idle offers.

**Proved of a town's list of where to report,** in src/rosters.stet: it has each crew from today on that the town has a part in, once, and no other. Each has the right date, site, meeting place and time, and just what each town sends. It says if the crew is called off, or else what its meeting was before the latest change, if any. The list's order, the names of the towns that send parts, the engineer to ring, and the one-line query that passes the list on are only tested.

**Proved of phone numbers,** in src/privacy.stet: the compiler checks that just two functions can read one. They reveal a number only to its owner, to engineers and admins, and to anyone who's been let in and asks about a crew that its owner accepted. While its owner is disabled or waiting, they reveal it to nobody. That no reply shows whether a number is set is only tested, and so is the privacy of email addresses.

**Checked on every change, and not proved:** only an admin sets someone else's name.

**Also only tested:** that queries answer those who may ask and refuse the rest, forecasts, proposed crews and the list of ready ones, the warnings of a late or out-of-turn crew, the date or first day that a refusal names, that an offer's last day stays as it was chosen, that long places and names can be read on a phone and in print, when a site says that it starts, that a lost reply accepts nothing twice, and accounts.

src/model.tests compares the server with a plain model over drawn days of work. The tests include races, stale screens, lost replies, restarts, midnight and a phone's margins. test/large_province.py runs the built server with 50 towns and 500 sites, again with 500 sites that each lack something different, with 500 sites that have 20 ready crews a day for 50 days, with 500 whose first days are spread over those, with one crew of 12,000 parts, accepting 30 crews of 900 parts together, moving 999 such crews, and with 500 moved sites that each have 50 towns to ring. It fails if any change takes over a second, or if a board in either 50-day province does on each of five tries.

## The code
- src/state.stet has the saved data, src/rules.stet and src/whole_crews.stet its rules, and src/access.stet who may see and do what.
- src/planning.stet and src/tally.stet count crews, and know nothing of the store. src/schedule.stet counts the dates in order, for the board, the forecasts and the proposals. The rest of src/ has the queries and mutations, and src/province.tests has the scenes' helpers.
- site/src/ is the page, and share/ is what both sides use. package.stet limits what each can access.

The page uses Stet's look, icons, data tables, dialogs, toasts and menus. It leaves out the combobox, since there are few towns and kinds and a phone's own select suits them. It leaves out tabs, since the dates are cards that page by week and a town's screen is read and printed as one page, and tooltips, since a phone has no pointer to rest. The messages about whom to ring and what stays committed aren't toasts, since one has to outlast a reload and the other has to go with its screen. The ready crews in "Accept ready crews" are a form's checkboxes and not a data table, since they all start ticked and have to stay in their order, with nothing to sort, search or page.

## Putting it online
Stet's pages are experimental.

For a hosting service, run `stet release --verify --target x86_64-linux-gnu` and then `stet deploy docker`, which adds a Dockerfile and out/backup. Ship everything in out/, and give it these settings. `stet doc DEPLOY BACKUPS` has the rest.
- HOST=0.0.0.0 serves other machines, and PORT is 8080 by default. HOSTS lists the names that people call it by, separated by commas, such as notes.example.com or a router's nas.lan or nas.fritz.box. The server refuses any other, apart from an address or a local name such as localhost.
- STET_BEHIND_PROXY=https says that a proxy in front of it handles TLS. With no proxy, as on a local network, set it to `none`. Passwords and cookies then travel unencrypted.
- DATA is the folder that it saves in, which has to be on a disk that lasts. After the first start, set DATA_THERE=1, so that it won't start empty if that disk is missing. Back it up with `out/backup --from FOLDER --to NEW_FOLDER`, and never with cp.
- ADMIN_EMAIL and ADMIN_PASSWORD add an admin. Use an address that's yours, since its mail can reset the password. If no admin can sign in, a new address adds another.
- SMTP is the mail relay's HOST:PORT, and SMTP_LOGIN is user:password@HOST if it needs a login. MAIL_FROM is the sender's address, and SITE_URL is where a mail's links lead.
