# Notes

## Open questions
There are none.

## Rules that always hold
Crews and offers:
1. A crew is accepted only if every part of it is free on the same date. All its parts are committed together, or none is.
2. No machine or person is committed twice: a town's crews never take more than it offered for that date.
3. A town can withdraw only what is still uncommitted.
4. A crew's date, site and parts never change. Calling it off frees all of its parts together and can't be undone.
5. The board never counts one machine or person in two crews, and what it calls missing is just enough for one more.
6. A crew is accepted only for an open site that still wants one on that date.
7. Offers, crews and their parts can't be changed once their date has passed.
8. Sites and towns are never deleted, and a site can't be closed while it has a crew still to come. A crew is *still to come* if it isn't called off and its own meeting time, on its date, hasn't been reached.
9. Where or when a crew reports never changes without its towns being shown that it changed.
10. Once a crew's meeting time is reached, or it's called off, its meeting place and time never change.
11. Lowering a site's work or room never leaves a crew still to come that the site has no work or room for. A later first day lowers its room to none on the dates before it.
12. An edit never moves a crew to a time that's already reached.
13. Late ones aside, all the ready crews on all dates could be accepted together: no site is counted more crews than it has work for. Today's ready crews are *late* once their site's meeting time is reached.
14. Crews that are accepted together are all committed, just as shown, or none is.

Missing pieces:

15. If just a listed piece is offered, and nothing else changes, each site that it names gains exactly the ready crews promised on its date, and no other count changes on that date or before. Later dates may change.
16. With one unit fewer of that piece, those crews couldn't all be made beside the ready ones.
17. While any crew is short, the board names a piece. Some piece would complete the first short crew in the order of serving.
18. No piece is listed twice.

First days:

19. No crew is counted ready or short, or can be accepted, for a date before its site's first day.
20. A site with no first day is counted and accepted as if it had already started.

Telling people:

21. An engineer whose edit changed orders is told which towns to ring, until they dismiss that.
22. An offer is made for just the days that were chosen.
23. A phone link dials the one number that's shown.

Who may see and do what:

| Person | Sees | Does |
|-|-|-|
| A visitor, or someone who has joined and is waiting | Nothing of the board | Joins, signs in, and resets their password |
| A town's coordinator | The board, sites, offers and crews, and the phone number of anyone who has accepted a crew | Offers and withdraws, for their own town alone |
| An engineer | The same, and coordinators' phone numbers | Posts, edits and closes any site, and accepts and calls off any crew |
| An admin | The same, and email addresses | All of that for any town, and adds towns, gives roles and loads the sample |

While an account is disabled or waiting, nobody is shown its phone number. Its name stays, and the number shows again once it's let back in.

## Other rules
- A day begins at midnight in the Philippines (UTC+8), whatever a device's clock says.
- The kinds of machines and people are a fixed list, and any operator runs any machine.
- A site says how many crew-days of work it has, and how many crews fit there on one day. The board counts no crews beyond either.
- An edit that lowers crew-days is refused if that leaves fewer than the site's accepted crews and any of them is still to come. One that lowers crews a day is refused if a date with a crew still to come has more than that. Both go by the crews' times before the edit. The refusal names the first date with such a crew, and nothing of that edit is saved.
- A site may have a first day, which can be any date. Before it the site has room for no crews, so no piece names it, it has no button for accepting one, and its parts go to the next sites. From then on it's served with its usual priority and age, and those crews can be accepted ahead of time.
- A request for a crew before the first day is refused with that day, whatever else has changed.
- Until its first day begins, an open site says "Starts Thu, Mar 4" in the list of sites, at the top of its screen, and on each earlier date there.
- An edit that puts the first day after a crew still to come is refused like one that lowers its room. Crews that have met or were called off don't stop it, and stay as they are.
- An edit that would move a crew still to come to a time that's already reached is refused, and nothing of it is saved. The refusal says to choose a later time, or wait until that crew has met.
- Dates are counted in order, from today. A site's work is used up by its accepted crews on any date, and by its ready crews on earlier dates. Short crews use none. Nor do late ones, which are still counted and can be accepted.
- Ready crews reserve nothing. If earlier ones are the only reason that a site wants none on a date, it's listed after the other sites and says so, even if it has an accepted crew there. If its parts are free, a crew can be accepted out of turn, with a warning that other ready crews will change.
- Each open site has a forecast, in the list of sites and on its own screen, from its accepted crews and its ready ones that aren't late. If they cover its crew-days it gives the latest one's date, even if that has passed, and otherwise how many crew-days have no crew yet.
- Sites are served by priority. Within a priority, each gets its first crew of the day before any gets a second, and older sites go first. A part that two sites want is counted for the one that's served first, even if that makes fewer crews in all. An engineer can still accept the other's crew first.
- What's missing for one more crew is counted after all the ready crews have their parts, and names all that the crew lacks, even on a date with no offers. If offering just that would give another site a crew first, the site names the first such site as ahead, on the board and on its own screen.
- The piece that matters most is the one that would complete the most urgent crews, then the most high-priority ones, then the most routine ones, with the fewest units. A piece is one kind of machine or person, or all that a site lacks if that's several kinds. Each piece is counted by itself.
- A piece of one kind stops short of the size at which a crew that it doesn't name would take it, and is left out if it then completes nothing. A piece of several kinds is left out if another site is ahead for it.
- The board shows the four pieces that matter most, and a town's screen shows the top one for each of the next seven days. Both also show the one for the first short crew if that ranks lower.
- A proposed crew draws on the site's own town first, then on towns that are already in the crew, then on whoever has most free. The engineer can change that before accepting.
- An engineer is warned of a crew that's out of turn, and isn't stopped.
- "Accept ready crews" lists a site's ready crews that aren't late, earliest first and 30 at most, each proposed from what those above it leave. Any can be unticked so long as one stays, and their towns can't be changed. The list stays as it was when it opened, and warns of a ticked crew that has become late or is no longer ready.
- Crews that are accepted together are refused if a part has gone, a date has passed or the site no longer wants one, and the refusal names the first such date. They're also refused if the site's needs have changed, or if a ticked date doesn't have just the accepted crews that it had. Once accepted, each is an ordinary crew.
- An offer adds to what the town has already offered. It can be up to 60 days ahead, and a town can offer up to 999 of a kind on a date.
- An offer's last day follows its first until the person changes it, and after that only they change it.
- After withdrawing a kind from a day on, a town is told each date from then on where some stay committed, and how many. It's told to ask an engineer to call those crews off if it can't send them, and then to withdraw again.
- That message says how things stood at the withdrawal, and stays until it's dismissed or the screen is left. Each kind has its own, and withdrawing that kind again replaces just the dates from that day on.
- Editing what a crew needs leaves accepted crews as they are.
- A crew is accepted with its site's meeting place, town and time. When an edit changes any of those, the crews still to come take the new ones. One that an earlier release saved starts with its site's, unmarked.
- A crew whose order changed is marked "Changed", with what it said just before its latest change, on its towns' screens, in print and in the lists of accepted crews. Its copied text begins "CHANGED: " and gives both orders. Once it's called off, it shows as called off instead.
- Whoever's edit changes orders has a message that names the site and the towns, above every screen of the board and on any device. Nobody else sees it, and it isn't printed. Each site has one, and a later edit adds its towns to it. Edits from before such messages were saved raise none.
- Only dismissing that message clears it, and not a reload, a restart, another edit or calling the crew off. A dismissal is refused if their edit has changed that site's orders again since it was shown.
- A meeting place wraps, so that all of it can be read without scrolling sideways, on a phone, in a "Changed" mark and in print. So do the names of sites, towns and people on an order. The field that it's typed in is still one line.
- Changing a meeting back is a change too. Other edits, and renaming a town, neither add a mark nor clear one.
- What's entered in the form for a site stays on that device, for that account, until it's saved or canceled.
- A crew can be called off until its day ends. It stays on its towns' lists, marked as called off, so that nobody travels for nothing.
- Once the meeting time is reached by the server's clock, the dialogs for accepting and calling off warn of it, even if they're already open, and neither is stopped. Accepting goes by the site's time, and says that the towns must be rung. Calling off goes by the crew's, and says that it may already be working and that its crew-day goes back to the site.
- A closed site can be reopened.
- Ignoring spaces, hyphens and parentheses, a phone number is 0 or +63 and then 9 or 10 digits that don't begin with 0, in 24 characters at most. Anything else is refused with an example, and the old number is kept. Blank clears it.
- A number that was saved earlier and breaks that rule is shown to the same people, and copied in a text, but isn't a link. Its owner can replace or clear it.
- A coordinator who is disabled loses their town, and can't be given one until they're enabled again.
- Two towns can't have the same name, whatever its capitals or extra spaces.
- The board sends no alerts. A town learns of a crew from its screen, which it can print or copy as a text message.
- The sample can be loaded only while there are no towns, and can't be unloaded.
