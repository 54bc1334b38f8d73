# Notes

## Open questions
- **Should an edit be able to move today's crew to a time that has already passed?** At 6:00, changing the meeting from 7:00 to 5:30 moves today's crew too, and marks it. Its time has then been reached, so a slip can't be put right by another edit, only by calling the crew off and accepting it again. The alternative is to warn before saving, or to leave that crew as it was.

## Rules that always hold
Crews and offers:
1. A crew is accepted only if every part of it is free on the same date. All its parts are committed together, or none is.
2. No machine or person is committed twice: a town's crews never take more than it offered for that date.
3. A town can withdraw only what is still uncommitted.
4. A crew's date, site and parts never change. Calling it off frees all of its parts together and can't be undone.
5. The board never counts one machine or person in two crews, and what it calls missing is just enough for one more.
6. A crew is accepted only for an open site that still wants one on that date.
7. Offers, crews and their parts can't be changed once their date has passed.
8. Sites and towns are never deleted, and a site can't be closed while it has a crew still to come. A crew is *still to come* if it isn't called off and its own meeting time, on its date, hasn't been reached.
9. Where or when a crew reports never changes without its towns being shown that it changed.
10. Once a crew's meeting time is reached, or it's called off, its meeting place and time never change.
11. Lowering a site's work or room never leaves a crew still to come that the site has no work or room for.

Missing pieces:

12. If just a listed piece is offered, and nothing else changes, each site that it names gains exactly the ready crews promised, and no other site's count changes.
13. With one unit fewer of that piece, those crews couldn't all be made beside the ready ones.
14. While any crew is short, the board names a piece. Some piece would complete the first short crew in the order of serving.
15. No piece is listed twice.

Who may see and do what:

| Person | Sees | Does |
|-|-|-|
| A visitor, or someone who has joined and is waiting | Nothing of the board | Joins, signs in, and resets their password |
| A town's coordinator | The board, sites, offers and crews, and the phone number of anyone who has accepted a crew | Offers and withdraws, for their own town alone |
| An engineer | The same, and coordinators' phone numbers | Posts, edits and closes any site, and accepts and calls off any crew |
| An admin | The same, and email addresses | All of that for any town, and adds towns, gives roles and loads the sample |

While an account is disabled or waiting, nobody is shown its phone number. Its name stays, and the number shows again once it's let back in.

## Other rules
- A day begins at midnight in the Philippines (UTC+8), whatever a device's clock says.
- The kinds of machines and people are a fixed list, and any operator runs any machine.
- A site says how many crew-days of work it has, and how many crews fit there on one day. The board counts no crews beyond either.
- An edit that lowers crew-days is refused if that leaves fewer than the site's accepted crews and any of them is still to come. One that lowers crews a day is refused if a date with a crew still to come has more than that. Both go by the crews' times before the edit. The refusal names the first date with such a crew, and nothing of that edit is saved.
- Each date is counted by itself, so a site with one crew-day left can be ready on several dates until one is accepted.
- Sites are served by priority. Within a priority, each gets its first crew of the day before any gets a second, and older sites go first. A part that two sites want is counted for the one that's served first, even if that makes fewer crews in all. An engineer can still accept the other's crew first.
- What's missing for one more crew is counted after all the ready crews have their parts. If offering just that would give another site a crew first, the site names the first such site as ahead, on the board and on its own screen.
- The piece that matters most is the one that would complete the most urgent crews, then the most high-priority ones, then the most routine ones, with the fewest units. A piece is one kind of machine or person, or all that a site lacks if that's several kinds. Each piece is counted by itself.
- A piece of one kind stops short of the size at which a crew that it doesn't name would take it, and is left out if it then completes nothing. A piece of several kinds is left out if another site is ahead for it.
- The board shows the four pieces that matter most, and a town's screen shows the top one for each of the next seven days. Both also show the one for the first short crew if that ranks lower.
- A proposed crew draws on the site's own town first, then on towns that are already in the crew, then on whoever has most free. The engineer can change that before accepting.
- An engineer is warned of a crew that's out of turn, and isn't stopped.
- An offer adds to what the town has already offered. It can be up to 60 days ahead, and a town can offer up to 999 of a kind on a date.
- Editing what a crew needs leaves accepted crews as they are.
- A crew is accepted with its site's meeting place, town and time. When an edit changes any of those, the crews still to come take the new ones. One that an earlier release saved starts with its site's, unmarked.
- A crew whose order changed is marked "Changed", with what it said just before its latest change, on its towns' screens, in print and in the lists of accepted crews. Its copied text begins "CHANGED: " and gives both orders. Once it's called off, it shows as called off instead.
- On saving a site, an engineer is told which towns' orders that edit changed.
- Changing a meeting back is a change too. Other edits, and renaming a town, neither add a mark nor clear one.
- What's entered in the form for a site stays on that device, for that account, until it's saved or canceled.
- A crew can be called off until its day ends. It stays on its towns' lists, marked as called off, so that nobody travels for nothing.
- Once the meeting time is reached by the server's clock, the dialogs for accepting and calling off warn of it, even if they're already open, and neither is stopped. Accepting goes by the site's time, and says that the towns must be rung. Calling off goes by the crew's, and says that it may already be working and that its crew-day goes back to the site.
- A closed site can be reopened.
- A coordinator who is disabled loses their town, and can't be given one until they're enabled again.
- Two towns can't have the same name, whatever its capitals or extra spaces.
- The board sends no alerts. A town learns of a crew from its screen, which it can print or copy as a text message.
- The sample can be loaded only while there are no towns, and can't be unloaded.
