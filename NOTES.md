# Notes

README.md says what *ready*, *short*, *late*, *piece*, *work*, *room* and *still to come* mean.

## Open questions
There are none.

## Rules that always hold
Crews and offers:
1. A crew is accepted only if every part of it is free on the same date, and all its parts are committed together. Crews that are accepted together are all committed, just as shown, or none is.
2. No machine or person is committed twice: a town's crews never take more than it offered for that date, and it can withdraw only what is still uncommitted.
3. A crew's date, site and parts never change. Calling it off frees all of its parts together and can't be undone.
4. Offers, crews and their parts can't be changed once their date has passed.
5. An offer is made for just the days that were chosen.

Sites:

6. A crew is counted or accepted only for an open site that has work and room for it on that date. Before its first day, if it has one, a site has no room.
7. A crew that's still to come keeps its site. The site can't be closed, and no edit that lowers its work or room, or puts its first day later, leaves that crew without enough.
8. Sites and towns are never deleted.

Meetings:

9. A crew's meeting place and time change only while it's still to come, and never to a time that's already reached.
10. They never change without its towns being shown that they changed, and the engineer being told which towns to ring, until they dismiss that.
11. A phone link dials the one number that's shown.

The board:

12. It never counts one machine or person in two crews. Late ones aside, all the ready crews on all dates could be accepted together.
13. If just a listed piece is offered, and nothing else changes, each site that it names gains exactly the ready crews promised on its date, and no other count changes on that date or before. Later dates may change.
14. What it calls missing is just enough. With one unit fewer, those crews couldn't all be made beside the ready ones.
15. While any crew is short, some listed piece would complete the first short crew in the order of serving. No piece is listed twice.

Who may see and do what:

| Person | Sees | Does |
|-|-|-|
| A visitor, or someone who has joined and is waiting | Nothing of the board | Joins, signs in, and resets their password |
| A town's coordinator | The board, sites, offers and crews, and the phone number of anyone who has accepted a crew | Offers and withdraws, for their own town alone |
| An engineer | The same, and coordinators' phone numbers | Posts, edits and closes any site, and accepts and calls off any crew |
| An admin | The same, and email addresses | All of that for any town, and adds towns, gives roles and loads the sample |

While an account is disabled or waiting, nobody is shown its phone number. Its name stays, and the number shows again once it's let back in.

## Other rules
Counting:
- A day begins at midnight in the Philippines (UTC+8), whatever a device's clock says.
- The kinds of machines and people are a fixed list, and any operator runs any machine.
- Dates are counted in order, from today. A site's work is used up by its accepted crews on any date, and by its ready crews on earlier dates. Short crews use none. Nor do late ones, which can still be accepted.
- The order of serving is by priority. Within a priority, each site gets its first crew of the day before any gets a second, and older sites go first. A site keeps its age when it starts later or is reopened.
- A part that two sites want is counted for the one that's served first, even if that makes fewer crews in all. So an offer that the board didn't ask for, or only some of a piece, can lower a date's count.
- If earlier ready crews are the only reason that a site wants none on a date, it's listed after the other sites and says so, even if it has an accepted crew there.
- Each open site has a forecast, in the list of sites and on its own screen, from its accepted crews and its ready ones that aren't late. If they cover its crew-days it gives the latest one's date, even if that has passed, and otherwise how many crew-days have no crew yet.

What's missing:
- What's missing for one more crew is counted after all the ready crews have their parts, and names all that the crew lacks, even on a date with no offers. If offering just that would give another site a crew first, the site names the first such site as ahead, on the board and on its own screen.
- A piece is one kind of machine or person, or all that a site lacks if that's several kinds. Each is counted by itself. The one that matters most would complete the most urgent crews, then the most high-priority ones, then the most routine ones, with the fewest units.
- A piece of one kind stops short of the size at which a crew that it doesn't name would take it, and is left out if it then completes nothing. A piece of several kinds is left out if another site is ahead for it.
- The board shows the four pieces that matter most. A town's screen shows the top one for each of the next seven days, to those who may offer for it. Both also show the one for the first short crew if that ranks lower.

Accepting and calling off:
- A proposed crew draws on the site's own town first, then on towns that are already in the crew, then on whoever has most free. The engineer can change that before accepting.
- Ready crews reserve nothing. A crew whose parts are free can be accepted out of turn, with a warning that other ready crews will change.
- "Accept ready crews" lists a site's ready crews that aren't late, earliest first and 30 at most, each proposed from what those above it leave. Any can be unticked so long as one stays, and their towns can't be changed. The list stays as it was when it opened, and warns of a ticked crew that has become late or is no longer ready.
- If crews that are accepted together are refused, the refusal names the first date in the way. They're also refused if the site's needs have changed, or if a ticked date doesn't have just the accepted crews that it had.
- The server refuses a crew before the first day with that day, whatever else has changed.
- A crew that's called off stays on its towns' lists, marked as called off, so that nobody travels for nothing.
- Once the meeting time is reached by the server's clock, the dialogs for accepting and calling off warn of it, even if they're already open, and neither is stopped. Accepting goes by the site's time, and says that the towns must be rung. Calling off goes by the crew's, and says that it may already be working and that its crew-day goes back to the site.

Sites:
- A site has 1 to 999 crew-days, and room for 1 to 20 crews a day. Its name and meeting place have up to 80 characters, and its work to do up to 500.
- A first day can be any date. Until it begins, an open site says "Starts Thu, Mar 4" in the list of sites, at the top of its screen, and on each earlier date there, which has no button for accepting.
- For rule 7, work has to cover all of the site's accepted crews, and room all of those on that crew's date, even ones that have met. It goes by the crews' times before the edit.
- Nothing of a refused edit is saved. Under rule 7 the refusal names the first date in the way. Under rule 9 it says to choose a later time, or wait until that crew has met.
- What's entered in the form for a site stays on that device, for that account, until it's saved or canceled.
- A closed site can be reopened.

Offers:
- An offer can be up to 60 days ahead, and a town can offer up to 999 of a kind on a date. In the form, the last day follows the first until the person changes it.
- After withdrawing a kind from a day on, a town is told what stays committed and what to do about it. That message says how things stood then, and stays until it's dismissed or the screen is left. Each kind has its own, and withdrawing that kind again replaces just the dates from that day on.

Orders:
- The board sends no alerts. A town learns of a crew from its screen, which it can print or copy as a text message. Long places and names wrap there, on a phone and in print.
- A crew is accepted with its site's meeting place, town and time. One that an earlier release saved starts with its site's too.
- The "Changed" mark shows on its towns' screens, in print and in the lists of accepted crews, until the crew is called off. Its copied text begins "CHANGED: " and gives both orders. Changing a meeting back is a change too, and renaming a town isn't.
- The message about whom to ring names the site and the towns, above every screen of the board and on any device. Nobody else sees it, and it isn't printed. Each site has one, and a later edit adds its towns to it. A dismissal is refused if that has happened since it was shown.

People and towns:
- Ignoring spaces, hyphens and parentheses, a phone number is 0 or +63 and then 9 or 10 digits that don't begin with 0, in 24 characters at most. Anything else is refused with an example, and blank clears it.
- A number that was saved earlier and breaks that rule is shown and copied, but isn't a link. Its owner can replace or clear it.
- Admins can demote or disable each other. A coordinator who is disabled loses their town, and can't be given one until they're enabled again.
- Withdrawing an invitation ends its link and frees its address.
- Two towns can't have the same name, whatever its capitals or extra spaces.
- The sample can be loaded only while there are no towns.
