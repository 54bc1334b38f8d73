# Notes

## Open questions
- **Which province is it?** The brief doesn't say, so a day begins at midnight in the Philippines (UTC+8), whatever a device's clock says.
- **Who gets a part that two sites want?** The board counts it for the more urgent site, even if that makes fewer crews in all. An engineer can still accept the other site's crew first.
- **May the province act for a town?** A town may have no signal after a typhoon, so an admin can enter or withdraw its offers for it. An engineer can't.
- **Can any operator run any machine?** The board assumes so. The kinds of machines and people are a fixed list, so that every town and engineer uses the same words.

## Rules that always hold
Crews and offers:
1. A crew is accepted only if every part of it is free on the same date. All its parts are committed together, or none is.
2. No machine or person is committed twice: a town's crews never take more than it offered for that date.
3. A town can withdraw only what is still uncommitted.
4. Calling off a crew frees all of its parts together.
5. The board never counts one machine or person in two crews, and what it calls missing is just enough for one more.
6. A crew is accepted only for an open site that still wants one on that date.
7. Offers and crews can't be changed once their date has passed.

Who may see and do what:

| Person | Sees | Does |
|-|-|-|
| A visitor, or someone who has joined and is waiting | Nothing of the board | Joins, signs in, and resets their password |
| A town's coordinator | The board, sites, offers and crews, and the phone number of anyone who has accepted a crew | Offers and withdraws, for their own town alone |
| An engineer | The same, and coordinators' phone numbers | Posts, edits and closes any site, and accepts and calls off any crew |
| An admin | The same, and email addresses | All of that for any town, and adds towns, gives roles and loads the sample |

## Other rules
- A site says how many crew-days of work it has, and how many crews fit there on one day. The board counts no crews beyond either.
- Each date is counted by itself, so a site with one crew-day left can be ready on several dates until one is accepted.
- Sites are served by priority. Within a priority, each gets its first crew of the day before any gets a second, and older sites go first.
- What's missing for one more crew is counted after all the ready crews have their parts. When it's offered, the day is counted afresh, so a more urgent site may get it.
- The piece that matters most is the one that would complete the most urgent crews, then the most high-priority ones, then the most routine ones, with the fewest units. A piece is one kind of machine or person, or all that a site lacks if that's several kinds. Each piece is counted by itself.
- A proposed crew draws on the site's own town first, then on towns that are already in the crew, then on whoever has most free. The engineer can change that before accepting.
- An offer adds to what the town has already offered. It can be up to 60 days ahead, and a town can offer up to 999 of a kind on a date.
- Editing what a crew needs leaves accepted crews as they are. A new meeting place or time shows to their towns at once.
- A crew can be called off until its day ends. It stays on its towns' lists, marked as called off, so that nobody travels for nothing.
- A site can't be closed while it has a crew after today. A closed site can be reopened. Sites and towns are never deleted.
- A coordinator who is disabled loses their town, and has to be let in again if they're enabled.
- Two towns can't have the same name, whatever its capitals.
- The board sends no alerts. A town learns of a crew from its screen, which it can print or copy as a text message.
- The sample can be loaded only while there are no towns, and can't be unloaded.
