# Reviews

## 2027-01-08, of a888a87
There are three small bugs, all in the page. I found none in counting, committing or who may do what.

### What I tried
- **The built server against a model of my own,** for 60 drawn provinces of 120 steps, with first days, late crews and 69 kills. They agreed on counts, gaps, forecasts, which crews a town is in, and what's refused. Each of 33,000 listed pieces came true in the model.
- **50 towns, 500 sites and 12,090 crews,** accepted by eight callers at once and then killed while calling some off. Nothing that was answered was lost, and no query that I timed took over 0.2 s. A second server on the same data, and a data file cut short, both refuse to start.
- **People:** a visitor, someone waiting, another town's coordinator, joining with an invited address, and two admins who disable each other at once.
- **The page, in Chromium:** half-typed and impossible first days, a device in another time zone, two editors, old drafts, all 19 kinds, both ends of the calendar, long text, a phone and print. In scenes: dialogs left open over a restart and midnight, and a lost reply.

I didn't try data that an earlier release saved, a real mail relay, or any other browser.

### Bugs
1. **An offer loses the last day that was chosen for it.**
   - Input: on Jan 9, a coordinator presses "Make an offer" and sets "Last day" to Jan 11. With the arrow keys they step "First day" up to Jan 10, overshoot to Jan 11, and step back to Jan 10. They press "Offer".
   - Right: an offer for Jan 10 and 11, since they chose the last day and never changed it.
   - Seen: "Last day" went back to Jan 10 too, with no message, and only Jan 10 was offered. Typing does the same: with a last day of Jan 13, a first day of Jan 13 that's corrected to Jan 10 makes both Jan 10.
2. **On a phone, a town's order cuts off a meeting place that has a map link.**
   - Input: a site's "Where to report" is `Waiting shed, https://maps.app.goo.gl/Xy12AbCdEfGh34567`, and it has a crew. A town in that crew opens its screen at 390 pixels wide.
   - Right: the whole place, since each town has to see where to report (SPEC.md). A longer link in "Work to do" does wrap.
   - Seen: the link runs off the card's edge, its end is hidden, and the card has no scrolling.
3. **A crew before the first day can be refused without that day.**
   - Input: in TICKET.md's province, an engineer has "Accept a crew" open for Bridge on Mon, Mar 1. Another sets its first day to Mar 4, and in the same edit takes the excavator out of its needs. A few seconds later the first presses "Commit all parts".
   - Right: a refusal that gives "Thu, Mar 4". The ticket says so, and NOTES.md adds "whatever else has changed".
   - Seen: "That wasn't saved, because this has changed since you opened it. Please check it and try again." Nothing in the dialog mentions the first day, and only a second press gives it. Nothing was committed. It also happens if the other engineer calls off that date's earlier crew and then sets the first day, as the site's form tells them to.

### For the owner to decide
Each of these follows NOTES.md or the ticket. I saw each, and it could hurt someone.
- **A first day after a crew that's still to come is refused,** though the ticket says "any date". This is NOTES.md's open question. The engineer has to call off each such crew first, and until then its towns are still told to report.
- **A crew that's accepted late can't be moved.** Accept today's crew after the site's meeting time, and then change the site to School at 9:00, which is still ahead. The site says School at 9:00, but the town's order keeps Plaza and the time that has passed. The engineer isn't told that this crew stayed behind (rule 10).
- **A late crew keeps its parts from one that could still go.** Once urgent Bridge's time has passed, it's still counted the only excavator. Canal, which meets at 1:00 PM, is shown short, the board asks for another excavator, and neither forecast uses today's.
- **A second change hides the first.** Move a crew from School to Chapel, and then from 9:00 to 10:00. Its order says "Was 9:00 AM at Chapel", so a town that last saw School may take it that only the time changed.
- **A first day in the wrong year looks right.** Jan 12, 2028 shows as "Starts Wed, Jan 12", and keeps the site off the board for a year. Jan 12, 2026 is saved without a word, and the site starts at once.
