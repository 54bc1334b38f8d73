# Reviews

## 2027-01-08, of a888a87
There are three small bugs, all in the page. I found none in counting, committing or who may do what.

### What I tried
- **The built server against a model of my own,** for 60 drawn provinces of 120 steps, with first days, late crews and 69 kills. They agreed on counts, gaps, forecasts, which crews a town is in, and what's refused. Each of 33,000 listed pieces came true in the model.
- **50 towns, 500 sites and 12,090 crews,** accepted by eight callers at once and then killed while calling some off. Nothing that was answered was lost, and no query that I timed took over 0.2 s. A second server on the same data, and a data file cut short, both refuse to start.
- **People:** a visitor, someone waiting, another town's coordinator, joining with an invited address, and two admins who disable each other at once.
- **The page, in Chromium:** half-typed and impossible first days, a device in another time zone, two editors, old drafts, all 19 kinds, both ends of the calendar, long text, a phone and print. In scenes: dialogs left open over a restart and midnight, and a lost reply.

I didn't try data that an earlier release saved, a real mail relay, or any other browser.

### Bugs
1. **An offer loses the last day that was chosen for it.**
   - Input: on Jan 9, a coordinator presses "Make an offer" and sets "Last day" to Jan 11. With the arrow keys they step "First day" up to Jan 10, overshoot to Jan 11, and step back to Jan 10. They press "Offer".
   - Right: an offer for Jan 10 and 11, since they chose the last day and never changed it.
   - Seen: "Last day" went back to Jan 10 too, with no message, and only Jan 10 was offered. Typing does the same: with a last day of Jan 13, a first day of Jan 13 that's corrected to Jan 10 makes both Jan 10.
2. **On a phone, a town's order cuts off a meeting place that has a map link.**
   - Input: a site's "Where to report" is `Waiting shed, https://maps.app.goo.gl/Xy12AbCdEfGh34567`, and it has a crew. A town in that crew opens its screen at 390 pixels wide.
   - Right: the whole place, since each town has to see where to report (SPEC.md). A longer link in "Work to do" does wrap.
   - Seen: the link runs off the card's edge, its end is hidden, and the card has no scrolling.
3. **A crew before the first day can be refused without that day.**
   - Input: in TICKET.md's province, an engineer has "Accept a crew" open for Bridge on Mon, Mar 1. Another sets its first day to Mar 4, and in the same edit takes the excavator out of its needs. A few seconds later the first presses "Commit all parts".
   - Right: a refusal that gives "Thu, Mar 4". The ticket says so, and NOTES.md adds "whatever else has changed".
   - Seen: "That wasn't saved, because this has changed since you opened it. Please check it and try again." Nothing in the dialog mentions the first day, and only a second press gives it. Nothing was committed. It also happens if the other engineer calls off that date's earlier crew and then sets the first day, as the site's form tells them to.

### For the owner to decide
Each of these follows NOTES.md or the ticket. I saw each, and it could hurt someone.
- **A first day after a crew that's still to come is refused,** though the ticket says "any date". This is NOTES.md's open question. The engineer has to call off each such crew first, and until then its towns are still told to report.
- **A crew that's accepted late can't be moved.** Accept today's crew after the site's meeting time, and then change the site to School at 9:00, which is still ahead. The site says School at 9:00, but the town's order keeps Plaza and the time that has passed. The engineer isn't told that this crew stayed behind (rule 10).
- **A late crew keeps its parts from one that could still go.** Once urgent Bridge's time has passed, it's still counted the only excavator. Canal, which meets at 1:00 PM, is shown short, the board asks for another excavator, and neither forecast uses today's.
- **A second change hides the first.** Move a crew from School to Chapel, and then from 9:00 to 10:00. Its order says "Was 9:00 AM at Chapel", so a town that last saw School may take it that only the time changed.
- **A first day in the wrong year looks right.** Jan 12, 2028 shows as "Starts Wed, Jan 12", and keeps the site off the board for a year. Jan 12, 2026 is saved without a word, and the site starts at once.

## 2027-01-08, second review, of f01f05d
There are three more bugs, all in the page, and only the first is likely to hurt anyone. The code hasn't changed since the review above, so its three are still open. I found nothing wrong in what the server counts or saves.

### What I tried
All of it was on the built server, and in Chromium where it needs a page.
- **Data and open tabs from three earlier releases** (2714021, 8679cb4 and a36ba96), killed and then upgraded. Sites, offers, orders, sessions and an unused invitation all came through, and old crews were marked when they moved. Going back a release refuses to start, and says what it would lose.
- **Mail through an SMTP relay on the same machine:** joining, resetting, 60 invitations in a row, odd addresses, refused ones among good ones, and a kill while the relay was down.
- **A bad connection:** slow and lost replies, reloading or leaving during a save, and an open dialog that goes offline while another engineer accepts its crew.
- **Plain http on a local name,** including "Copy as a text". Also a draft across sign-outs, a role changed under an open dialog, and ADMIN_EMAIL naming a disabled admin or a coordinator.
- **30 open tabs, with 500 sites and 2,912 crews.** A moved order reached its town's screen in about 0.3 s. Choosing a date on that board took 0.5 s, or 4 s with the processor slowed six times.

I didn't try a relay with TLS or a login, or any other browser. Nor did I try backups, since `stet deploy docker` needs a tool that isn't installed here.

### Bugs
1. **An engineer who moves on during a slow save isn't told which towns to ring.**
   - Input: Bridge has a crew tomorrow, from Bato and Viga. With replies delayed by 1.5 s, an engineer changes "Where to report" from Plaza to School, presses "Save", and presses "Board" 0.7 s later. A delay of 0.4 s is enough too.
   - Right: "Your edit changed the orders for Bato and Viga. The board won't ring anyone, so tell them." NOTES.md says that an engineer is told this on saving, and nothing else prompts anyone to ring a town that has already passed on the old order.
   - Seen: the crew moves to School, and the board opens without that message. It isn't there when they open Bridge again either. The order itself is marked "Changed".
   - It also happens if the reply never comes and they reload. The form then says only "The form that you sent before this page loaded was saved", and pressing "Save" again names no town.
2. **A phone number can be saved that dials something else.**
   - Input: an engineer saves `+63 (0)917 555 0101`, or their two numbers as `09175550101 09185550102`, and accepts a crew. A town taps the number on its order.
   - Right: it rings the engineer, or the number is refused when it's saved, since it's how a town reaches them.
   - Seen: both are saved. The links are `tel:+6309175550101`, with a 0 too many, and `tel:0917555010109185550102`. `-----` is saved too, and links to `tel:`.
3. **"Accept a crew" takes a count over 999 as none, and commits.**
   - Input: in TICKET.md's province, open Bridge's dialog. Enter 2 for Viga's laborers and 1000 for Bato's, and press "Commit all parts".
   - Right: it's stopped, as it is when the fields add up to 3, since they don't make a crew of 2.
   - Seen: the dialog says "2 of 2" while Bato's field says 1000. The crew is accepted, with no laborer from Bato and no message.

### For the owner to decide
I saw each of these. NOTES.md allows it or doesn't say, and it could hurt someone.
- **A broken machine goes back on offer.** Bato's only excavator is in tomorrow's crew, and breaks down today. Bato chooses today's offer and "Withdraw all free excavators from this day on", and isn't told that tomorrow's stays committed. When an engineer calls that crew off, the excavator is free again, and the board shows Bridge ready with it. Bato has to know to withdraw it a second time.
- **An invitation that the relay refuses looks sent.** Inviting an address that the relay rejects succeeds, and only the server's log says that no mail went.
- **A tab that's been open since before orders had marks shows a moved order unmarked.** A town's screen from 8679cb4 or earlier follows the new server, and goes from Plaza to School with no "Changed" and no request to reload (rule 9). The last release's tabs do show the mark.
- **The first admin is named "Admin", and no screen changes a name.** So an order that they accept tells towns "Engineer: Admin".
