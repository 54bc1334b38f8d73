import random
import test_tabs { BrowserTab, css }
import server/scenarios { kill, start, wait }
import ../share/days { march }
import ../share/site_details { SiteDetails }
import ./crews
import ./main { play }
import ./province { Hall, Province, is_in_view, recipe }
import ./rosters
import ./starting_points { Repairs, tuesdays_crew }

test "offers add up on each of their dates, for their own town alone" with scenarios {
  play(() => {
    Province { bato, viga, .. } = Province()
    bato.client.send(Server.offers.add(bato.id, :laborer, 4, march(1), march(3)))
    bato.client.send(Server.offers.add(bato.id, :laborer, 2, march(3), march(4)))
    viga.offer(2, [(9, :laborer)])
    expect bato.offers().map(it => (it.lot.date, it.offered))
      == [(march(1), 4), (march(2), 4), (march(3), 6), (march(4), 2)]
  })
}

test "an offer with a bad date or too large a total saves nothing, and says why" with scenarios {
  play(() => {
    bato = Province().bato
    bato.offer(3, [(999, :mason)])
    (first, last, reason) = each(
      (-1, 0, "Sun, Feb 28 has already passed."),
      (1, 0, "The last day can't be before the first."),
      (3, 61, "You can offer up to 60 days ahead."),
      (0, 60, "A town can offer up to 999 masons on one date."),
    )
    dates = [first, last].filter_map(ahead => march(1).plus_days(ahead))
    expect bato.client.send(Server.offers.add(bato.id, :mason, 1, dates[0], dates[1])) fails e
      and e.message == reason
    expect bato.offers().map(it => it.offered) == [999]
  })
}

test "an offer counts once, even if it's sent again after the server is killed" with scenarios {
  play(() => {
    bato = Province().bato
    same_call = bato.client.with_header("idempotency-key", "k1")
    same_call.send(Server.offers.add(bato.id, :laborer, 4, march(2), march(2)))
    kill()
    start([])
    same_call.send(Server.offers.add(bato.id, :laborer, 4, march(2), march(2)))
    expect bato.offers().map(it => it.offered) == [4]
  })
}

test "only its coordinator or an admin offers or withdraws for a town" with scenarios {
  play(() => {
    Province { admin, eva, bato, viga } = Province()
    adding = Server.offers.add(bato.id, :laborer, 4, march(2), march(2))
    admin.send(adding)
    withdrawing = Server.offers.withdraw(bato.lot(2, :laborer), Seen.of(4), 4)
    for outsider in [eva, copy viga.client] {
      expect outsider.send(adding) fails e and e.kind is :forbidden
      expect outsider.send(withdrawing) fails e and e.kind is :forbidden
      expect outsider.send(Server.offers.withdraw_onward(bato.lot(2, :laborer))) fails e
        and e.kind is :forbidden
      expect not outsider.send(Server.offers.week(bato.id, none)).may_change
    }

    admin.send(withdrawing)
    expect bato.offers().is_empty()
    expect admin.send(Server.offers.add("nowhere", :laborer, 4, march(2), march(2))) fails e
      and e.kind is :not_found
  })
}

test "two people who withdraw the same truck take only one off the board" with scenarios {
  play(() => {
    Province { admin, bato, .. } = Province()
    bato.offer(2, [(2, :dump_truck)])
    withdrawing = Server.offers.withdraw(bato.lot(2, :dump_truck), Seen.of(2), 1)
    bato.client.send(withdrawing)
    expect admin.send(withdrawing) fails e and e.code == "changed_elsewhere"
    expect bato.offers().map(it => it.offered) == [1]
  })
}

test "an offer can't be withdrawn after midnight in the province" with scenarios {
  play(() => {
    bato = Province().bato
    bato.offer(1, [(2, :dump_truck)])
    wait(7h)
    expect bato.client.send(Server.offers.withdraw(bato.lot(1, :dump_truck), Seen.of(2), 1)) fails e
      and e.message == "Mon, Mar 1 has already passed."
  })
}

// ## Through the page

test "a coordinator offers trucks for some days, and withdraws them" with scenarios, test_tabs {
  play(() => {
    bato = Province().bato
    tab = bato.client.open_tab("/towns/{bato.id}")
    expect tab.is_visible("Nothing is offered for this week.")
    tab.click("Make an offer")
    tab.type("What", "Dump trucks")
    tab.type("How many each day", "3")
    tab.type("First day", "2027-03-05")
    expect tab.value("Last day") == "2027-03-05"
    tab.type("Last day", "2027-03-09")
    tab.click("Offer")

    tab.click("Dump trucks on Sat, Mar 6: 3")
    tab.type("How many to withdraw", "1")
    tab.click("Withdraw")
    expect tab.texts(css(".offer-cell strong")) == ["3", "2", "3"]
    tab.click("Later week")
    expect tab.is_visible("Mar 8 – Mar 14") and tab.texts(css(".offer-cell strong")) == ["3", "3"]

    tab.click("Back to today")
    tab.click("Dump trucks on Sat, Mar 6: 2")
    tab.click("Withdraw all free dump trucks from this day on")
    tab.click("Withdraw them")
    expect tab.texts(css(".offer-cell strong")) == ["3"]
    tab.click("Later week")
    expect tab.is_visible("Nothing is offered for this week.")
  })
}

test "a town that withdraws its trucks is told if a crew has just taken one"
    with scenarios, test_tabs {
  play(() => {
    province = Province()
    bato = province.bato
    bato.offer(2, [(3, :dump_truck)])
    tab = bato.client.open_tab("/towns/{bato.id}")
    tab.click("Dump trucks on Tue, Mar 2: 3")
    _ = take_trucks(province, 1)
    wait(15s)
    tab.click("Withdraw")
    expect tab.is_visible("Crews have 1 of the 3 that you offered, so you can withdraw 2 at most.")
  })
}

// Accepts a crew of Bato's trucks for March 2, and returns its id.
fn take_trucks(province: Province, count: Count) -> Text {
  site = SiteDetails { ..province.digging("Haul"), needs: recipe([(count, :dump_truck)]) }
  province.accept(province.post(site), 2, province.bato.parts([(count, :dump_truck)]))
}

test "an offer's dialog doesn't come back by itself once the offer has gone"
    with scenarios, test_tabs {
  play(() => {
    Province { admin, bato, .. } = Province()
    bato.offer(2, [(3, :dump_truck)])
    tab = bato.client.open_tab("/towns/{bato.id}")
    tab.click("Dump trucks on Tue, Mar 2: 3")
    _ = admin.send(Server.offers.withdraw_onward(bato.lot(2, :dump_truck)))
    wait(15s)
    tab.click("Make an offer")
    tab.type("What", "Dump trucks")
    tab.type("First day", "2027-03-02")
    tab.click("Offer")
    expect tab.texts(css(".offer-cell strong")) == ["1"] and tab.count(css("dialog")) == 0
  })
}

type Meanwhile = crew_accepted | crew_called_off | more_offered | rest_withdrawn

test "whatever happens meanwhile, the dialog withdraws what it opened with or nothing, and opens once"
    with scenarios, test_tabs {
  set_time_limit(5m)
  play(() => {
    province = Province()
    bato = province.bato
    bato.offer(2, [(4, :dump_truck)])
    crew = take_trucks(province, 1)
    tab = bato.client.open_tab("/towns/{bato.id}")
    tab.click("Dump trucks on Tue, Mar 2: 4 1 committed")
    for change in [each(Meanwhile.all), each(Meanwhile.all), each(Meanwhile.all)] {
      was_open = tab.is_visible(css("dialog"))
      match change {
        :crew_accepted => if bato.offers().any(it => it.committed < it.offered) {
          _ = take_trucks(province, 1)
        }
        :crew_called_off => province.eva.send(Server.crews.call_off(crew))
        :more_offered => bato.offer(2, [(2, :dump_truck)])
        :rest_withdrawn =>
          _ = province.admin.send(Server.offers.withdraw_onward(bato.lot(2, :dump_truck)))
      }

      wait(15s)
      expect was_open or not tab.is_visible(css("dialog"))
    }

    offered = bato.offers().sum(it => it.offered)
    for _ in 0..2 {  // The first press is stopped if the offer has changed.
      if tab.is_visible(css("dialog button.danger")) { tab.click("Withdraw") }
    }

    expect offered - bato.offers().sum(it => it.offered) is 0 | 3
  })
}

test "an offer counts once, whatever the network does" with scenarios, test_tabs {
  play(() => {
    bato = Province().bato
    tab = bato.client.open_tab("/towns/{bato.id}")
    tab.click("Make an offer")
    tab.set_network(each(:lost_request(1), :lost_reply(1), :repeat(5s)))
    tab.click("Offer")
    wait(45s)
    expect tab.texts(css(".offer-cell strong")) == ["1"]
  })
}

test "another town's offers can be read, and have no buttons that work" with scenarios, test_tabs {
  play(() => {
    Province { bato, viga, .. } = Province()
    bato.offer(2, [(4, :laborer)])
    tab = viga.client.open_tab("/towns/{bato.id}")
    expect tab.is_disabled("Laborers on Tue, Mar 2: 4") and not tab.is_visible("Make an offer")
  })
}

test "an admin offers a piece from a town's screen and not from the board, and an engineer can't"
    with scenarios, test_tabs {
  play(() => {
    repairs = Repairs()
    Province { admin, eva, viga, .. } = repairs.province
    tab = admin.open_tab("/")
    expect tab.texts(css(".top-piece p")) == ["1 excavator would complete 1 crew for Canal"]
    expect not tab.is_visible("Offer 1 excavator")
    expect not eva.open_tab("/towns/{viga.id}").is_visible("What the province needs most")

    tab.visit("/towns/{viga.id}")
    expect tab.is_visible("What the province needs most")
    expect tab.texts(css(".piece-date, .piece button"))
      == ["Mon, Mar 1", "Offer 1 excavator", "Tue, Mar 2", "Offer 1 excavator"]
    tab.click(css(".piece:first-child button"))
    tab.click("Offer")
    expect viga.offers()
        .filter(it => it.lot.kind is :excavator)
        .map(it => (it.lot.date, it.offered))
      == [(march(1), 1)]
    expect repairs.ready(repairs.canal) == [1, 3, 4]
  })
}

// ## An offer's days

fn offering_a_truck(hall: Hall) -> BrowserTab {
  tab = hall.client.open_tab("/towns/{hall.id}")
  tab.click("Make an offer")
  tab.type("What", "Dump trucks")
  tab
}

test "a last day that was chosen stays, even once the first day has met it"
    with scenarios, test_tabs {
  play(() => {
    bato = Province().bato
    tab = offering_a_truck(bato)
    tab.type("Last day", "2027-03-05")
    tab.type("First day", "2027-03-05")
    first = each(2, 6)
    tab.type("First day", "{march(first)}")
    expect tab.value("Last day") == "2027-03-05"
    tab.click("Offer")
    expect tab.is_visible("The last day can't be before the first.") == (first == 6)
    expect bato.offers().map(it => Int(it.lot.date.day))
      == if first == 2 { [2, 3, 4, 5] } else { [] }
  })
}

test "a last day that wasn't touched follows the first both ways" with scenarios, test_tabs {
  play(() => {
    tab = offering_a_truck(Province().bato)
    for date in ["2027-03-05", "2027-03-02"] {
      tab.type("First day", date)
      expect tab.value("Last day") == date
    }
  })
}

// With only three days, the two fields keep meeting. Day 0 stands for clearing the field.
type DayEntered = Int where 0 <= it <= 3
type DayEntry = first(DayEntered) | last(DayEntered)

fn entry_for(day: Int) -> Text {
  if day == 0 { "" } else { "{march(day)}" }
}

test "however its days are entered, an offer is for just those that were chosen" (
  entries: [DayEntry; 8],
) with scenarios, test_tabs {
  set_time_limit(5m)
  play(() => {
    bato = Province().bato
    tab = offering_a_truck(bato)
    var first: Int = 1, chosen_last: Int? = none
    for entry in entries {
      match entry {
        :first(day) => {
          tab.type("First day", entry_for(day))
          first = day
        }
        :last(day) => if day != (chosen_last else first) {
          tab.type("Last day", entry_for(day))
          chosen_last = day
        }
      }

      expect tab.value("First day") == entry_for(first)
      expect tab.value("Last day") == entry_for(chosen_last else first)
    }

    tab.click("Offer")
    last = chosen_last else first
    expect bato.offers().map(it => Int(it.lot.date.day))
      == [1, 2, 3].filter(day => 0 < first <= day <= last)
  })
}

// ## What stays committed

fn withdraw_from(tab: BrowserTab, kind: Kind, day: Int) {
  ask_to_withdraw(tab, kind, day)
  tab.click("Withdraw them")
}

fn ask_to_withdraw(tab: BrowserTab, kind: Kind, day: Int) {
  tab.click(css(".offer-cell", showing: "{kind.heading()} on {days.name(march(day))}:"))
  tab.click("Withdraw all free {kind.plural} from this day on")
}

fn told(tab: BrowserTab) -> List<Text> { tab.texts(css("#offers .alert p")) }

fn staying(kind: Kind, counts: Str) -> Text {
  "{kind.heading()} that stay committed: {counts}. If you can't send them, ask an engineer to call those crews off. Then withdraw again, since calling off puts them back on offer."
}

test "a town that withdraws a broken excavator is told where it stays committed, and what to do"
    with scenarios, test_tabs {
  play(() => {
    (repairs, tuesdays) = tuesdays_crew()
    Province { eva, bato, viga, .. } = repairs.province
    bato.offer(10, [(1, :excavator), (1, :laborer)])
    viga.offer(10, [(1, :laborer)])
    _ = repairs.accept(repairs.bridge, 10)
    tab = bato.client.open_tab("/towns/{bato.id}")
    withdraw_from(tab, :excavator, 1)
    both = staying(:excavator, "1 on Tue, Mar 2; 1 on Wed, Mar 10")
    expect told(tab) == [both]

    eva.send(Server.crews.call_off(tuesdays))
    wait(15s)
    expect repairs.ready(repairs.bridge) == [2] and told(tab) == [both]
    withdraw_from(tab, :excavator, 2)  // Monday no longer has an offer to choose.
    expect told(tab) == [staying(:excavator, "1 on Wed, Mar 10")]
    expect repairs.ready(repairs.bridge).is_empty()
  })
}

test "a town isn't told of an earlier date, or of another town's parts" with scenarios, test_tabs {
  play(() => {
    Province { bato, viga, .. } = tuesdays_crew().0.province
    (batos, vigas) =
      (bato.client.open_tab("/towns/{bato.id}"), viga.client.open_tab("/towns/{viga.id}"))
    withdraw_from(batos, :excavator, 3)
    withdraw_from(vigas, :laborer, 1)
    expect told(batos).is_empty() and told(vigas) == [staying(:laborer, "1 on Tue, Mar 2")]
  })
}

test "that message stays through other weeks and offers, until it's dismissed or the screen is left"
    with scenarios, test_tabs {
  play(() => {
    bato = tuesdays_crew().0.province.bato
    tab = bato.client.open_tab("/towns/{bato.id}")
    for kind in [Kind.excavator, :laborer] { withdraw_from(tab, kind, 1) }
    tab.click("Later week")
    tab.click("Make an offer")
    tab.click("Offer")
    wait(10m)
    expect told(tab) == [Kind.excavator, :laborer].map(kind => staying(kind, "1 on Tue, Mar 2"))
    tab.click("Dismiss the message about excavators")
    expect told(tab) == [staying(:laborer, "1 on Tue, Mar 2")]
    tab.click("Board")
    tab.click("My town")
    expect told(tab).is_empty()
  })
}

test "a town is told even if it closes the dialog before the reply comes"
    with scenarios, test_tabs {
  play(() => {
    bato = tuesdays_crew().0.province.bato
    tab = bato.client.open_tab("/towns/{bato.id}")
    tab.set_network(:late_reply(1.5s))
    withdraw_from(tab, :excavator, each(1, 2))
    wait(700ms)
    tab.click("Close")
    wait(5s)
    expect told(tab) == [staying(:excavator, "1 on Tue, Mar 2")]
  })
}

test "a phone shows that message, however far down the offer was" with scenarios, test_tabs {
  set_time_limit(120s)
  play(() => {
    bato = tuesdays_crew().0.province.bato
    bato.offer(1, Kind.all.map(kind => (Count(1), kind)))
    tab = bato.client.open_tab("/towns/{bato.id}")
    tab.resize(390, 800)
    for _ in 0..2 {
      withdraw_from(tab, :laborer, 2)
      expect is_in_view(tab, css("#offers .alert"))
    }
  })
}

const spared: List<Kind> = [:dump_truck, :laborer]

// Accepts a crew of one kind from either town, for this week or the last date that can be offered.
fn draw_crew(province: Province, edit rng: random.Rng) -> Text {
  (kind, count) = (spared[rng.below(2)], Count(1 + rng.below(3)))
  hall = if rng.below(4) == 0 { province.viga } else { province.bato }
  date = march(1).plus_days([0, 1, 2, 3, 60][rng.below(5)]) else never
  hall.client.send(Server.offers.add(hall.id, kind, count, date, date))
  needs = recipe([(count, kind)])
  site_id = province.post(SiteDetails { ..province.digging("Haul"), needs })
  request = crews.Request { site_id, date, needs, number: 1 }
  province.eva.send(Server.crews.accept(Seen.of(request), hall.parts([(count, kind)])))
}

// How many of a kind the town's orders tell it to send on each date.
fn due_from(hall: Hall, kind: Kind) -> List<(Date, Int)> {
  var due = Map<Date, Int>()
  for crew in hall.client.send(Server.rosters.for_town(hall.id)) {
    share = crew.shares.first_where(it => it.town_id == hall.id) else continue
    count = share.parts.filter(it => it.kind == kind).sum(it => it.count)
    if count > 0 and not crew.is_called_off { due.get_or_insert(crew.date, 0) += count }
  }

  due.map((date, count) => (date, count))
}

// This knows nothing of offers. It goes by the orders that the town has just after withdrawing.
test "whatever a town withdraws onward, it's told of all that it still has to send" (seed: u64)
    with scenarios, test_tabs {
  set_time_limit(5m)
  play(() => {
    province = Province()
    bato = province.bato
    var rng = random.new(seed), warned = Map.of(spared, kind => (kind, List<(Date, Int)>()))
    var accepted = List<Text>()
    for _ in 0..4 { accepted.push(draw_crew(province, edit rng)) }
    tab = bato.client.open_tab("/towns/{bato.id}")
    for _ in 0..5 {
      (kind, day) = (spared[rng.below(2)], 1 + rng.below(5))
      bato.offer(day, [(1, kind)])
      wait(3s)
      ask_to_withdraw(tab, kind, day)
      accepted.push(draw_crew(province, edit rng))
      province.eva.send(Server.crews.call_off(accepted[rng.below(accepted.size)]))
      match rng.below(3) {
        0 => tab.set_network(:lost_reply(1))
        1 => tab.set_network(:late_reply(1.5s))
        else => {}
      }

      tab.click("Withdraw them")
      wait(15s)
      warned[kind] = warned[kind].filter(it => it.0 < march(day))
        + due_from(bato, kind).filter(it => it.0 >= march(day))
      expect told(tab).sorted() == spared.filter(it => not warned[it].is_empty()).map(it => {
        staying(it, warned[it].map(((date, count)) => "{count} on {days.name(date)}").join("; "))
      })
    }
  })
}
