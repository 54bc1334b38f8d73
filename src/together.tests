// Accepting several of a site's crews at once.
import calls { ExportCall, Seen }
import test_tabs { BrowserTab, css }
import server/scenarios { becomes_true, kill, start, wait }
import ../share/days { march }
import ../share/site_details { SiteDetails }
import ./crews { Pick }
import ./main { play }
import ./offers
import ./province { Province, at, race, recipe, wait_until }
import ./proposals
import ./starting_points { Repairs }

// The call for Canal's crews on these days, from a list that was made when it had none.
fn accepting(repairs: Repairs, on_days: [Int]) -> ExportCall<List<Text>> {
  picks = on_days.map(day => repairs.pick(day))
  Server.crews.accept_together(repairs.canal, recipe([(1, :excavator), (2, :laborer)]), picks)
}

test "crews are accepted together once, even across a restart, and are called off one by one"
    with scenarios {
  play(() => {
    repairs = Repairs()
    (eva, call) = (repairs.province.eva, accepting(repairs, [3, 5]))
    same_call = eva.with_header("idempotency-key", "k1")
    ids = same_call.send(call)
    kill()
    start([])
    expect same_call.send(call) == ids
    expect repairs.accepted(repairs.canal) == [3, 5] and repairs.province.committed() == 6
    eva.send(Server.crews.call_off(ids[0]))
    expect repairs.accepted(repairs.canal) == [5] and repairs.province.committed() == 3
  })
}

type Obstacle = part_gone | date_passed | less_work | closed | other_needs

test "if one can't be accepted none is, and the refusal names the first such date" with scenarios {
  play(() => {
    repairs = Repairs()
    Province { eva, bato, .. } = repairs.province
    call = accepting(repairs, [3, 4, 5])
    _ = bato.client.send(Server.offers.withdraw_onward(bato.lot(5, :laborer)))
    reason: Text = match each(Obstacle.all) {
      :part_gone => {
        _ = bato.client.send(Server.offers.withdraw_onward(bato.lot(4, :excavator)))
        "Bato no longer has 1 excavator free on Thu, Mar 4. Nothing was committed."
      }
      :date_passed => {
        wait_until(5, at(0))
        "Wed, Mar 3 has already passed."
      }
      :less_work => {
        repairs.province.edit_site(repairs.canal, site => { site.crew_days = 1 })
        "Canal doesn't need another crew on Thu, Mar 4."
      }
      :closed => {
        repairs.province.close(repairs.canal)
        "Canal doesn't need another crew on Wed, Mar 3."
      }
      :other_needs => {
        repairs.province.edit_site(repairs.canal, site => { site.needs = recipe([(2, :laborer)]) })
        "Canal's needs for Wed, Mar 3 have changed since this list was made. Nothing was committed."
      }
    }

    expect eva.send(call) fails e and e.message == reason
    expect repairs.accepted(repairs.canal).is_empty() and repairs.province.committed() == 0
  })
}

// Canal has room and work for every crew, and there are parts for two a day.
fn roomy_repairs() -> Repairs {
  repairs = Repairs()
  repairs.province.bato.offer_through(7, [(1, :excavator), (1, :laborer)])
  repairs.province.edit_site(repairs.canal, site => {
    site.crew_days = 20
    site.crews_a_day = 3
  })

  repairs
}

const other_crews =
  "Canal's crews for Thu, Mar 4 have changed since this list was made. Nothing was committed."

test "they're refused if a ticked date's crews have changed, even to as many others"
    with scenarios {
  play(() => {
    repairs = roomy_repairs()
    eva = repairs.province.eva
    seen = repairs.accept(repairs.canal, 4)
    pick = repairs.pick(4, beside: [seen])
    needs = repairs.province.site(repairs.canal).details.needs
    expect eva.send(accepting(repairs, [3, 4])) fails e and e.message == other_crews
    eva.send(Server.crews.call_off(seen))
    if each(false, true) { _ = repairs.accept(repairs.canal, 4) }
    before = repairs.accepted(repairs.canal)
    expect eva.send(Server.crews.accept_together(repairs.canal, needs, [pick])) fails e
      and e.message == other_crews
    expect repairs.accepted(repairs.canal) == before
    _ = eva.send(accepting(repairs, [3, 5]))
  })
}

test "a date that can't be accepted is named before one whose crews have only changed"
    with scenarios {
  play(() => {
    repairs = roomy_repairs()
    _ = repairs.accept(repairs.canal, 3)
    expect repairs.province.eva.send(accepting(repairs, [3, 4, 4, 4])) fails e
      and e.message == "Bato no longer has 1 excavator free on Thu, Mar 4. Nothing was committed."
    expect repairs.province.committed() == 3
  })
}

test "of two engineers who confirm the same list, just one does" with scenarios {
  play(() => {
    simulate(only: [], () => {
      repairs = roomy_repairs()
      call = accepting(repairs, [3, 4])
      _ = race((repairs.province.eva, call), (repairs.province.admin, call))
      expect repairs.accepted(repairs.canal) == [3, 4]
    })
  })
}

test "a withdrawal that races with them either stops them all, or is refused" with scenarios {
  play(() => {
    simulate(only: [], () => {
      repairs = Repairs()
      Province { eva, bato, .. } = repairs.province
      withdrawing = Server.offers.withdraw(bato.lot(5, :excavator), Seen.of(1), 1)
      are_accepted = race((eva, accepting(repairs, [3, 4, 5])), (bato.client, withdrawing))
      expect repairs.province.committed() == if are_accepted { 9 } else { 0 }
    })
  })
}

test "a coordinator can't accept crews together" with scenarios {
  play(() => {
    repairs = Repairs()
    expect repairs.province.bato.client.send(accepting(repairs, [3])) fails e
      and e.kind is :forbidden
  })
}

fn are_taken(on_days: [Int]) -> Bool {
  crews.Picks.of(on_days.map(day => Pick { date: march(day), beside: [], shares: [] })) is not none
}

expect are_taken([3]) and are_taken(List.filled(30, 3))
expect not are_taken([]) and not are_taken(List.filled(31, 3)) and not are_taken([4, 3])

// ## Through the page

fn open_list(repairs: Repairs, site_id: Str) -> BrowserTab {
  tab = repairs.province.eva.open_tab("/sites/{site_id}")
  tab.click("Accept ready crews")
  tab
}

fn rows(tab: BrowserTab) -> List<Text> { tab.texts(css(".ready-crew")) }
fn toggle(tab: BrowserTab, row: Int) { tab.click(css(".ready-crew:nth-child({row}) input")) }
fn warnings(tab: BrowserTab) -> List<Text> { tab.texts(css("dialog .warning")) }

const usual = "Bato 1 excavator and 1 laborer Viga 1 laborer"

test "the ticked crews are accepted once, whatever the network does" with scenarios, test_tabs {
  play(() => {
    repairs = Repairs()
    Province { bato, viga, .. } = repairs.province
    tab = open_list(repairs, repairs.canal)
    expect rows(tab) == ["Wed, Mar 3 {usual}", "Thu, Mar 4 {usual}", "Fri, Mar 5 {usual}"]
    toggle(tab, 2)
    tab.set_network(each(:ok, :lost_request(1), :lost_reply(1), :repeat(5s)))
    tab.click("Commit 2 crews")
    wait(45s)
    expect tab.count(css("dialog")) == 0 and repairs.accepted(repairs.canal) == [3, 5]
    for hall in [bato, viga] {
      expect hall.client.open_tab("/towns/{hall.id}").texts(css(".when"))
        == ["Wed, Mar 3 7:00 AM", "Fri, Mar 5 7:00 AM"]
    }

    expect repairs.ready(repairs.canal) == [4] and repairs.ready(repairs.bridge) == [1, 2]
    tab.click("Accept ready crews")
    expect rows(tab) == ["Thu, Mar 4 {usual}"] and not tab.is_disabled("Commit 1 crew")
    toggle(tab, 1)
    expect tab.is_visible("Tick at least one crew.") and tab.is_disabled("Commit 0 crews")
  })
}

test "the list stays as it was, and a part that has gone isn't taken from another town"
    with scenarios, test_tabs {
  play(() => {
    repairs = Repairs()
    Province { bato, viga, .. } = repairs.province
    tab = open_list(repairs, repairs.canal)
    listed = rows(tab)
    bato.client.send(Server.offers.withdraw(bato.lot(4, :excavator), Seen.of(1), 1))
    if each(false, true) { viga.offer(4, [(1, :excavator)]) }
    wait(5s)
    tab.click("Commit 3 crews")
    expect tab.is_visible(
      "Bato no longer has 1 excavator free on Thu, Mar 4. Nothing was committed."
    )
    expect rows(tab) == listed and repairs.province.committed() == 0
    toggle(tab, 2)
    tab.click("Commit 2 crews")
    expect repairs.accepted(repairs.canal) == [3, 5]
  })
}

test "confirming is refused if another engineer has accepted one, and the dialog outlasts its button"
    with scenarios, test_tabs {
  play(() => {
    repairs = Repairs()
    tab = open_list(repairs, repairs.canal)
    taken = List.filled_by(each(1, 3), i => 3 + i)
    for day in taken { _ = repairs.accept(repairs.canal, day) }
    wait(5s)
    tab.click("Commit 3 crews")
    expect tab.is_visible("Canal doesn't need another crew on Wed, Mar 3.")
    expect repairs.accepted(repairs.canal) == taken
  })
}

test "a ticked crew that falls out of turn is warned of, and isn't stopped"
    with scenarios, test_tabs {
  play(() => {
    repairs = Repairs()
    tab = open_list(repairs, repairs.canal)
    expect warnings(tab).is_empty()
    repairs.province.viga.offer(2, [(1, :excavator)])
    warning = "A ticked crew is no longer ready on Fri, Mar 5. If it can still be accepted, it's out of turn, and other ready crews will change."
    expect becomes_true(5s, () => warnings(tab) == [warning])
    wait(1s)
    toggle(tab, 3)
    expect warnings(tab).is_empty()
    toggle(tab, 3)
    tab.click("Commit 3 crews")
    expect repairs.accepted(repairs.canal) == [3, 4, 5]
  })
}

test "a ticked crew that becomes late is warned of, and isn't stopped" with scenarios, test_tabs {
  play(() => {
    repairs = Repairs()
    wait_until(1, at(6, 59))
    tab = open_list(repairs, repairs.bridge)
    wait(55s)
    expect warnings(tab).is_empty()
    wait(8s)
    expect warnings(tab) == [
      "The meeting time on Mon, Mar 1 has passed. The board won't ring anyone, so you must ring the towns.",
    ]
    expect rows(open_list(repairs, repairs.bridge)) == ["Tue, Mar 2 {usual}", "Wed, Mar 3 {usual}"]
    tab.click("Commit 2 crews")
    expect repairs.accepted(repairs.bridge) == [1, 2]
  })
}

test "only an engineer has the button, and only for a crew that isn't late"
    with scenarios, test_tabs {
  play(() => {
    Repairs { province, bridge, .. } = Repairs()
    Province { admin, bato, .. } = province
    _ = bato.client.send(Server.offers.withdraw_onward(bato.lot(2, :excavator)))
    expect admin.open_tab("/sites/{bridge}").is_visible("Accept ready crews")
    expect not bato.client.open_tab("/sites/{bridge}").is_visible("Accept ready crews")
    expect bato.client.send(Server.proposals.ready_at(bridge)) fails e and e.kind is :forbidden
    wait_until(1, at(7))
    tab = admin.open_tab("/sites/{bridge}")
    expect tab.is_visible("1 ready") and not tab.is_visible("Accept ready crews")
  })
}

test "two crews on one date are accepted together, or the second without the first"
    with scenarios, test_tabs {
  play(() => {
    repairs = Repairs()
    repairs.province.viga.offer_through(7, [(1, :excavator)])
    repairs.province.edit_site(repairs.bridge, site => {
      site.crew_days = 3
      site.crews_a_day = 2
    })

    expect repairs.ready(repairs.canal) == [2, 3, 4]
    tab = open_list(repairs, repairs.bridge)
    second = "Viga 1 excavator and 2 laborers"
    expect rows(tab) == ["Mon, Mar 1 {usual}", "Mon, Mar 1 {second}", "Tue, Mar 2 {usual}"]
    if each(false, true) {
      toggle(tab, 1)
      tab.click("Commit 2 crews")
      expect tab.texts(css(".crew-list li:last-child .share")) == [second]
      tab.click("Accept ready crews")
      tab.click("Commit 1 crew")
    } else {
      tab.click("Commit 3 crews")
    }

    expect repairs.accepted(repairs.bridge) == [1, 1, 2]
      and not tab.is_visible("Accept ready crews")
    expect repairs.ready(repairs.canal) == [2, 3, 4]
  })
}

test "the list has the first thirty, and fits a phone" with scenarios, test_tabs {
  set_time_limit(120s)
  play(() => {
    province = Repairs().province
    province.viga.offer_through(45, [(1, :mason)])
    wall = province.post(SiteDetails {
      ..province.digging("Wall"),
      needs: recipe([(1, :mason)]),
      crew_days: 40,
    })

    tab = province.eva.open_tab("/sites/{wall}")
    tab.resize(390, 800)
    expect tab.is_visible("Last crew Fri, Apr 9") and not tab.overflows_horizontally(css("html"))
    tab.click("Accept ready crews")
    expect rows(tab) == List.filled_by(30, i => "{days.name(march(i + 1))} Viga 1 mason")
    expect not tab.overflows_horizontally(css("dialog"))
    tab.click("Commit 30 crews")
    expect tab.is_visible("30 of 40") and tab.is_visible("Last crew Fri, Apr 9")
  })
}
