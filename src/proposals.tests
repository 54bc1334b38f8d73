import calls
import test_tabs { css }
import server/scenarios { becomes_true, wait }
import ../share/days { march }
import ../share/site_details { SiteDetails }
import ./board
import ./main { play }
import ./offers
import ./province { Province, at, wait_until }
import ./sites
import ./starting_points { Repairs, busy_province }

fn source(town: Str, free: Int, kind: Kind) -> Source { Source { town_id: town, town, kind, free } }

test "a crew draws on its own town, then one that's already coming, then the largest" {
  var sources: List<Source> = [
    source("small", 2, :laborer), source("large", 9, :laborer), source("coming", 1, :laborer),
    source("coming", 1, :loader), source("home", 1, :laborer),
  ]

  suggest(edit sources, Need { kind: :loader, count: 1 }, "home")
  suggest(edit sources, Need { kind: :laborer, count: 4 }, "home")
  expect sources
      .filter(it => it.suggested > 0)
      .map(it => "{it.town} {it.kind.counted(it.suggested)}")
    == ["home 1 laborer", "coming 1 laborer", "coming 1 loader", "large 2 laborers"]
}

fn ready_in_words(repairs: Repairs, site_id: Str) -> List<Text> {
  repairs.province.eva.send(Server.proposals.ready_at(site_id)).crews.map(crew => {
    shares = crew.shares.map(share => "{share.town} {kinds.describe(share.parts)}")
    "{days.name(crew.date)}: {shares.join(", ")}"
  })
}

const usual = "Bato 1 excavator and 1 laborer, Viga 1 laborer"

test "each ready crew is proposed from what those above it leave" with scenarios {
  play(() => {
    repairs = Repairs()
    repairs.province.viga.offer_through(7, [(1, :excavator)])
    repairs.province.edit_site(repairs.bridge, site => {
      site.crew_days = 3
      site.crews_a_day = 2
    })

    expect ready_in_words(repairs, repairs.bridge) == [
      "Mon, Mar 1: {usual}",
      "Mon, Mar 1: Viga 1 excavator and 2 laborers",
      "Tue, Mar 2: {usual}",
    ]
  })
}

test "a late crew isn't among those proposed together" with scenarios {
  play(() => {
    repairs = Repairs()
    wait_until(1, at(7))
    expect ready_in_words(repairs, repairs.bridge) == ["Tue, Mar 2: {usual}", "Wed, Mar 3: {usual}"]
  })
}

// ## Through the page

const tuesday = "/?day=2027-03-02"

test "an engineer changes where the laborers come from, and accepts the crew"
    with scenarios, test_tabs {
  play(() => {
    province = busy_province()
    tab = province.eva.open_tab(tuesday)
    tab.click("Accept a crew for Bridge on Tue, Mar 2")
    expect tab.texts(css("dialog .source"))
      == ["Bato 3 free", "Viga 1 free", "Bato 3 free", "Viga 7 free"]
    expect tab.value("Laborers from Bato") == "3" and tab.value("Laborers from Viga") == "1"
    tab.type("Laborers from Bato", each("0", ""))
    expect tab.is_visible("1 of 4") and tab.is_disabled("Commit all parts")
    tab.type("Laborers from Viga", "4")
    tab.click("Commit all parts")
    expect tab.texts(css(".crews .badge")) == ["1 accepted"]
    expect tab.texts(css(".day small"))[1] == "1 accepted · 0 ready"
      and tab.texts(css(".day strong"))[1] == "1"
    expect tab.texts(css(".supply td")).join(" ")
      == "Excavators 1 0 2 Operators 1 0 0 Laborers 4 0 6"
    expect province.viga.offers().map(it => it.committed) == [4, 1, 0]
  })
}

test "of two engineers who want the one operator, the second is told why not"
    with scenarios, test_tabs {
  play(() => {
    province = busy_province()
    (slow, quick) = (province.eva.open_tab(tuesday), province.admin.open_tab(tuesday))
    slow.click("Accept a crew for Bridge on Tue, Mar 2")
    quick.click("Accept out of turn for Road on Tue, Mar 2")
    expect quick.has_text(css("dialog"), "parts that the board has counted for other sites")
    slow.set_network(:late_request(2s))
    slow.click("Commit all parts")
    quick.click("Commit all parts")
    expect becomes_true(
      15s,
      () => slow.is_visible(
        "Viga no longer has 1 operator free on Tue, Mar 2. Nothing was committed."
      ),
    )
    expect province.eva.send(Server.board.day(march(2))).sites.map(it => it.crews.accepted)
      == [0, 1, 0]
  })
}

test "a part that's withdrawn while the dialog is open can be taken from another town"
    with scenarios, test_tabs {
  play(() => {
    province = busy_province()
    tab = province.eva.open_tab(tuesday)
    tab.click("Accept a crew for Bridge on Tue, Mar 2")
    _ = province.bato.client.send(Server.offers.withdraw_onward(province.bato.lot(2, :laborer)))
    expect becomes_true(15s, () => tab.is_visible("1 of 4")) and tab.is_disabled("Commit all parts")
    tab.type("Laborers from Viga", "4")
    tab.click("Commit all parts")
    expect tab.texts(css(".crews .badge")) == ["1 accepted"]
  })
}

test "an engineer is stopped if another has sent a crew to the same site meanwhile"
    with scenarios, test_tabs {
  play(() => {
    province = busy_province()
    province.bato.offer(2, [(2, :operator), (8, :laborer)])
    (slow, quick) = (province.eva.open_tab(tuesday), province.admin.open_tab(tuesday))
    slow.click("Accept a crew for Bridge on Tue, Mar 2")
    quick.click("Accept a crew for Bridge on Tue, Mar 2")
    quick.click("Commit all parts")
    expect becomes_true(15s, () => slow.is_visible("This site already has 1 crew on that date."))
    slow.click("Commit all parts")
    expect slow.has_text(css("dialog"), "has changed since")
    expect province.eva.send(Server.board.day(march(2))).sites[0].crews.accepted == 1
  })
}

test "an engineer is warned if their crew falls out of turn while the dialog is open"
    with scenarios, test_tabs {
  play(() => {
    province = busy_province()
    province.viga.offer(2, [(1, :operator), (2, :laborer)])
    province.bato.offer(2, [(1, :operator)])
    tab = province.eva.open_tab(tuesday)
    tab.click("Accept a crew for Road on Tue, Mar 2")
    expect tab.count(css("dialog .warning")) == 0
    _ = province.post(SiteDetails { ..province.digging("Slide"), priority: :urgent })
    wait(15s)
    expect tab.has_text(css("dialog"), "parts that the board has counted for other sites")
  })
}

type Meanwhile = urgent_site | new_name_and_town | crew_accepted | operator_offered

test "a dialog that was left open says just what a new one would" with scenarios, test_tabs {
  play(() => {
    province = Province()
    details = province.digging("Road")
    road = province.post(details)
    _ = province.post(province.digging("Dike"))
    province.bato.offer(2, [(9, :excavator), (2, :operator), (40, :laborer)])
    rival = SiteDetails { ..province.digging("Slide"), priority: :urgent }
    change = each(Meanwhile.all)
    if change is :operator_offered { _ = province.post(rival) }

    left_open = province.eva.open_tab(each(Text(tuesday), "/sites/{road}"))
    left_open.click(css("button[aria-label$='Road on Tue, Mar 2']"))
    match change {
      :urgent_site => _ = province.post(rival)
      :new_name_and_town => {
        moved = SiteDetails { ..details, name: "Causeway", town_id: province.viga.id }
        _ = province.admin.send(Server.sites.update(road, calls.Edit.of(details, moved)))
      }
      :crew_accepted => {
        parts = province.bato.parts([(1, :excavator), (1, :operator), (4, :laborer)])
        _ = province.accept(road, 2, parts)
      }
      :operator_offered => province.bato.offer(2, [(1, :operator)])
    }

    wait(15s)
    fresh = province.admin.open_tab("/sites/{road}")
    fresh.click(css("button[aria-label$='Tue, Mar 2']"))
    said = css("dialog hgroup, dialog .alert, dialog .source")
    expect left_open.texts(said) == fresh.texts(said)
  })
}

test "a crew is accepted once, whatever the network does" with scenarios, test_tabs {
  play(() => {
    province = busy_province()
    province.bato.offer(2, [(2, :operator), (8, :laborer)])
    tab = province.eva.open_tab(tuesday)
    tab.click("Accept a crew for Bridge on Tue, Mar 2")
    tab.set_network(each(:lost_request(1), :lost_reply(1), :repeat(5s)))
    tab.click("Commit all parts")
    wait(45s)
    expect tab.texts(css(".day small"))[1] == "1 accepted · 2 ready"
  })
}

test "a coordinator sees that a crew is ready, and has no way to accept it"
    with scenarios, test_tabs {
  play(() => {
    tab = busy_province().bato.client.open_tab(tuesday)
    expect tab.is_visible("1 ready") and tab.count(css(".site-card button")) == 0
  })
}
