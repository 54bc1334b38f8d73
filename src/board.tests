import test_tabs { css }
import server/scenarios { becomes_true, wait }
import ../share/days { march }
import ../share/site_details { SiteDetails }
import ./main { play }
import ./province { Province, recipe }
import ./starting_points { busy_province }

test "offers combine across towns, and never across dates" with scenarios {
  play(() => {
    shown = busy_province().eva.send(Server.board.day(march(2)))
    expect shown.week.map(it => it.crews.ready) == [0, 1, 0, 0, 0, 0, 0]
    expect shown.sites.map(it => "{it.name}: {kinds.describe(it.missing)}")
      == ["Bridge: 1 operator", "Road: 1 operator", "Canal: 2 masons and 1 laborer"]
    expect shown.sites.map(it => it.can_go_first) == [false, true, false]
  })
}

test "nothing is ready or missing on a date that has passed" with scenarios {
  play(() => {
    eva = busy_province().eva
    wait(31h)
    shown = eva.send(Server.board.day(march(2)))
    expect shown.today == march(3) and shown.sites.is_empty() and shown.pieces.is_empty()
  })
}

test "the board opens at either end of the calendar" with scenarios {
  play(() => {
    date = Date.parse(each("0000-01-01", "9999-12-31"))
    expect busy_province().eva.send(Server.board.day(date)).week.any(it => it.date == date)
  })
}

// ## Through the page

test "the board shows each date's crews, what's missing, and where the offers go"
    with scenarios, test_tabs {
  play(() => {
    tab = busy_province().eva.open_tab("/")
    expect tab.texts(css(".day strong")) == ["0", "1", "0", "0", "0", "0", "0"]
    tab.click(css(".day", showing: "Tue, Mar 2"))
    expect tab.texts(css(".site-card h3")) == ["Bridge", "Road", "Canal"]
    expect tab.texts(css(".crews .badge")) == ["1 ready"]
    expect tab.texts(css(".verdict")) == [
      "Missing for one more: 1 operator",
      "Missing for a crew: 1 operator",
      "Missing for a crew: 2 masons and 1 laborer",
    ]
    expect tab.count(css(".tile")) == 2 * 6 + 6 + 9 and tab.count(css(".hole")) == 1 + 1 + 3
    expect tab.is_visible("0 of 2 masons") and tab.is_visible("6 of 7 laborers")
    expect tab.texts(css(".top-piece p")) == ["1 operator would complete 1 crew for Bridge"]
    expect tab.texts(css(".piece")) == ["2 masons and 1 laborer would complete 1 crew for Canal"]
    expect tab.texts(css(".supply td")).join(" ")
      == "Excavators 0 1 2 Operators 0 1 0 Laborers 0 4 6"
  })
}

test "a town offers the piece that matters most, and the engineer's board follows"
    with scenarios, test_tabs {
  play(() => {
    province = busy_province()
    province.viga.offer(2, [(2, :laborer)])
    (office, hall) =
      (province.eva.open_tab("/?day=2027-03-02"), province.bato.client.open_tab("/?day=2027-03-02"))
    expect office.texts(css(".top-piece p"))
      == ["2 operators would complete 2 crews for Bridge and Road"]
    expect not office.is_visible("Offer 2 operators")
    hall.click("Offer 2 operators")
    hall.click("Offer")
    expect becomes_true(15s, () => office.texts(css(".crews .badge")) == ["2 ready", "1 ready"])
    expect office.texts(css(".top-piece strong")) == ["2 masons and 7 laborers"]
  })
}

test "a large crew is drawn as counts" with scenarios, test_tabs {
  play(() => {
    province = Province()
    _ = province.post(SiteDetails { ..province.digging("Dike"), needs: recipe([(30, :laborer)]) })
    province.bato.offer(1, [(18, :laborer)])
    tab = province.eva.open_tab("/")
    expect tab.texts(css(".tile")) == ["× 18", "× 12"] and tab.texts(css(".hole")) == ["× 12"]
  })
}

test "an empty board says so" with scenarios, test_tabs {
  play(() => {
    tab = Province().eva.open_tab("/")
    expect tab.is_visible("No site is waiting for a crew.")
      and tab.is_visible("Nothing is offered for this date.")
    tab.click("Earlier week")
    expect tab.is_visible("No crew went out on this date.")
  })
}

test "a board that's left open moves on at midnight" with scenarios, test_tabs {
  play(() => {
    eva = busy_province().eva
    wait(7h - 3m)
    tab = eva.open_tab("/")
    expect tab.is_visible("Sites on Mon, Mar 1")
    wait(9m)
    expect tab.is_visible("Sites on Tue, Mar 2")
  })
}

test "an accepted crew counts as its site's turn, and shows only there and on its date"
    with scenarios, test_tabs {
  play(() => {
    province = Province()
    masonry = SiteDetails {
      ..province.digging("Wall"),
      needs: recipe([(1, :mason)]),
      crews_a_day: 3,
    }

    wall = province.post(masonry)
    _ = province.post(SiteDetails { ..masonry, name: "Well", crews_a_day: 2 })
    for day in 1..=2 {
      province.bato.offer(day, [(2, :mason)])
      _ = province.accept(wall, day, province.bato.parts([(1, :mason)]))
    }

    tab = province.eva.open_tab("/")
    expect tab.texts(css(".crews")) == ["1 accepted", "1 ready"]
    expect tab.texts(css(".share")) == ["Bato 1 mason"]
    expect tab.texts(css(".top-piece p"))
      == ["3 masons would complete 3 crews for Wall (2) and Well"]
    expect tab.attribute(css(".day:first-child .bar"), "viewBox") == "0 0 5 1"
    expect tab.attribute(css(".day:first-child .is-accepted"), "width") == "1"
    expect tab.attribute(css(".day:first-child .is-ready"), "width") == "1"
  })
}
