import test_tabs { css }
import server/scenarios
import ../share/days { march }
import ./board
import ./crews
import ./main { play }
import ./offers
import ./province { Province, at, wait_until }
import ./starting_points { Repairs }

test "a site's ready crews use up its work, and later dates go to the next site"
    with scenarios, test_tabs {
  play(() => {
    repairs = Repairs()
    Province { eva, bato, .. } = repairs.province
    expect repairs.ready(repairs.bridge) == [1, 2] and repairs.ready(repairs.canal) == [3, 4, 5]
    expect eva.open_tab("/").texts(css(".day strong")) == ["1", "1", "1", "1", "1", "0", "0"]
    expect bato.client.open_tab("/towns/{bato.id}").texts(css(".piece > div")) == [
      "Mon, Mar 1 1 excavator would complete 1 crew for Canal",
      "Tue, Mar 2 1 excavator would complete 1 crew for Canal",
    ]
  })
}

test "short crews use up no work, however far ahead" with scenarios {
  play(() => {
    Province { eva, bato, .. } = Repairs().province
    _ = bato.client.send(Server.offers.withdraw_onward(bato.lot(4, :excavator)))
    ahead = each(0, 3, 4, 365)
    shown = eva.send(Server.board.day(march(4).plus_days(ahead)))
    expect shown.sites
        .filter(it => it.crews.short > 0)
        .map(it => (it.name, kinds.describe(it.missing)))
      == [("Canal", if ahead <= 3 { "1 excavator" } else { "1 excavator and 2 laborers" })]
  })
}

test "offering a piece changes its own date and later ones, and no earlier one" with scenarios {
  play(() => {
    repairs = Repairs()
    Province { eva, viga, .. } = repairs.province
    monday = eva.send(Server.board.day(march(1)))
    viga.offer(2, [(1, :excavator)])
    later = eva.send(Server.board.day(march(1)))
    expect later.sites == monday.sites and later.pieces == monday.pieces
    expect repairs.ready(repairs.bridge) == [1, 2] and repairs.ready(repairs.canal) == [2, 3, 4]
    expect eva.send(Server.board.day(march(5))).sites.all(it => it.crews.short == 0)
  })
}

test "a late crew is counted and can be accepted, and uses up no work until it is"
    with scenarios, test_tabs {
  play(() => {
    repairs = Repairs()
    wait_until(1, at(6, 59))
    expect repairs.ready(repairs.bridge) == [1, 2]
    wait_until(1, at(7))
    expect repairs.ready(repairs.bridge) == [1, 2, 3] and repairs.ready(repairs.canal) == [4, 5, 6]
    tab = repairs.province.eva.open_tab("/")
    tab.click("Accept a crew for Bridge on Mon, Mar 1")
    expect tab.has_text(css("dialog .warning"), "The meeting time has passed.")
    tab.click("Commit all parts")
    expect repairs.ready(repairs.bridge) == [2] and repairs.ready(repairs.canal) == [3, 4, 5]
  })
}

test "an accepted crew uses up work on earlier dates too, until it's called off" with scenarios {
  play(() => {
    repairs = Repairs()
    crew = repairs.accept(repairs.bridge, 5)
    expect repairs.ready(repairs.bridge) == [1] and repairs.ready(repairs.canal) == [2, 3, 4]
    repairs.province.eva.send(Server.crews.call_off(crew))
    expect repairs.ready(repairs.bridge) == [1, 2] and repairs.ready(repairs.canal) == [3, 4, 5]
  })
}

test "a later week's board counts the weeks before it, across dates with no offers" with scenarios {
  play(() => {
    Repairs { province, canal, .. } = Repairs()
    province.edit_site(canal, site => { site.crew_days = 7 })
    for day in [10, 20, 21] { province.viga.offer(day, [(1, :excavator), (2, :laborer)]) }
    week = province.eva.send(Server.board.day(march(21))).week
    expect week.map(it => (it.crews.ready, it.crews.short))
      == [(0, 1), (0, 1), (0, 1), (0, 1), (0, 1), (1, 0), (0, 0)]
  })
}

// ## Choosing a later date

const finished = "Earlier ready crews would finish this site."

test "a site that earlier crews would finish comes last, and says so" with scenarios, test_tabs {
  play(() => {
    Repairs { province, canal, .. } = Repairs()
    tab = province.eva.open_tab("/?day=2027-03-03")
    expect tab.texts(css(".site-card h3, .verdict")) == ["Canal", "Bridge", finished]
    expect tab.texts(css(".site-card button")) == ["Accept a crew", "Accept out of turn"]
    tab.visit("/?day=2027-03-08")  // Nothing is free.
    expect tab.texts(css(".site-card h3, .verdict")) == ["Bridge", finished, "Canal", finished]
    expect tab.count(css(".site-card button")) == 0
    tab.visit("/sites/{canal}")
    expect tab.texts(css(".verdict"))[4..] == ["Nothing is missing.", finished, finished]
    hall = province.bato.client.open_tab("/?day=2027-03-03")
    expect hall.is_visible(finished) and hall.count(css(".site-card button")) == 0
  })
}

test "a site that has no work or no room left doesn't blame its earlier crews"
    with scenarios, test_tabs {
  play(() => {
    repairs = Repairs()
    _ = repairs.accept(repairs.bridge, 5)
    tab = repairs.province.eva.open_tab("/sites/{repairs.bridge}")
    expect tab.texts(css(".verdict"))[3..6] == [finished, "No more crews are needed.", finished]
    _ = repairs.accept(repairs.bridge, 1)
    tab.visit("/?day=2027-03-03")
    expect tab.texts(css(".site-card h3")) == ["Canal"]
  })
}

test "a later crew is accepted out of turn, with a warning" with scenarios, test_tabs {
  play(() => {
    repairs = Repairs()
    tab = repairs.province.eva.open_tab(each(Text("/?day=2027-03-05"), "/sites/{repairs.bridge}"))
    tab.click("Accept out of turn for Bridge on Fri, Mar 5")
    expect tab.texts(css("dialog .warning"))
      == ["{finished} If you accept this one, other ready crews will change."]
    tab.click("Commit all parts")
    expect repairs.ready(repairs.bridge) == [1] and repairs.ready(repairs.canal) == [2, 3, 4]
  })
}
