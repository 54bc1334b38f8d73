import calls { Edit }
import test_tabs { css }
import server/scenarios { becomes_true, wait }
import ../share/site_details { SiteDetails }
import ./main { play }
import ./province { Province, recipe }
import ./sites
import ./starting_points { working_province }

test "each town sees where its own people report, soonest first" with scenarios, test_tabs {
  play(() => {
    (province, _) = working_province()
    (bato, viga) = (province.bato.client.open_tab("/"), province.viga.client.open_tab("/"))
    viga.click("My town")
    expect viga.texts(css(".when")) == ["Tue, Mar 2 7:00 AM", "Wed, Mar 3 7:00 AM"]
    expect viga.texts(css(".order h3")) == ["2 masons", "1 operator and 1 laborer"]
    expect viga.texts(css(".place")) == ["Sluice, Viga", "Bato chapel, Bato"]

    bato.click("My town")
    expect bato.texts(css(".order h3")) == ["1 excavator and 3 laborers"]
    expect bato.is_visible("With 1 operator and 1 laborer from Viga")
    bato.click("Copy as a text")
    expect bato.copied()
      == "Wed, Mar 3, 7:00 AM: 1 excavator and 3 laborers to Bato chapel, Bato, for Bridge. Engineer: eva"
  })
}

test "a town sees what's committed, can't withdraw it, and sees what's missing"
    with scenarios, test_tabs {
  play(() => {
    bato = working_province().0.bato
    tab = bato.client.open_tab("/towns/{bato.id}")
    expect tab.texts(css(".piece > div"))[2]
      == "Wed, Mar 3 1 excavator, 1 operator and 2 laborers would complete 1 crew for Bridge"
    tab.click("Laborers on Wed, Mar 3: 5 3 committed")
    expect tab.texts(css("dialog dd")) == ["5", "3", "2"]
      and tab.value("How many to withdraw") == "2"
    tab.type("How many to withdraw", "3")
    tab.click("Withdraw")
    expect tab.is_visible("Crews have 3 of the 5 that you offered, so you can withdraw 2 at most.")
  })
}

test "a town is shown a new meeting place, and then that the crew is off"
    with scenarios, test_tabs {
  play(() => {
    (province, bridge) = working_province()
    hall = province.bato.client.open_tab("/towns/{province.bato.id}")
    details = province.digging("Bridge")
    moved = SiteDetails { ..details, meeting_place: "Pier", needs: recipe([(1, :welder)]) }
    _ = province.eva.send(Server.sites.update(bridge, Edit.of(details, moved)))
    expect becomes_true(15s, () => hall.is_visible("Pier, Bato"))
    expect hall.texts(css(".order h3")) == ["1 excavator and 3 laborers"]

    office = province.eva.open_tab("/?day=2027-03-03")
    expect office.texts(css(".share"))
      == ["Bato 1 excavator and 3 laborers", "Viga 1 operator and 1 laborer"]
    office.click("Call off")
    office.click("Call it off")
    expect office.count(css(".share")) == 0 and office.texts(css(".day strong"))[2] == "0"
    expect becomes_true(15s, () => hall.is_visible("Called off. Don't send:"))
    hall.click("Copy as a text")
    expect (hall.copied() else "").starts_with("CALLED OFF: Wed, Mar 3")
  })
}

test "only an engineer has Call off, and a past crew leaves its town's list"
    with scenarios, test_tabs {
  play(() => {
    Province { eva, viga, .. } = working_province().0
    expect not viga.client.open_tab("/?day=2027-03-02").is_visible("Call off")
    wait(31h)
    expect eva.open_tab("/").is_visible("Call off")
    past = eva.open_tab("/?day=2027-03-02")
    expect past.texts(css(".share")) == ["Viga 2 masons"] and not past.is_visible("Call off")
    expect viga.client.send(Server.rosters.for_town(viga.id)).map(it => it.site) == ["Bridge"]
  })
}
