import test_tabs { css }
import server/scenarios { becomes_true }
import ../share/days { march }
import ../share/kinds { Count }
import ../share/site_details { CrewsADay }
import ./main { play }
import ./province { Province, at, digging_in, race, wait_until }
import ./starting_points { Bridge, Repairs, working_province }

test "sites are listed by priority, with closed ones last" with scenarios {
  play(() => {
    province = Province()
    bridge = province.post(SiteDetails { ..province.digging("Bridge"), priority: :urgent })
    _ = province.post(SiteDetails { ..province.digging("Canal"), priority: :routine })
    _ = province.post(province.digging("Road"))
    province.close(bridge)
    names = province.viga.client.send(Server.sites.list()).map(it => it.site.details.name)
    expect names == ["Road", "Canal", "Bridge"]
  })
}

test "a site has to be in a town that exists" with scenarios {
  play(() => {
    province = Province()
    details = province.digging("Bridge")
    lost = SiteDetails { ..details, town_id: "nowhere" }
    expect province.post(lost) fails e and e.message == "Choose the town that the site is in."
    moving = Server.sites.update(province.post(details), Edit.of(details, lost))
    expect province.eva.send(moving) fails e and e.message == "Choose the town that the site is in."
  })
}

test "a site can't be edited or closed from a screen that's out of date" with scenarios {
  play(() => {
    province = Province()
    seen = province.site(province.post(province.digging("Bridge")))
    change = Edit.of(seen.details, SiteDetails { ..seen.details, crew_days: 9 })
    _ = province.admin.send(Server.sites.update(seen.id, change))
    expect province.eva.send(Server.sites.update(seen.id, change)) fails e
      and e.code == "changed_elsewhere"
    expect province.eva.send(Server.sites.set_open(Seen.of(seen), false)) fails e
      and e.code == "changed_elsewhere"
  })
}

test "a coordinator can't post, edit or close a site, even in their own town" with scenarios {
  play(() => {
    province = Province()
    (ben, seen) = (province.bato.client, province.site(province.post(province.digging("Bridge"))))
    change = Edit.of(seen.details, SiteDetails { ..seen.details, priority: :urgent })
    expect ben.send(Server.sites.post(seen.details)) fails e and e.kind is :forbidden
    expect ben.send(Server.sites.update(seen.id, change)) fails e and e.kind is :forbidden
    expect ben.send(Server.sites.set_open(Seen.of(seen), false)) fails e and e.kind is :forbidden
  })
}

// Returns why it was refused, if it was.
fn Bridge.resize(self, work: Count, room: CrewsADay, hour: Int = 7) -> Text? {
  @province.edit_site(@id, site => {
    site.crew_days = work
    site.crews_a_day = room
    site.meeting_time = at(hour)
  }) catch e {
    return e.message
  }

  none
}

fn too_little(lack: Str, date: Str) -> Text {
  "That leaves too little {lack} for the crews due on {date}. Call one off first."
}

test "work and room aren't lowered under a crew to come, and none of such an edit is saved"
    with scenarios {
  play(() => {
    bridge = Bridge()
    province = bridge.province
    wait_until(2, at(12))
    expect bridge.resize(4, 2) is none
    (site, meetings) = (province.site(bridge.id), bridge.meetings())
    lowering = province.editing(bridge.id, typed => {
      typed.crew_days = 3
      typed.meeting_place = "School"
    })

    expect province.eva.send(lowering) fails e and e.message == too_little("work", "Wed, Mar 3")
    expect bridge.resize(4, 1) == too_little("room", "Wed, Mar 3")
    expect province.site(bridge.id) == site and bridge.meetings() == meetings
    bridge.call_off(2)
    expect bridge.resize(3, 1) is none
  })
}

test "work and room can be lowered once the last crew's time is reached, by its time before the edit"
    with scenarios {
  play(() => {
    bridge = Bridge()
    hour = each(6, 7, 8)
    wait_until(3, at(6, 59))
    expect bridge.resize(1, 1, hour) == too_little("work", "Wed, Mar 3")
    wait_until(3, at(7))
    expect bridge.resize(1, 1, hour) is none
    expect bridge.province.eva.send(Server.sites.one(bridge.id)).crew_days_accepted == 4
  })
}

test "a refusal names the first date in the way, whichever crew was accepted first" with scenarios {
  play(() => {
    bridge = Bridge()
    expect bridge.resize(6, 1) == too_little("room", "Wed, Mar 3")
    _ = bridge.add_crew(2)
    bridge.call_off(1)
    _ = bridge.add_crew(2)
    expect bridge.resize(6, 1) == too_little("room", "Tue, Mar 2")
    expect bridge.resize(4, 2) == too_little("work", "Tue, Mar 2")
  })
}

test "a crew that has met still takes up room beside one that's to come" with scenarios {
  play(() => {
    bridge = Bridge()
    wait_until(2, at(12))
    bridge.province.move_meeting(bridge.id, "Plaza", hour: 13)
    _ = bridge.add_crew(2)
    expect bridge.resize(6, 1, 13) == too_little("room", "Tue, Mar 2")
  })
}

test "a site that an earlier release left with too many crews can have any edit but a lowering" {
  site = state.Site {
    details: SiteDetails { ..digging_in("bato", "Bridge"), crew_days: 2 },
    posted_by: "eva",
  }

  var db = State {}
  for id in 0..4 { db.crews.put("{id}", earlier_crew(site, 2)) }
  (crew_days, crews_a_day) = (each(1, 2, 3), each(1, 2, 3))
  edited = SiteDetails { ..site.details, crew_days, crews_a_day }
  is_refused = {
    check_crews_fit(db, "bridge", site, edited, march(1).start_of_day())
    false
  } catch _ {
    true
  }

  expect is_refused == (crew_days == 1 or crews_a_day == 1)
}

test "on one date, a refusal gives the first day before the work, and the work before the room" {
  var site = state.Site { details: digging_in("bato", "Bridge"), posted_by: "eva" }, db = State {}
  for id in 0..2 { db.crews.put("{id}", earlier_crew(site, 2)) }
  site.details.first_day = each(none, some(march(3)))
  (first_day, crew_days, reason) = each(
    (4, 1, Text("A crew is due here on Tue, Mar 2, before that first day. Call it off first.")),
    (2, 1, too_little("work", "Tue, Mar 2")),
    (2, 5, too_little("room", "Tue, Mar 2")),
  )
  edited = SiteDetails { ..site.details, first_day: march(first_day), crew_days, crews_a_day: 1 }
  expect check_crews_fit(db, "bridge", site, edited, march(1).start_of_day()) fails e
    and e.message == reason
}

test "of a lowering and a crew that race for the last crew-day, just one wins" with scenarios {
  play(() => {
    simulate(only: [], () => {
      Bridge { province, id, .. } = Bridge()
      province.bato.offer(5, [(4, :laborer)])
      accepting = province.accepting(id, 5, province.bato.parts([(4, :laborer)]))
      lowering = province.editing(id, site => { site.crew_days = 4 })
      _ = race((province.eva, accepting), (province.admin, lowering))
    })
  })
}

// A crew as an earlier release saved it, with no meeting of its own.
fn earlier_crew(site: state.Site, day: Int) -> Crew {
  Crew { site_id: "bridge", date: march(day), needs: site.details.needs, accepted_by: "eva" }
}

test "crews that an earlier release saved start with their site's meeting, and keep their own" {
  site = state.Site { details: digging_in("bato", "Bridge"), posted_by: "eva" }
  (chapel, school) = (site.meeting(), Meeting { place: "School", town_id: "viga", time: at(5, 30) })
  var db = State {}
  for day in 1..=3 {
    db.crews.put("{day}", Crew { ..earlier_crew(site, day), is_called_off: day == 3 })
  }

  expect db.crews.all().values().all(it => it.meeting_at(site) == chapel and it.was is none)
  expect move_crews(edit db, "bridge", site, school, march(1).start_of_day()) == ["2"]
  expect db.crews.all().values().map(it => it.meeting) == [chapel, school, chapel]
  expect db.crews.all().values().map(it => it.was) == [none, chapel, none]
}

// ## Through the page

test "an engineer posts a site, edits its crew, and closes it" with scenarios, test_tabs {
  play(() => {
    tab = Province().eva.open_tab("/sites")
    expect tab.is_visible("No engineer has posted a site yet.")
    tab.click("Post a site")
    tab.type("Name", "Bridge")
    tab.type("Town", "Viga")
    tab.type("Priority", "Urgent")
    tab.type("Where to report", "North bank")
    tab.click("Post site")
    expect tab.has_text(css("form"), "Add at least one machine or person")
    tab.click("Add excavators")
    tab.click("Add laborers")
    tab.type("Laborers", "4")
    tab.click("Post site")
    expect tab.texts(css(".facts li")) == ["1 excavator", "4 laborers"]
    expect tab.is_visible("North bank, 7:00 AM")

    tab.click("Edit")
    tab.click("Remove excavators")
    tab.click("Add foremen")
    tab.click("Save")
    tab.click("Close site")
    tab.click("Sites")
    expect tab.texts(css("td"))
      == ["Bridge", "Viga", "Urgent", "4 laborers and 1 foreman", "0 of 1", "", "Closed"]
  })
}

test "a site that's being posted or edited outlasts a reload, until it's saved or canceled"
    with scenarios, test_tabs {
  play(() => {
    tab = Province().eva.open_tab("/sites/new")
    tab.type("Name", "Bridge")
    tab.type("Town", "Viga")
    tab.type("Priority", "Urgent")
    tab.type("Where to report", "North bank")
    tab.click("Add laborers")
    tab.type("Laborers", "4")
    tab.reload()
    tab.click("Post site")
    expect tab.texts(css(".facts li")) == ["4 laborers"]

    tab.click("Edit")
    tab.click("Add foremen")
    tab.reload()
    tab.click("Save")
    tab.click("Edit")
    tab.click("Remove laborers")
    tab.click("Cancel")
    tab.click("Edit")
    expect tab.value("Laborers") == "4"

    tab.click("Sites")
    expect tab.texts(css("td")) == [
      "Bridge",
      "Viga",
      "Urgent",
      "4 laborers and 1 foreman",
      "0 of 1",
      "1 crew-day has no crew yet",
      "Open",
    ]
    for _ in 0..2 {
      tab.click("Post a site")
      expect tab.value("Name") == ""
      tab.type("Name", "Road")
      tab.click("Cancel")
    }
  })
}

test "a coordinator reads a site, and has no buttons for it" with scenarios, test_tabs {
  play(() => {
    province = Province()
    _ = province.post(province.digging("Bridge"))
    tab = province.viga.client.open_tab("/sites")
    expect not tab.is_visible("Post a site")
    tab.click("Bridge")
    expect tab.is_visible("2 crews a day")
    expect not tab.is_visible("Edit") and not tab.is_visible("Close site")
  })
}

test "a site shows its week, and counts the crews that haven't been called off"
    with scenarios, test_tabs {
  play(() => {
    (province, bridge) = working_province()
    province.viga.offer(5, [(1, :excavator), (2, :operator), (8, :laborer)])
    expect province.viga.client.open_tab("/sites/{bridge}").count(css("main button")) == 0
    tab = province.eva.open_tab("/sites/{bridge}")
    expect tab.texts(css(".verdict"))[2..5] == [
      "Missing for one more: 1 excavator, 1 operator and 2 laborers",
      "Missing for a crew: 1 excavator, 1 operator and 4 laborers",
      "Missing for one more: 1 excavator",
    ]

    tab.click("Accept a crew for Bridge on Fri, Mar 5")
    tab.click("Commit all parts")
    expect tab.is_visible("2 of 5")
    expect tab.texts(css(".crew-list small"))
      == ["Fri, Mar 5, 7:00 AM · accepted by eva", "Wed, Mar 3, 7:00 AM · accepted by eva"]
    tab.click(css(".crew-list li:first-child button"))
    tab.click("Call it off")
    expect tab.is_visible("Called off")
      and tab.texts(css(".site-day .badge")) == ["1 accepted", "1 ready"]
    tab.click("Sites")
    expect tab.texts(css(".work-progress")) == ["1 of 5", "1 of 1"]
  })
}

test "a closed site's parts go to the next site, and it keeps its age when it's reopened"
    with scenarios, test_tabs {
  play(() => {
    repairs = Repairs()
    repairs.province.edit_site(repairs.canal, site => { site.priority = :urgent })
    tab = repairs.province.eva.open_tab("/sites/{repairs.bridge}")
    expect tab.is_visible("The next seven days")
    tab.click("Close site")
    expect not tab.is_visible("The next seven days") and repairs.ready(repairs.canal) == [1, 2, 3]
    tab.click("Reopen site")
    expect tab.is_visible("The next seven days") and tab.is_visible("Last crew Tue, Mar 2")
    expect repairs.ready(repairs.bridge) == [1, 2] and repairs.ready(repairs.canal) == [3, 4, 5]
  })
}

test "a closed site keeps the crew that has met, which can still be called off"
    with scenarios, test_tabs {
  play(() => {
    repairs = Repairs()
    Province { eva, bato, .. } = repairs.province
    _ = repairs.accept(repairs.bridge, 1)
    wait_until(1, at(8))
    office = eva.open_tab("/sites/{repairs.bridge}")
    office.click("Close site")
    hall = bato.client.open_tab("/towns/{bato.id}")
    expect hall.texts(css(".order h3")) == ["1 excavator and 1 laborer"]
    expect not hall.is_visible("Called off. Don't send:")
    expect repairs.ready(repairs.canal) == [2, 3, 4]

    office.click("Call off")
    expect office.has_text(css("dialog .warning"), "this crew may already be working")
    office.click("Call it off")
    expect office.is_visible("Closed") and office.is_visible("0 of 2")
    expect becomes_true(15s, () => hall.is_visible("Called off. Don't send:"))
    expect repairs.ready(repairs.canal) == [1, 2, 3, 4]
  })
}

test "each of a site's fields is refused just past its limit, and saved at it"
    with scenarios, test_tabs {
  set_time_limit(120s)
  play(() => {
    Repairs { province, bridge, .. } = Repairs()
    tab = province.eva.open_tab("/sites/{bridge}")
    for (field, too_much, most, reason) in [
      ("Crew-days of work in all", Text("1000"), Text("999"), "Enter a number from 1 to 999."),
      ("Most crews on one day", "21", "20", "Enter a number from 1 to 20."),
      ("Name", "n".repeat(81), "n".repeat(80), "Enter 1 to 80 characters."),
      ("Work to do", "w".repeat(501), "w".repeat(500), "Keep this to 500 characters."),
    ] {
      before = province.site(bridge)
      tab.click("Edit")
      tab.type(field, too_much)
      tab.click("Save")
      expect tab.is_visible(reason) and province.site(bridge) == before
      tab.type(field, most)
      tab.click("Save")
    }

    saved = province.site(bridge).details
    expect saved.crew_days == 999 and saved.crews_a_day == 20
    expect saved.name == "n".repeat(80) and saved.work == "w".repeat(500)
  })
}
