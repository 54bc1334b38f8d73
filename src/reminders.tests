// An engineer whose edit changed orders is told which towns to ring, until they dismiss that.
import calls { Edit }
import random
import test_tabs { BrowserTab, css }
import server/scenarios { TestClient, becomes_true, kill, start, wait }
import ../share/kinds
import ../share/site_details { SiteDetails }
import ./main { play }
import ./province { Province, at, is_in_view, recipe, wait_until }
import ./rosters
import ./crews
import ./starting_points { Bridge, Repairs, tuesdays_crew, working_province }
import ./towns

fn told(tab: BrowserTab) -> List<Text> {
  tab.texts(css("main p")).filter(it => it.contains("changed the orders"))
}

fn to_ring(site: Str, towns: Str) -> Text {
  "{site}: Your edit changed the orders for {towns}. The board won't ring anyone, so tell them."
}

test "an engineer is told whose orders their edit changed, even if its reply is lost"
    with scenarios, test_tabs {
  play(() => {
    bridge = Bridge()
    wait_until(2, at(6, 59))
    tab = bridge.province.eva.open_tab("/sites/{bridge.id}/edit")
    tab.type("Where to report", "School")
    tab.type("When to report", "08:00")
    tab.set_network(each(:ok, :lost_reply(1)))
    tab.click("Save")
    expect becomes_true(15s, () => tab.is_visible(to_ring("Bridge", "Bato and Viga")))

    tab.click("Edit")
    tab.type("Name", "Span")
    tab.type("Priority", "Urgent")
    tab.click("Save")
    expect tab.texts(css("h1")) == ["Span"]
    expect tab.texts(css(".alert p")) == [to_ring("Span", "Bato and Viga")]
  })
}

test "each engineer is told only of the crews that their own edit moved" with scenarios {
  play(() => {
    (province, bridge) = working_province()
    Province { eva, admin, viga, .. } = province
    viga.offer(4, [(1, :excavator), (1, :operator), (4, :laborer)])
    _ = province.accept(bridge, 4, viga.parts([(1, :excavator), (1, :operator), (4, :laborer)]))
    _ = admin.send(province.editing(bridge, site => { site.meeting_place = "Pier" }))
    wait_until(3, at(7))

    // Bato's crew has met by now, though it says just what these edits make the other say.
    for place in ["Bato chapel", "Pier"] {
      province.edit_site(bridge, site => { site.meeting_place = place })
    }

    expect eva.send(Server.reminders.mine()).map(it => it.towns) == [["Viga"]]
    expect admin.send(Server.reminders.mine()).map(it => it.towns) == [["Bato", "Viga"]]
  })
}

type Leaving = by_a_link | by_reloading | by_closing

test "an engineer who moves on during a slow save is told whom to ring, and nobody else is"
    with scenarios, test_tabs {
  play(() => {
    (repairs, _) = tuesdays_crew()
    (eva, leaving) = (repairs.province.eva, each(Leaving.all))
    var tab = eva.open_tab("/sites/{repairs.bridge}/edit")
    tab.type("Where to report", "School")
    tab.set_network(:late_reply(1.5s))
    tab.click("Save")
    wait(700ms)
    match leaving {
      :by_a_link => tab.click("Board")
      :by_reloading => tab.reload()
      :by_closing => {
        tab.close()
        tab = eva.open_tab("/")
      }
    }

    wait(5s)
    expect told(tab) == [to_ring("Bridge", "Bato and Viga")]
    expect tab.address()
      == if leaving is :by_reloading { "/sites/{repairs.bridge}/edit" } else { "/" }
    for other in [repairs.province.admin, repairs.province.bato.client] {
      expect told(other.open_tab("/sites/{repairs.bridge}")).is_empty()
    }
  })
}

test "the message outlasts another edit and a restart, and once dismissed takes a new move"
    with scenarios, test_tabs {
  play(() => {
    (repairs, _) = tuesdays_crew()
    tab = repairs.province.eva.open_tab("/sites/{repairs.bridge}")
    save(tab, "Where to report", "School")
    save(tab, "Priority", "High")
    kill()
    start([])
    tab.reload()
    expect told(tab) == [to_ring("Bridge", "Bato and Viga")]
    tab.click("Dismiss the message about Bridge")
    expect told(tab).is_empty()
    tab.reload()
    save(tab, "Priority", "Routine")
    expect told(tab).is_empty()
    save(tab, "Where to report", "Chapel")
    expect told(tab) == [to_ring("Bridge", "Bato and Viga")]
  })
}

test "the message follows a town's new name, and outlasts the crew and the site's closing"
    with scenarios, test_tabs {
  play(() => {
    repairs = Repairs()
    Province { admin, eva, bato, .. } = repairs.province
    _ = repairs.accept(repairs.bridge, 2)
    tab = eva.open_tab("/sites/{repairs.bridge}")
    save(tab, "Where to report", "School")
    _ = admin.send(Server.towns.rename(bato.id, Edit.of("Bato", "Virac")))
    message = to_ring("Bridge", "Viga and Virac")
    expect becomes_true(15s, () => told(tab) == [message])
    tab.click("Call off")
    tab.click("Call it off")
    tab.click("Close site")
    expect tab.is_visible("Closed") and told(tab) == [message]
    tab.click("Dismiss the message about Bridge")
    expect told(tab).is_empty()
  })
}

test "a dismissal that arrives after another move doesn't clear that one's message"
    with scenarios, test_tabs {
  play(() => {
    (repairs, _) = tuesdays_crew()
    eva = repairs.province.eva
    repairs.province.move_meeting(repairs.bridge, "School")
    dismissing = Server.reminders.dismiss(
      repairs.bridge,
      Seen.of(eva.send(Server.reminders.mine())[0].edit_id),
    )
    tab = eva.open_tab("/")
    tab.set_network(:late_request(1.5s))
    tab.click("Dismiss the message about Bridge")
    if each(true, false) { eva.send(dismissing) }  // from her other device
    repairs.province.move_meeting(repairs.bridge, "Chapel")
    wait(5s)
    expect told(tab) == [to_ring("Bridge", "Bato and Viga")]
    expect tab.screen().contains("You've changed those orders again")
  })
}

test "the message is brought into view however far a phone has scrolled, and isn't printed"
    with scenarios, test_tabs {
  play(() => {
    (repairs, _) = tuesdays_crew()
    tab = repairs.province.eva.open_tab("/sites/{repairs.bridge}/edit")
    tab.resize(390, 800)
    tab.focus("Save")
    repairs.province.move_meeting(repairs.bridge, "School")
    wait(3s)
    if each(false, true) {
      tab.focus("Save")
      tab.reload()
      wait(3s)
    }

    expect is_in_view(tab, css(".lasting"))
    tab.set_printing(true)
    expect told(tab).is_empty()
  })
}

// From a site's screen.
fn save(tab: BrowserTab, field: Str, text: Str) {
  tab.click("Edit")
  tab.type(field, text)
  tab.click("Save")
}

// ## Drawn days

// `owed` has a site's name and a town's for each call that the engineer hasn't dismissed.
data Desk { client: TestClient, tab: BrowserTab, owed: Set<(Text, Text)> = Set() }

type Office { province: Province, rng: random.Rng, sites: List<Text>, desks: List<Desk> }

const site_names: List<Text> = ["Bridge", "Canal"]
const town_names: List<Text> = ["Bato", "Viga"]

// What each town is told of each of its crews, by the town's name and the crew's id.
fn Office.orders(self) -> Map<(Text, Text), Text> {
  var orders = Map<(Text, Text), Text>()
  for (name, hall) in [("Bato", @province.bato), ("Viga", @province.viga)] {
    for crew in hall.client.send(Server.rosters.for_town(hall.id)) {
      orders[(name, crew.id)] = "{crew.meeting_time} at {crew.meeting_place}"
    }
  }

  orders
}

fn Office.edit_site(edit self, desk: Int, site: Int) {
  (before, tab) = (@orders(), copy @desks[desk].tab)
  tab.visit("/sites/{@sites[site]}/edit")
  match @rng.below(4) {
    0 => tab.type("Where to report", "Gate {@rng.below(3)}")
    1 => tab.type("When to report", "0{7 + @rng.below(3)}:00")
    2 => tab.type("Town", town_names[@rng.below(2)])
    else => tab.type("Work to do", "Step {@rng.below(1000)}")
  }

  match @rng.below(4) {
    0 => tab.set_network(:late_reply(1.5s), optional: true)
    1 => tab.set_network(:late_request(1.5s), optional: true)
    2 => tab.set_network(:lost_reply(1), optional: true)
    else => {}
  }

  tab.click("Save")
  wait(700ms)
  @move_on(desk)
  wait(15s)
  for key, order in @orders() {
    if order != before[key] { @desks[desk].owed.add((site_names[site], key.0)) }
  }
}

fn Office.move_on(edit self, position: Int) {
  edit desk = @desks[position]
  match @rng.below(4) {
    0 => desk.tab.click(css("nav a", text: ["Board", "Sites", "Towns"][@rng.below(3)]))
    1 => desk.tab.reload()
    2 => {
      desk.tab.close()
      desk.tab = desk.client.open_tab(["/account", "/towns/{@province.viga.id}"][@rng.below(2)])
    }
    else => {}
  }
}

// A crew from just one town, in place of any that the site has.
fn Office.replace_crew(edit self, site: Int) {
  for crew in @province.eva.send(Server.rosters.at_site(@sites[site])) {
    @province.eva.send(Server.crews.call_off(crew.id))
  }

  hall = if @rng.below(2) == 0 { @province.bato } else { @province.viga }
  hall.offer(2, [(1, :laborer)])
  _ = @province.accept(@sites[site], 2, hall.parts([(1, :laborer)]))
}

fn Office.step(edit self) {
  (desk, site) = (@rng.below(2), @rng.below(2))
  name = site_names[site]
  match @rng.below(10) {
    0..=4 => @edit_site(desk, site)
    5..=6 => @replace_crew(site)
    7 => {
      kill()
      start([])
      wait(15s)
      @move_on(desk)
    }
    else => if town_names.any(town => @desks[desk].owed.has((name, town))) {
      @desks[desk].tab.click("Dismiss the message about {name}")
      for town in town_names { @desks[desk].owed.swap_remove((name, town)) }
    }
  }

  wait(3s)
}

fn Desk.should_be_told(self) -> List<Text> {
  site_names.filter_map(site => {
    towns = town_names.filter(town => @owed.has((site, town)))
    if towns.is_empty() { none } else { to_ring(site, kinds.in_words(towns)) }
  })
}

// This knows nothing of what moves a crew. It only compares the towns' orders before and after.
// Each seed takes about five seconds.
test "whatever happens, each engineer is told of just the orders that they changed"
    with scenarios, test_tabs {
  set_time_limit(5m)
  play(() => {
    province = Province()
    details = SiteDetails { ..province.digging("Site"), needs: recipe([(1, :laborer)]) }
    var office = Office {
      sites: site_names.map(name => province.post(SiteDetails { ..details, name })),
      desks: [province.eva, province.admin].map(client => Desk {
        client,
        tab: client.open_tab("/"),
      }),
      rng: random.new(u64(each(0..24))),
      province,
    }

    for site in 0..2 { office.replace_crew(site) }
    for _ in 0..14 {
      office.step()
      for desk in office.desks { expect told(desk.tab) == desk.should_be_told() }
    }
  })
}
