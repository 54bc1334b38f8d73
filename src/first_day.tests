// Sites that can't be worked on until a later date.
import calls
import test_tabs { css }
import time { Date }
import server/scenarios { becomes_true, kill, start, wait }
import ../share/days { march }
import ../share/kinds
import ./board
import ./crews
import ./main { play }
import ./sites
import ./province { Province, at, race, recipe, wait_until }
import ./starting_points { Repairs }

fn date(text: Str) -> Date { Date.parse(text) else panic("there's no such date") }

fn asked_of_towns(repairs: Repairs) -> List<Text> {
  bato = repairs.province.bato
  bato.client.open_tab("/towns/{bato.id}").texts(css(".piece > div"))
}

// What Bridge is short of, or none if it isn't on that date's board.
fn bridge_lacks(repairs: Repairs, day: Date) -> Text? {
  shown = repairs.province.eva.send(Server.board.day(day))
  shown.sites.first_where(it => it.site_id == repairs.bridge).map(it => kinds.describe(it.missing))
}

// ## Counting

test "before a site's first day, its parts go to the next site" with scenarios, test_tabs {
  play(() => {
    repairs = Repairs()
    repairs.start_bridge(march(4))
    expect repairs.ready(repairs.canal) == [1, 2, 3] and repairs.ready(repairs.bridge) == [4, 5]
    expect repairs.forecasts() == ["Last crew Fri, Mar 5", "Last crew Wed, Mar 3"]
    expect repairs.province.eva.open_tab("/").texts(css(".site-card h3")) == ["Canal"]
    expect asked_of_towns(repairs).is_empty()
  })
}

test "from its first day, a site is served with its usual priority" with scenarios, test_tabs {
  play(() => {
    repairs = Repairs()
    repairs.start_bridge(march(2))
    expect repairs.ready(repairs.canal) == [1, 4, 5] and repairs.ready(repairs.bridge) == [2, 3]
    expect asked_of_towns(repairs) == [
      "Tue, Mar 2 1 excavator would complete 1 crew for Canal",
      "Wed, Mar 3 1 excavator would complete 1 crew for Canal",
    ]
  })
}

test "a site keeps its age, though a newer one starts before it" with scenarios {
  play(() => {
    repairs = Repairs()
    repairs.province.edit_site(repairs.canal, site => { site.priority = :urgent })
    repairs.start_bridge(march(2))
    expect repairs.ready(repairs.canal) == [1, 4, 5] and repairs.ready(repairs.bridge) == [2, 3]
  })
}

test "a first day that's cleared, today or past changes no count" with scenarios {
  play(() => {
    repairs = Repairs()
    (eva, week) = (repairs.province.eva, march(1).through(march(8)))
    boards = week.map(day => eva.send(Server.board.day(day)))
    repairs.start_bridge(march(2))
    repairs.start_bridge(each(none, some(march(1)), date("2027-02-20"), date("0001-01-01")))
    expect repairs.ready(repairs.bridge) == [1, 2] and repairs.ready(repairs.canal) == [3, 4, 5]
    expect week.map(day => eva.send(Server.board.day(day))) == boards
  })
}

test "a site that starts on the last date with offers is short after it" with scenarios, test_tabs {
  play(() => {
    repairs = Repairs()
    repairs.start_bridge(march(7))
    expect repairs.ready(repairs.bridge) == [7]
    expect repairs.forecasts()[0] == "1 crew-day has no crew yet"
    expect bridge_lacks(repairs, march(8)) == "1 excavator and 2 laborers"
  })
}

test "a site that starts after every offer is first listed on that day" with scenarios, test_tabs {
  play(() => {
    repairs = Repairs()
    first = date(each("2027-06-01", "9999-12-31"))
    repairs.start_bridge(first)
    expect repairs.forecasts()[0] == "2 crew-days have no crew yet"
    expect bridge_lacks(repairs, first) == "1 excavator and 2 laborers"
    expect bridge_lacks(repairs, first.plus_days(-1) else never) is none
  })
}

// ## Accepting

fn too_early(first: Str, day: Str) -> Text {
  "Bridge starts {first}, so it can't have a crew on {day}. Nothing was committed."
}

test "a crew before the first day is refused with that day, whatever else has changed"
    with scenarios {
  play(() => {
    repairs = Repairs()
    Repairs { province, bridge, .. } = repairs
    alone = province.accepting(bridge, 3, repairs.pick(3).parts())
    picks = [3, 4].map(day => repairs.pick(day))
    together = Server.crews.accept_together(bridge, province.site(bridge).details.needs, picks)
    repairs.start_bridge(march(4))
    if each(false, true) {
      province.edit_site(bridge, site => { site.needs = recipe([(2, :laborer)]) })
    }

    reason = too_early("Thu, Mar 4", "Wed, Mar 3")
    expect province.eva.send(alone) fails e and e.message == reason
    expect province.eva.send(together) fails e and e.message == reason
    expect repairs.accepted(bridge).is_empty() and province.committed() == 0
  })
}

test "crews from the first day on are accepted ahead of time, alone or together"
    with scenarios, test_tabs {
  play(() => {
    repairs = Repairs()
    repairs.start_bridge(march(4))
    tab = repairs.province.eva.open_tab("/sites/{repairs.bridge}")
    if each(false, true) {
      for day in ["Thu, Mar 4", "Fri, Mar 5"] {
        tab.click("Accept a crew for Bridge on {day}")
        tab.click("Commit all parts")
      }
    } else {
      tab.click("Accept ready crews")
      expect tab.texts(css(".ready-crew strong")) == ["Thu, Mar 4", "Fri, Mar 5"]
      tab.click("Commit 2 crews")
    }

    expect repairs.accepted(repairs.bridge) == [4, 5]
  })
}

test "an open list is refused once a ticked date is before the first day"
    with scenarios, test_tabs {
  play(() => {
    repairs = Repairs()
    Repairs { province, bridge, canal } = repairs
    tab = province.admin.open_tab("/sites/{bridge}")
    tab.click("Accept ready crews")
    repairs.start_bridge(march(2))
    wait(5s)
    tab.click("Commit 2 crews")
    expect tab.is_visible(too_early("Tue, Mar 2", "Mon, Mar 1"))
    expect repairs.accepted(bridge).is_empty() and province.committed() == 0
    tab.click(css(".ready-crew:nth-child(1) input"))
    tab.click("Commit 1 crew")
    expect repairs.accepted(bridge) == [2]
    expect repairs.ready(bridge) == [3] and repairs.ready(canal) == [1, 4, 5]
  })
}

test "an open dialog for one crew is refused too" with scenarios, test_tabs {
  play(() => {
    repairs = Repairs()
    tab = repairs.province.admin.open_tab("/")
    tab.click("Accept a crew for Bridge on Mon, Mar 1")
    repairs.start_bridge(march(4))
    wait(5s)
    tab.click("Commit all parts")
    expect tab.is_visible(too_early("Thu, Mar 4", "Mon, Mar 1"))
    expect repairs.province.committed() == 0
  })
}

// ## Crews that are already accepted

fn in_the_way(day: Str) -> Text {
  "A crew is due here on {day}, before that first day. Call it off first."
}

test "a first day isn't put after a crew to come, and none of such an edit is saved"
    with scenarios {
  play(() => {
    repairs = Repairs()
    Repairs { province, bridge, .. } = repairs
    _ = repairs.accept(bridge, 3)
    tuesday = repairs.accept(bridge, 2)
    repairs.start_bridge(march(2))
    site = province.site(bridge)
    delaying = province.editing(bridge, typed => {
      typed.first_day = march(4)
      typed.meeting_place = "School"
    })

    expect province.eva.send(delaying) fails e and e.message == in_the_way("Tue, Mar 2")
    expect province.site(bridge) == site
    province.eva.send(Server.crews.call_off(tuesday))
    expect province.eva.send(delaying) fails e and e.message == in_the_way("Wed, Mar 3")
    repairs.start_bridge(march(3))
    expect repairs.accepted(bridge) == [3] and repairs.ready(bridge) == [4]
  })
}

test "a crew that has met doesn't stop a later first day, and still uses up work" with scenarios {
  play(() => {
    repairs = Repairs()
    _ = repairs.accept(repairs.bridge, 1)
    wait_until(1, at(6, 59))
    expect repairs.start_bridge(march(4)) fails e and e.message == in_the_way("Mon, Mar 1")
    wait_until(1, at(7))
    repairs.start_bridge(march(4))
    expect repairs.accepted(repairs.bridge) == [1] and repairs.ready(repairs.bridge) == [4]
  })
}

test "of a first day and an earlier crew that race, just one wins" with scenarios {
  play(() => {
    simulate(only: [], () => {
      repairs = Repairs()
      Repairs { province, bridge, .. } = repairs
      accepting = province.accepting(bridge, 2, repairs.pick(2).parts())
      delaying = province.editing(bridge, site => { site.first_day = march(4) })
      is_delayed = not race((province.eva, accepting), (province.admin, delaying))
      expect repairs.accepted(bridge).is_empty() == is_delayed
    })
  })
}

// ## What the screens say

// What a coordinator reads of Bridge's start, which is the same in the list and atop its screen.
fn starts_of(repairs: Repairs) -> List<Text> {
  tab = repairs.province.viga.client.open_tab("/sites")
  listed = tab.texts(css(".starts"))
  tab.click("Bridge")
  expect tab.texts(css("hgroup .starts")) == listed
  expect tab.screen().contains("Starts") == not listed.is_empty()
  tab.close()
  listed
}

test "each date before the first day says so, and has no button" with scenarios, test_tabs {
  play(() => {
    repairs = Repairs()
    repairs.start_bridge(march(4))
    tab = repairs.province.eva.open_tab("/sites/{repairs.bridge}")
    expect tab.texts(css(".site-day"))[..4] == [
      "Mon, Mar 1 Starts Thu, Mar 4",
      "Tue, Mar 2 Starts Thu, Mar 4",
      "Wed, Mar 3 Starts Thu, Mar 4",
      "Thu, Mar 4 Nothing is missing. 1 ready Accept a crew",
    ]
  })
}

test "the form opens with no first day, and sets, moves and clears one" with scenarios, test_tabs {
  play(() => {
    repairs = Repairs()
    Province { eva, admin, .. } = repairs.province
    tab = each(eva, admin).open_tab("/sites/{repairs.bridge}")
    var saved = ""
    for (typed, shown) in [
      ("2027-03-02", "Starts Tue, Mar 2"),
      ("2027-03-01", ""),
      ("2027-02-20", ""),
      ("2027-06-01", "Starts Tue, Jun 1"),
      ("", ""),
    ] {
      tab.click("Edit")
      expect tab.value("First day") == saved
      tab.type("First day", typed)
      tab.click("Save")
      expect starts_of(repairs).join("") == shown
      saved = typed
    }

    expect repairs.province.site(repairs.bridge).details.first_day is none
  })
}

test "the form says which crew is in the way, and keeps what was typed" with scenarios, test_tabs {
  play(() => {
    repairs = Repairs()
    _ = repairs.accept(repairs.bridge, 2)
    tab = repairs.province.eva.open_tab("/sites/{repairs.bridge}/edit")
    tab.type("First day", "2027-03-04")
    tab.click("Save")
    expect tab.is_visible(in_the_way("Tue, Mar 2")) and tab.value("First day") == "2027-03-04"
  })
}

test "a closed site doesn't say when it starts, until it's reopened" with scenarios, test_tabs {
  play(() => {
    repairs = Repairs()
    Repairs { province, bridge, .. } = repairs
    repairs.start_bridge(march(4))
    province.close(bridge)
    expect starts_of(repairs).is_empty()
    province.reopen(bridge)
    expect starts_of(repairs) == ["Starts Thu, Mar 4"]
  })
}

test "a new site's first day outlasts a restart, and shows until the province's midnight"
    with scenarios, test_tabs {
  play(() => {
    province = Repairs().province
    form = province.eva.open_tab("/sites/new")
    form.type("Name", "Ford")
    form.type("Town", "Viga")
    form.type("Where to report", "North bank")
    form.type("First day", "2027-03-04")
    form.click("Add laborers")
    form.click("Post site")
    address = form.address()
    form.close()
    kill()
    start([])

    ben = province.bato.client
    ford = ben.send(Server.sites.list())[2].site.id
    clearing = province.editing(ford, site => { site.first_day = none })
    expect ben.send(clearing) fails e and e.kind is :forbidden
    wait_until(3, at(23, 59))
    tabs = [ben.open_tab("/sites"), ben.open_tab(address)]
    wait(55s)
    expect tabs.all(tab => tab.texts(css(".starts")) == ["Starts Thu, Mar 4"])
    expect not tabs[1].is_visible("Edit")
    expect becomes_true(10s, () => tabs.all(tab => not tab.screen().contains("Starts")))
  })
}
