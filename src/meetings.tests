// What becomes of a site's crews when its meeting is changed, or its time is reached.
import calls { Edit }
import random
import test_tabs { css }
import time
import zone
import server/scenarios { kill, start, wait }
import ../share/days
import ./main { play }
import ./province { Province, at, wait_until }
import ./rosters { Roster }
import ./crews
import ./towns
import ./starting_points { Bridge }

test "a new meeting is marked on the crews still to come, and the rest keep theirs"
    with scenarios, test_tabs {
  play(() => {
    bridge = Bridge()
    wait_until(2, at(6, 59))
    bridge.province.move_meeting(bridge.id, "School", hour: 8)
    hall = each(bridge.province.bato, bridge.province.viga)
    tab = hall.client.open_tab("/towns/{hall.id}")
    tab.set_printing(each(false, true))
    expect tab.texts(css(".order .change")) == List.filled(3, "Changed Was 7:00 AM at Plaza, Bato")
    expect tab.texts(css(".when"))
      == ["Tue, Mar 2 8:00 AM", "Wed, Mar 3 8:00 AM", "Wed, Mar 3 8:00 AM", "Thu, Mar 4 7:00 AM"]
    expect tab.texts(css(".place"))
      == ["School, Bato", "School, Bato", "School, Bato", "Plaza, Bato"]
    expect bridge.meetings()[0] == "Plaza, Bato at 7"
  })
}

test "a crew isn't moved once its time is reached, and closing goes by its own time"
    with scenarios {
  play(() => {
    bridge = Bridge()
    wait_until(2, at(7))
    bridge.province.move_meeting(bridge.id, "School", hour: 8)
    (plaza, school) = ("Plaza, Bato at 7", "School, Bato at 8, was Plaza, Bato at 7")
    expect bridge.meetings() == [plaza, plaza, school, school, plaza]
    for position in 2..=3 { bridge.call_off(position) }
    wait_until(2, at(7, 30))
    bridge.province.close(bridge.id)
  })
}

const too_early = "That would move today's crew to a time that has passed. Choose a later time, or wait until that crew has met."

test "a crew to come isn't moved to a time that's reached, and none of such an edit is saved"
    with scenarios, test_tabs {
  play(() => {
    bridge = Bridge()
    wait_until(2, at(6))
    (site, meetings) = (bridge.province.site(bridge.id), bridge.meetings())
    tab = bridge.province.eva.open_tab("/sites/{bridge.id}/edit")
    tab.type("Where to report", "School")
    tab.type("When to report", each("05:30", "06:00"))
    tab.click("Save")
    expect tab.is_visible(too_early)
    expect bridge.province.site(bridge.id) == site and bridge.meetings() == meetings
    tab.type("When to report", "06:01")
    tab.click("Save")
    expect tab.is_visible("School, 6:01 AM")
    expect bridge.meetings()[1] == "School, Bato at 6, was Plaza, Bato at 7"
  })
}

test "an earlier time is saved once today's crew has met or is called off, and leaves it alone"
    with scenarios {
  play(() => {
    bridge = Bridge()
    hour = each(6, 7)
    wait_until(2, at(hour))
    if hour == 6 { bridge.call_off(1) }
    bridge.province.edit_site(bridge.id, site => { site.meeting_time = at(5, 30) })
    expect bridge.meetings()[1..3] == ["Plaza, Bato at 7", "Plaza, Bato at 5, was Plaza, Bato at 7"]
  })
}

test "a new crew is unmarked, other edits change no mark, and changing back is a change"
    with scenarios {
  play(() => {
    bridge = Bridge()
    wait_until(2, at(6, 59))
    bridge.province.move_meeting(bridge.id, "School", hour: 8)
    _ = bridge.add_crew(5)
    (plaza, school) = ("Plaza, Bato at 7", "School, Bato at 8")
    moved = "{school}, was {plaza}"
    expect bridge.meetings() == [plaza, moved, moved, moved, plaza, school]
    bridge.province.edit_site(bridge.id, site => {
      site.name = "Span"
      site.priority = :urgent
    })

    expect bridge.meetings() == [plaza, moved, moved, moved, plaza, school]
    bridge.province.move_meeting(bridge.id, "Plaza", hour: 7)
    back = "{plaza}, was {school}"
    expect bridge.meetings() == [plaza, back, back, back, plaza, back]
    kill()
    start([])
    expect bridge.meetings() == [plaza, back, back, back, plaza, back]
  })
}

test "renaming a town neither adds a mark nor clears one" with scenarios {
  play(() => {
    bridge = Bridge()
    bridge.province.move_meeting(bridge.id, "School", hour: 8)
    _ = bridge.add_crew(5)
    Province { admin, bato, .. } = bridge.province
    before = bridge.meetings()
    _ = admin.send(Server.towns.rename(bato.id, Edit.of("Bato", "Baras")))
    expect bridge.meetings() == before.map(it => it.replace("Bato", "Baras"))
  })
}

test "a new town is a change, a text gives both orders, and a crew that's off stays put"
    with scenarios, test_tabs {
  play(() => {
    bridge = Bridge()
    Province { bato, viga, .. } = bridge.province
    wait_until(2, at(12))
    bridge.province.edit_site(bridge.id, site => { site.town_id = viga.id })
    tab = bato.client.open_tab("/towns/{bato.id}")
    order = "Wed, Mar 3, 7:00 AM: 2 laborers to Plaza, Viga, for Bridge."
    for card in 2..=3 {
      tab.click(css(".order:nth-child({card}) button"))
      expect tab.copied() == "CHANGED: {order} Was 7:00 AM at Plaza, Bato. Engineer: eva"
    }

    bridge.call_off(2)
    bridge.province.move_meeting(bridge.id, "Chapel", hour: 7)
    tab.reload()
    tab.click(css(".order:nth-child(2) button"))
    expect tab.copied() == "CALLED OFF: {order} Engineer: eva"
    expect tab.texts(css(".place"))[1..3] == ["Plaza, Viga", "Chapel, Viga"]
    expect tab.texts(css(".change")) == ["Changed Was 7:00 AM at Plaza, Viga"]
  })
}

test "the lists of accepted crews give each one's own meeting, and its mark"
    with scenarios, test_tabs {
  play(() => {
    bridge = Bridge()
    wait_until(2, at(12))
    bridge.province.move_meeting(bridge.id, "School", hour: 8)
    tab = bridge.province.eva.open_tab("/sites/{bridge.id}")
    (plaza, school) = ("Plaza, Bato", "School, Bato")
    expect tab.texts(css(".crew-list .place")) == [plaza, school, school, plaza, plaza]
    for address in ["/sites/{bridge.id}", "/?day=2027-03-03"] {
      tab.visit(address)
      expect tab.texts(css(".crew-list .change"))
        == List.filled(2, "Changed Was 7:00 AM at Plaza, Bato")
    }
  })
}

const late_to_accept =
  "The meeting time has passed. The board won't ring anyone, so you must ring this crew's towns."

const late_to_call_off = "Its meeting time has passed, so this crew may already be working. Its crew-day goes back to the site."

test "both dialogs warn once the time is reached, even if they're open, and both go through"
    with scenarios, test_tabs {
  play(() => {
    bridge = Bridge()
    Province { eva, bato, .. } = bridge.province
    (day, is_left_open) = (each(2, 3), each(true, false))
    if day == 3 { bridge.call_off(3) }  // to make room
    bato.offer(day, [(4, :laborer)])
    wait_until(2, at(6, 59))
    (accepting, calling_off) =
      (eva.open_tab("/?day={days.march(day)}"), eva.open_tab("/?day={days.march(day)}"))
    if not is_left_open { wait_until(2, at(7)) }
    accepting.click(css(".crew-line button"))
    calling_off.click("Call off")
    warning = css("dialog .warning")
    if is_left_open {
      wait(50s)
      expect accepting.count(warning) == 0 and calling_off.count(warning) == 0
      wait_until(2, at(7))
      wait(3s)
    }

    expect accepting.texts(warning) == if day == 2 { [late_to_accept] } else { [] }
    expect calling_off.texts(warning) == if day == 2 { [late_to_call_off] } else { [] }
    accepting.click("Commit all parts")
    calling_off.click("Call it off")
    expect calling_off.is_visible("The crew is called off.")
    expect calling_off.texts(css(".share")) == ["Bato 4 laborers"]
    expect accepting.count(css("dialog")) == 0 and calling_off.count(css("dialog")) == 0
  })
}

test "accepting warns by the site's time, and calling off by the crew's own"
    with scenarios, test_tabs {
  play(() => {
    bridge = Bridge()
    bridge.province.bato.offer(2, [(4, :laborer)])
    wait_until(2, at(7, 30))
    bridge.province.move_meeting(bridge.id, "Plaza", hour: 8)
    tab = bridge.province.eva.open_tab("/")
    tab.click("Call off")
    expect tab.is_visible(late_to_call_off)
    tab.click("Keep it")
    tab.click(css(".crew-line button"))
    expect tab.is_visible("This site already has 1 crew on that date.")
    expect not tab.is_visible(late_to_accept)
  })
}

fn order_of(crew: Roster) -> Text {
  "{zone.format("%-I:%M %p", crew.date.at(crew.meeting_time))} at {crew.meeting_place}"
}

fn Bridge.change_time(self, clock: time.TimeOfDay, today: Int) {
  crews = @province.eva.send(Server.rosters.at_site(@id)).filter(it => not it.is_called_off)
  is_one_due = crews.any(it => it.date == days.march(today) and not it.is_time_reached)
  editing = @province.editing(@id, site => { site.meeting_time = clock })
  if is_one_due and clock <= days.time_of_day(Clock.now()) {
    expect @province.eva.send(editing) fails e and e.message == too_early
  } else {
    _ = @province.eva.send(editing)
  }
}

fn Bridge.draw_step(edit self, edit rng: random.Rng, today: Int) {
  Province { eva, bato, viga, .. } = @province
  match rng.below(7) {
    0 => @province.edit_site(@id, site => { site.meeting_place = "Gate {rng.below(2)}" })
    1 => @province.edit_site(@id, site => { site.town_id = [bato.id, viga.id][rng.below(2)] })
    2..=3 => @change_time(at(6 + rng.below(3)), today)
    4 => @province.edit_site(@id, site => { site.name = "Bridge {rng.below(9)}" })
    5 => @crews.push(@add_crew(today + rng.below(2)))
    else => _ = eva.post_call(Server.crews.call_off(@crews[rng.below(@crews.size)]))
  }
}

// This knows nothing of what should move a crew. It only compares what's shown before and after.
test "whatever is done, an order changes only before it's due, and its towns see what it was" (
  seed: u64,
) with scenarios, test_tabs {
  set_time_limit(5m)
  play(() => {
    var bridge = Bridge(), rng = random.new(seed), was = Map<Text, Text>()
    Province { eva, bato, .. } = copy bridge.province
    bridge.province.edit_site(bridge.id, site => {
      site.crew_days = 99
      site.crews_a_day = 20
    })

    for today in 2..=3 {
      for clock in [at(5, 59), at(7), at(7, 59), at(8)] {
        wait_until(today, clock)
        for _ in 0..3 {
          before = eva.send(Server.rosters.at_site(bridge.id))
          bridge.draw_step(edit rng, today)
          after = Map.of(eva.send(Server.rosters.at_site(bridge.id)), it => (it.id, it))
          for crew in before {
            if order_of(after[crew.id]) == order_of(crew) { continue }
            expect not crew.is_called_off
            expect (crew.date, crew.meeting_time) > (days.march(today), clock)
            expect (crew.date, after[crew.id].meeting_time) > (days.march(today), clock)
            was[crew.id] = order_of(crew)
          }
        }

        standing =
          bato.client.send(Server.rosters.for_town(bato.id)).filter(it => not it.is_called_off)
        tab = bato.client.open_tab("/towns/{bato.id}")
        expect tab.texts(css(".order .change"))
          == standing.filter_map(it => was.get(it.id).map(order => "Changed Was {order}"))
        tab.close()
      }
    }
  })
}
