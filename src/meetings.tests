// What becomes of a site's crews when its meeting place or time is changed.
import random
import test_tabs { css }
import zone
import server/scenarios
import ../share/days
import ./main { play }
import ./province { Bridge, Province, at, wait_until }
import ./rosters { Roster }
import ./crews

test "a new meeting is marked on the crews still to come, and the rest keep theirs"
    with scenarios, test_tabs {
  play(() => {
    bridge = Bridge()
    wait_until(2, at(6, 59))
    bridge.move_to("School", 8)
    hall = each(bridge.province.bato, bridge.province.viga)
    tab = hall.client.open_tab("/towns/{hall.id}")
    expect tab.texts(css(".order .change")) == List.filled(3, "Changed Was 7:00 AM at Plaza, Bato")
    expect tab.texts(css(".when"))
      == ["Tue, Mar 2 8:00 AM", "Wed, Mar 3 8:00 AM", "Wed, Mar 3 8:00 AM", "Thu, Mar 4 7:00 AM"]
    expect tab.texts(css(".place"))
      == ["School, Bato", "School, Bato", "School, Bato", "Plaza, Bato"]
    expect bridge.meetings()[0] == "Plaza, Bato at 7"
  })
}

fn order_of(crew: Roster) -> Text {
  "{zone.format("%-I:%M %p", crew.date.at(crew.meeting_time))} at {crew.meeting_place}"
}

fn Bridge.draw_step(edit self, edit rng: random.Rng, today: Int) {
  Province { eva, bato, viga, .. } = @province
  match rng.below(7) {
    0 => @province.edit_site(@id, site => { site.meeting_place = "Gate {rng.below(2)}" })
    1 => @province.edit_site(@id, site => { site.town_id = [bato.id, viga.id][rng.below(2)] })
    2..=3 => @province.edit_site(@id, site => { site.meeting_time = at(6 + rng.below(3)) })
    4 => @province.edit_site(@id, site => { site.name = "Bridge {rng.below(9)}" })
    5 => @crews.push(@add_crew(today + rng.below(2)))
    else => _ = eva.post_call(Server.crews.call_off(@crews[rng.below(@crews.size)]))
  }
}

// This knows nothing of what should move a crew. It only compares what's shown before and after.
test "whatever is done, an order changes only before it's due, and its towns see what it was" (
  seed: u64,
) with scenarios, test_tabs {
  set_time_limit(5m)
  play(() => {
    var bridge = Bridge(), rng = random.new(seed), was = Map<Text, Text>()
    Province { eva, bato, .. } = copy bridge.province
    bridge.province.edit_site(bridge.id, site => {
      site.crew_days = 99
      site.crews_a_day = 20
    })

    for today in 2..=3 {
      for clock in [at(5, 59), at(7), at(7, 59), at(8)] {
        wait_until(today, clock)
        for _ in 0..3 {
          before = eva.send(Server.rosters.at_site(bridge.id))
          bridge.draw_step(edit rng, today)
          after = Map.of(eva.send(Server.rosters.at_site(bridge.id)), it => (it.id, it))
          for crew in before {
            if order_of(after[crew.id]) == order_of(crew) { continue }
            expect not crew.is_called_off
            expect (crew.date, crew.meeting_time) > (days.march(today), clock)
            was[crew.id] = order_of(crew)
          }
        }

        standing =
          bato.client.send(Server.rosters.for_town(bato.id)).filter(it => not it.is_called_off)
        tab = bato.client.open_tab("/towns/{bato.id}")
        expect tab.texts(css(".order .change"))
          == standing.filter_map(it => was.get(it.id).map(order => "Changed Was {order}"))
        tab.close()
      }
    }
  })
}
