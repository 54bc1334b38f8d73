// What becomes of a site's crews when its meeting place or time is changed.
import test_tabs { css }
import server/scenarios
import ./main { play }
import ./province { Bridge, at, wait_until }

test "a new meeting is marked on the crews still to come, and the rest keep theirs"
    with scenarios, test_tabs {
  play(() => {
    bridge = Bridge()
    wait_until(2, at(6, 59))
    bridge.move_to("School", 8)
    hall = each(bridge.province.bato, bridge.province.viga)
    tab = hall.client.open_tab("/towns/{hall.id}")
    expect tab.texts(css(".order .change")) == List.filled(3, "Changed Was 7:00 AM at Plaza, Bato")
    expect tab.texts(css(".when"))
      == ["Tue, Mar 2 8:00 AM", "Wed, Mar 3 8:00 AM", "Wed, Mar 3 8:00 AM", "Thu, Mar 4 7:00 AM"]
    expect tab.texts(css(".place"))
      == ["School, Bato", "School, Bato", "School, Bato", "Plaza, Bato"]
    expect bridge.meetings()[0] == "Plaza, Bato at 7"
  })
}
