import calls
import test_tabs { css }
import server/scenarios { becomes_true }
import ./crews
import ./main { play }
import ./offers
import ./province { Province, at, wait_until }
import ./starting_points { Repairs }

test "a forecast gives the last crew's date, or else the gap" with scenarios, test_tabs {
  play(() => {
    repairs = Repairs()
    Province { bato, viga, .. } = repairs.province
    expect repairs.forecasts() == ["Last crew Tue, Mar 2", "Last crew Fri, Mar 5"]
    _ = bato.client.send(Server.offers.withdraw_onward(bato.lot(4, :excavator)))
    expect repairs.forecasts() == ["Last crew Tue, Mar 2", "2 crew-days have no crew yet"]
    viga.offer(2, [(1, :excavator)])
    expect repairs.forecasts()[1] == "1 crew-day has no crew yet"
    viga.offer(4, [(1, :excavator)])
    expect repairs.forecasts()[1] == "Last crew Thu, Mar 4"
  })
}

test "a forecast leaves out late crews, on a screen that's already open too"
    with scenarios, test_tabs {
  play(() => {
    repairs = Repairs()
    wait_until(1, at(6, 59))
    tab = repairs.province.eva.open_tab("/sites")
    late: List<Text> = ["Last crew Wed, Mar 3", "Last crew Sat, Mar 6"]
    expect becomes_true(65s, () => tab.texts(css(".forecast")) == late)
    expect repairs.forecasts() == late
  })
}

test "a forecast counts accepted crews, even past ones, unless they're called off"
    with scenarios, test_tabs {
  play(() => {
    repairs = Repairs()
    friday = repairs.accept(repairs.bridge, 5)
    expect repairs.forecasts() == ["Last crew Fri, Mar 5", "Last crew Thu, Mar 4"]
    repairs.province.eva.send(Server.crews.call_off(friday))
    _ = repairs.accept(repairs.bridge, 1)
    expect repairs.forecasts() == ["Last crew Tue, Mar 2", "Last crew Fri, Mar 5"]
    _ = repairs.accept(repairs.bridge, 2)
    wait_until(4, at(6))
    expect repairs.forecasts() == ["Last crew Tue, Mar 2", "Last crew Sat, Mar 6"]
  })
}

test "a forecast reaches the last date that can be offered" with scenarios, test_tabs {
  play(() => {
    repairs = Repairs()
    repairs.province.viga.offer_through(61, [(1, :excavator), (2, :laborer)])
    repairs.province.edit_site(repairs.canal, site => { site.crew_days = 61 })
    expect repairs.forecasts()[1] == "Last crew Fri, Apr 30"
  })
}

test "a closed site has no forecast" with scenarios, test_tabs {
  play(() => {
    Repairs { province, bridge, .. } = Repairs()
    province.close(bridge)
    tab = province.eva.open_tab("/sites")
    expect tab.texts(css(".forecast")) == ["Last crew Wed, Mar 3"]
    tab.visit("/sites/{bridge}")
    expect tab.count(css(".forecast")) == 0
  })
}
