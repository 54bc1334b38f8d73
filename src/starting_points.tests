// The provinces that scenes start from. Each is the one in province.tests, with some sites and
// offers.
import calls { Seen }
import test_tabs { css }
import time
import server/scenarios { move_clock }
import ../share/days { march }
import ../share/site_details { SiteDetails }
import ./board
import ./crews { Pick }
import ./proposals
import ./province { Province, recipe }
import ./rosters { Share }

// ## Two sites that share an excavator all week

// It's Monday at 6:00. Bridge is urgent, with 2 crew-days, and Canal has 3. Both meet at 7:00, and
// have room for one crew a day, of an excavator and two laborers. Each day this week, Bato offers
// an excavator and a laborer, and Viga three laborers.
pub data Repairs { province: Province, bridge: Text, canal: Text }

pub fn Repairs.new() -> Repairs {
  move_clock(-11h)
  province = Province()
  canal = SiteDetails {
    ..province.digging("Canal"),
    needs: recipe([(1, :excavator), (2, :laborer)]),
    crew_days: 3,
    crews_a_day: 1,
  }

  province.bato.offer_through(7, [(1, :excavator), (1, :laborer)])
  province.viga.offer_through(7, [(3, :laborer)])
  Repairs {
    bridge: province.post(SiteDetails { ..canal, name: "Bridge", priority: :urgent, crew_days: 2 }),
    canal: province.post(canal),
    province,
  }
}

// Canal is closed, and Bridge meets at Plaza and has a crew for Tuesday, whose id this returns too.
pub fn tuesdays_crew() -> (Repairs, Text) {
  repairs = Repairs()
  province = repairs.province
  province.close(repairs.canal)
  province.move_meeting(repairs.bridge, "Plaza")
  (copy repairs, repairs.accept(repairs.bridge, 2))
}

pub fn Repairs.start_bridge(self, first_day: time.Date?) {
  @province.edit_site(@bridge, site => { site.first_day = first_day })
}

// The days of this week on which a site is ready, once for each crew.
pub fn Repairs.ready(self, site_id: Str) -> List<Int> {
  week = @province.eva.send(Server.board.site_week(site_id))
  week.flat_map(it => List.filled(it.crews.ready, Int(it.date.day)))
}

// What a coordinator reads for Bridge and Canal, which is the same in the list and on their
// screens.
pub fn Repairs.forecasts(self) -> List<Text> {
  tab = @province.bato.client.open_tab("/sites")
  listed = tab.texts(css(".forecast"))
  for i, id in [@bridge, @canal] {
    tab.visit("/sites/{id}")
    expect tab.texts(css(".forecast")) == [listed[i]]
  }

  tab.close()
  listed
}

// A crew with Bato's excavator, and a laborer from each town.
pub fn Repairs.pick(self, day: Int, beside: List<Text> = []) -> Pick {
  Province { bato, viga, .. } = @province
  shares: List<Share> = [bato.share([(1, :excavator), (1, :laborer)]), viga.share([(1, :laborer)])]
  Pick { date: march(day), beside, shares }
}

pub fn Repairs.accept(self, site_id: Str, day: Int) -> Text {
  @province.accept(site_id, day, @pick(day).parts())
}

// The days of a site's crews that aren't called off.
pub fn Repairs.accepted(self, site_id: Str) -> List<Int> {
  rosters = @province.eva.send(Server.rosters.at_site(site_id))
  rosters.filter(it => not it.is_called_off).map(it => Int(it.date.day)).sorted()
}

// ## One site with a crew on each of several days

// Bridge meets at Plaza, Bato at 7:00, and has 6 crew-days and room for 2 crews a day. `crews` are
// Monday's, Tuesday's, Wednesday's two, and Thursday's, which was called off.
pub data Bridge { province: Province, id: Text, crews: List<Text> = [] }

pub fn Bridge.new() -> Bridge {
  province = Province()
  id = province.post(SiteDetails {
    ..province.digging("Bridge"),
    needs: recipe([(4, :laborer)]),
    crew_days: 6,
    meeting_place: "Plaza",
  })

  var bridge = Bridge { province, id }
  for day in [1, 2, 3, 3, 4] { bridge.crews.push(bridge.add_crew(day)) }
  bridge.call_off(4)
  bridge
}

// Each town offers two laborers, and the crew takes them.
pub fn Bridge.add_crew(self, day: Int) -> Text {
  Province { eva, bato, viga, .. } = @province
  for hall in [bato, viga] { hall.offer(day, [(2, :laborer)]) }
  request = eva.send(Server.proposals.for_site(@id, march(day))).request
  parts = bato.parts([(2, :laborer)]) + viga.parts([(2, :laborer)])
  eva.send(Server.crews.accept(Seen.of(request), parts))
}

pub fn Bridge.call_off(self, position: Int) {
  @province.eva.send(Server.crews.call_off(@crews[position]))
}

// What each crew says, in the order of dates.
pub fn Bridge.meetings(self) -> List<Text> {
  crews = @province.eva.send(Server.rosters.at_site(@id)).sorted_by(it => it.date)
  crews.map(it => {
    mark = if it.was is some(was) { ", was {was.place} at {was.time.hour}" } else { "" }
    "{it.meeting_place} at {it.meeting_time.hour}{mark}"
  })
}

// ## Three sites that compete on one date

// On March 2 there's one crew for Bridge, which is urgent and wants two. Road wants the same parts,
// and Canal wants masons whom nobody has offered.
pub fn busy_province() -> Province {
  province = Province()
  masonry = recipe([(2, :mason), (7, :laborer)])
  _ = province.post(SiteDetails {
    ..province.digging("Canal"),
    priority: :routine,
    needs: masonry,
    crew_days: 1,
  })

  _ = province.post(SiteDetails {
    ..province.digging("Road"),
    town_id: province.viga.id,
    crews_a_day: 1,
  })

  _ = province.post(SiteDetails { ..province.digging("Bridge"), priority: :urgent })
  province.bato.offer(2, [(3, :excavator), (3, :laborer)])
  province.viga.offer(2, [(1, :operator), (7, :laborer)])
  province.viga.offer(3, [(5, :operator)])
  province
}

// ## Two towns with orders

// Both towns send parts to Bridge on March 3, and Viga alone to Canal on March 2. This returns
// Bridge's id too.
pub fn working_province() -> (Province, Text) {
  province = Province()
  Province { bato, viga, .. } = province
  bato.offer(3, [(1, :excavator), (5, :laborer)])
  viga.offer(3, [(1, :operator), (1, :laborer)])
  viga.offer(2, [(2, :mason)])
  bridge = province.post(province.digging("Bridge"))
  canal = province.post(SiteDetails {
    ..province.digging("Canal"),
    town_id: viga.id,
    meeting_place: "Sluice",
    needs: recipe([(2, :mason)]),
    crew_days: 1,
  })

  _ = province.accept(
    bridge,
    3,
    bato.parts([(1, :excavator), (3, :laborer)]) + viga.parts([(1, :operator), (1, :laborer)]),
  )
  _ = province.accept(canal, 2, viga.parts([(2, :mason)]))
  (province, bridge)
}
