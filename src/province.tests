// A small province for the scenes to share.
import calls { Edit, ExportCall, Seen }
import test_tabs { BrowserTab, css }
import time
import server/scenarios { TestClient, move_clock, wait }
import ../share/days { march }
import ../share/kinds { Count, Kind, Need, Recipe }
import ../share/site_details { Line, SiteDetails }
import ./account { signed_in }
import ./board
import ./crews { Part, Pick, Request }
import ./offers
import ./people { invited }
import ./proposals
import ./rosters { Share }
import ./sites
import ./state { Lot }
import ./towns

// A town, and its coordinator.
pub data Hall { id: Text, client: TestClient }

// Eva is an engineer.
pub data Province { admin: TestClient, eva: TestClient, bato: Hall, viga: Hall }

pub fn Province.new() -> Province {
  admin = signed_in("admin")
  Province {
    eva: invited("eva").0,
    bato: Hall(admin, "Bato", "ben"),
    viga: Hall(admin, "Viga", "vic"),
    admin,
  }
}

fn Hall.new(admin: TestClient, town: towns.TownName, coordinator: Str) -> Hall {
  id = admin.send(Server.towns.add(town))
  Hall { client: invited(coordinator, :coordinator, id).0, id }
}

pub fn recipe(needs: [(Count, Kind)]) -> Recipe {
  needs.map(((count, kind)) => Need { kind, count })
}

// A site whose crew is an excavator, an operator and four laborers.
pub fn digging_in(town_id: Str, name: Line) -> SiteDetails {
  SiteDetails {
    name,
    town_id,
    needs: recipe([(1, :excavator), (1, :operator), (4, :laborer)]),
    crew_days: 5,
    crews_a_day: 2,
    meeting_place: "Bato chapel",
    meeting_time: time.TimeOfDay.of(7, 0, 0) else never,
  }
}

pub fn Province.digging(self, name: Line) -> SiteDetails { digging_in(@bato.id, name) }
pub fn Province.post(self, details: SiteDetails) -> Text { @eva.send(Server.sites.post(details)) }
pub fn Province.site(self, id: Str) -> sites.Site { @eva.send(Server.sites.one(id)).site }

pub fn Province.editing(self, id: Str, change: fn(edit SiteDetails)) -> ExportCall<SiteDetails> {
  seen = @site(id).details
  var typed = copy seen
  change(edit typed)
  Server.sites.update(id, Edit.of(seen, typed))
}

pub fn Province.edit_site(self, id: Str, change: fn(edit SiteDetails)) {
  _ = @eva.send(@editing(id, change))
}

pub fn at(hour: Int, minute: Int = 0) -> time.TimeOfDay {
  time.TimeOfDay.of(hour, minute, 0) else panic("there's no such time")
}

// `day` is a day of March, here and below. The time is the province's.
pub fn wait_until(day: Int, clock: time.TimeOfDay) { wait(march(day).at(clock) - 8h - Clock.now()) }

pub fn Hall.lot(self, day: Int, kind: Kind) -> Lot { Lot { date: march(day), town_id: @id, kind } }

pub fn Hall.offer(self, day: Int, spared: [(Count, Kind)]) {
  for (count, kind) in spared {
    @client.send(Server.offers.add(@id, kind, count, march(day), march(day)))
  }
}

// From March 1 to `last`, which may run on into April.
pub fn Hall.offer_through(self, last: Int, spared: [(Count, Kind)]) {
  last_date = march(1).plus_days(last - 1) else never
  for (count, kind) in spared {
    @client.send(Server.offers.add(@id, kind, count, march(1), last_date))
  }
}

pub fn Hall.offers(self) -> List<offers.Offer> {
  @client.send(Server.offers.week(@id, none)).offers
}

pub fn Hall.parts(self, given: [(Count, Kind)]) -> List<Part> {
  given.map(((count, kind)) => Part { town_id: @id, kind, count })
}

pub fn Hall.share(self, given: [(Count, Kind)]) -> Share {
  Share { town_id: @id, town: "", parts: recipe(given) }
}

// The call that an engineer's screen would send for the site as it is now.
pub fn Province.accepting(
  self,
  site_id: Str,
  day: Int,
  parts: [Part],
  number: Int = 1,
) -> ExportCall<Text> {
  request = Request { site_id, date: march(day), needs: @site(site_id).details.needs, number }
  Server.crews.accept(Seen.of(request), parts)
}

pub fn Province.accept(self, site_id: Str, day: Int, parts: [Part], number: Int = 1) -> Text {
  @eva.send(@accepting(site_id, day, parts, number))
}

// Bridge meets at Plaza, Bato at 7:00, and has 6 crew-days and room for 2 crews a day. `crews` are
// Monday's, Tuesday's, Wednesday's two, and Thursday's, which was called off.
pub data Bridge { province: Province, id: Text, crews: List<Text> = [] }

pub fn Bridge.new() -> Bridge {
  province = Province()
  id = province.post(SiteDetails {
    ..province.digging("Bridge"),
    needs: recipe([(4, :laborer)]),
    crew_days: 6,
    meeting_place: "Plaza",
  })

  var bridge = Bridge { province, id }
  for day in [1, 2, 3, 3, 4] { bridge.crews.push(bridge.add_crew(day)) }
  bridge.call_off(4)
  bridge
}

// Each town offers two laborers, and the crew takes them.
pub fn Bridge.add_crew(self, day: Int) -> Text {
  Province { eva, bato, viga, .. } = @province
  for hall in [bato, viga] { hall.offer(day, [(2, :laborer)]) }
  request = eva.send(Server.proposals.for_site(@id, march(day))).request
  parts = bato.parts([(2, :laborer)]) + viga.parts([(2, :laborer)])
  eva.send(Server.crews.accept(Seen.of(request), parts))
}

pub fn Bridge.call_off(self, position: Int) {
  @province.eva.send(Server.crews.call_off(@crews[position]))
}

pub fn Bridge.move_to(self, place: Line, hour: Int) {
  @province.edit_site(@id, site => {
    site.meeting_place = place
    site.meeting_time = at(hour)
  })
}

// What each crew says, in the order of dates.
pub fn Bridge.meetings(self) -> List<Text> {
  crews = @province.eva.send(Server.rosters.at_site(@id)).sorted_by(it => it.date)
  crews.map(it => {
    mark = if it.was is some(was) { ", was {was.place} at {was.time.hour}" } else { "" }
    "{it.meeting_place} at {it.meeting_time.hour}{mark}"
  })
}

// It's Monday at 6:00. Bridge is urgent, with 2 crew-days, and Canal has 3. Both meet at 7:00, and
// have room for one crew a day, of an excavator and two laborers. Each day this week, Bato offers
// an excavator and a laborer, and Viga three laborers.
pub data Repairs { province: Province, bridge: Text, canal: Text }

pub fn Repairs.new() -> Repairs {
  move_clock(-11h)
  province = Province()
  canal = SiteDetails {
    ..province.digging("Canal"),
    needs: recipe([(1, :excavator), (2, :laborer)]),
    crew_days: 3,
    crews_a_day: 1,
  }

  province.bato.offer_through(7, [(1, :excavator), (1, :laborer)])
  province.viga.offer_through(7, [(3, :laborer)])
  Repairs {
    bridge: province.post(SiteDetails { ..canal, name: "Bridge", priority: :urgent, crew_days: 2 }),
    canal: province.post(canal),
    province,
  }
}

// Canal is closed, and Bridge meets at Plaza and has a crew for Tuesday, whose id this returns too.
pub fn tuesdays_crew() -> (Repairs, Text) {
  repairs = Repairs()
  province = repairs.province
  province.eva.send(Server.sites.set_open(Seen.of(province.site(repairs.canal)), false))
  repairs.move_bridge("Plaza")
  (copy repairs, repairs.accept(repairs.bridge, 2))
}

pub fn Repairs.move_bridge(self, place: Line) {
  @province.edit_site(@bridge, site => { site.meeting_place = place })
}

pub fn Repairs.start_bridge(self, first_day: time.Date?) {
  @province.edit_site(@bridge, site => { site.first_day = first_day })
}

// The days of this week on which a site is ready, once for each crew.
pub fn Repairs.ready(self, site_id: Str) -> List<Int> {
  week = @province.eva.send(Server.board.site_week(site_id))
  week.flat_map(it => List.filled(it.crews.ready, Int(it.date.day)))
}

// A crew with Bato's excavator, and a laborer from each town.
pub fn Repairs.pick(self, day: Int, beside: List<Text> = []) -> Pick {
  Province { bato, viga, .. } = @province
  shares: List<Share> = [bato.share([(1, :excavator), (1, :laborer)]), viga.share([(1, :laborer)])]
  Pick { date: march(day), beside, shares }
}

pub fn Repairs.accept(self, site_id: Str, day: Int) -> Text {
  @province.accept(site_id, day, @pick(day).parts())
}

// The days of a site's crews that aren't called off.
pub fn Repairs.accepted(self, site_id: Str) -> List<Int> {
  rosters = @province.eva.send(Server.rosters.at_site(site_id))
  rosters.filter(it => not it.is_called_off).map(it => Int(it.date.day)).sorted()
}

// On a phone, it's between the bars at the top and the bottom.
pub fn is_in_view(tab: BrowserTab, target: Str) -> Bool {
  (box, bar) = (tab.bounding_box(target), tab.bounding_box(css(".shell > header")))
  bar.y + bar.height <= box.y and box.y + box.height <= tab.bounding_box(css("nav")).y
}
