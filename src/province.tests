// A small province for the scenes to share, and what people do in it. starting_points.tests has
// versions of it with sites and offers.
import calls { Edit, ExportCall, Seen }
import tasks
import test_tabs { BrowserTab, css }
import time
import server/scenarios { TestClient, wait }
import ../share/days { march }
import ../share/kinds { Count, Kind, Need, Recipe }
import ../share/site_details { Line, SiteDetails }
import ./account { signed_in }
import ./crews { Part, Request }
import ./offers
import ./people { invited }
import ./rosters { Share }
import ./sites
import ./state { Lot }
import ./towns

// A town, and its coordinator.
pub data Hall { id: Text, client: TestClient }

// Eva is an engineer.
pub data Province { admin: TestClient, eva: TestClient, bato: Hall, viga: Hall }

pub fn Province.new() -> Province {
  admin = signed_in("admin")
  Province {
    eva: invited("eva").0,
    bato: Hall(admin, "Bato", "ben"),
    viga: Hall(admin, "Viga", "vic"),
    admin,
  }
}

fn Hall.new(admin: TestClient, town: towns.TownName, coordinator: Str) -> Hall {
  id = admin.send(Server.towns.add(town))
  Hall { client: invited(coordinator, :coordinator, id).0, id }
}

pub fn recipe(needs: [(Count, Kind)]) -> Recipe {
  needs.map(((count, kind)) => Need { kind, count })
}

// A site whose crew is an excavator, an operator and four laborers.
pub fn digging_in(town_id: Str, name: Line) -> SiteDetails {
  SiteDetails {
    name,
    town_id,
    needs: recipe([(1, :excavator), (1, :operator), (4, :laborer)]),
    crew_days: 5,
    crews_a_day: 2,
    meeting_place: "Bato chapel",
    meeting_time: time.TimeOfDay.of(7, 0, 0) else never,
  }
}

pub fn Province.digging(self, name: Line) -> SiteDetails { digging_in(@bato.id, name) }
pub fn Province.post(self, details: SiteDetails) -> Text { @eva.send(Server.sites.post(details)) }
pub fn Province.site(self, id: Str) -> sites.Site { @eva.send(Server.sites.one(id)).site }

pub fn Province.editing(self, id: Str, change: fn(edit SiteDetails)) -> ExportCall<SiteDetails> {
  seen = @site(id).details
  var typed = copy seen
  change(edit typed)
  Server.sites.update(id, Edit.of(seen, typed))
}

pub fn Province.edit_site(self, id: Str, change: fn(edit SiteDetails)) {
  _ = @eva.send(@editing(id, change))
}

// Without an hour, the site keeps its time.
pub fn Province.move_meeting(self, site_id: Str, place: Line, hour: Int? = none) {
  @edit_site(site_id, site => {
    site.meeting_place = place
    if hour is some(new_hour) { site.meeting_time = at(new_hour) }
  })
}

// The call that closes or reopens the site as it is now.
pub fn Province.setting_open(self, site_id: Str, is_open: Bool) -> ExportCall<()> {
  Server.sites.set_open(Seen.of(@site(site_id)), is_open)
}

pub fn Province.close(self, site_id: Str) { @eva.send(@setting_open(site_id, false)) }
pub fn Province.reopen(self, site_id: Str) { @eva.send(@setting_open(site_id, true)) }

pub fn at(hour: Int, minute: Int = 0) -> time.TimeOfDay {
  time.TimeOfDay.of(hour, minute, 0) else panic("there's no such time")
}

// `day` is a day of March, here and below. The time is the province's.
pub fn wait_until(day: Int, clock: time.TimeOfDay) { wait(march(day).at(clock) - 8h - Clock.now()) }

pub fn Hall.lot(self, day: Int, kind: Kind) -> Lot { Lot { date: march(day), town_id: @id, kind } }

pub fn Hall.offer(self, day: Int, spared: [(Count, Kind)]) {
  for (count, kind) in spared {
    @client.send(Server.offers.add(@id, kind, count, march(day), march(day)))
  }
}

// From March 1 to `last`, which may run on into April.
pub fn Hall.offer_through(self, last: Int, spared: [(Count, Kind)]) {
  last_date = march(1).plus_days(last - 1) else never
  for (count, kind) in spared {
    @client.send(Server.offers.add(@id, kind, count, march(1), last_date))
  }
}

pub fn Hall.offers(self) -> List<offers.Offer> {
  @client.send(Server.offers.week(@id, none)).offers
}

// How many machines and people crews have, over the next seven days.
pub fn Hall.committed(self) -> Int { @offers().sum(offer => offer.committed) }
pub fn Province.committed(self) -> Int { @bato.committed() + @viga.committed() }

pub fn Hall.parts(self, given: [(Count, Kind)]) -> List<Part> {
  given.map(((count, kind)) => Part { town_id: @id, kind, count })
}

pub fn Hall.share(self, given: [(Count, Kind)]) -> Share {
  Share { town_id: @id, town: "", parts: recipe(given) }
}

// The call that an engineer's screen would send for the site as it is now.
pub fn Province.accepting(
  self,
  site_id: Str,
  day: Int,
  parts: [Part],
  number: Int = 1,
) -> ExportCall<Text> {
  request = Request { site_id, date: march(day), needs: @site(site_id).details.needs, number }
  Server.crews.accept(Seen.of(request), parts)
}

pub fn Province.accept(self, site_id: Str, day: Int, parts: [Part], number: Int = 1) -> Text {
  @eva.send(@accepting(site_id, day, parts, number))
}

// Sends two calls at once, of which one has to succeed and the other be refused. Returns whether
// the first one won.
pub fn race<A: Owned, B: Owned>(
  first: (TestClient, ExportCall<A>),
  second: (TestClient, ExportCall<B>),
) -> Bool {
  statuses = tasks.map_index(2, i => if i == 0 {
    first.0.post_call(first.1).status()
  } else {
    second.0.post_call(second.1).status()
  })

  expect statuses.sorted() == [200, 400]
  statuses[0] == 200
}

// On a phone, it's between the bars at the top and the bottom.
pub fn is_in_view(tab: BrowserTab, target: Str) -> Bool {
  (box, bar) = (tab.bounding_box(target), tab.bounding_box(css(".shell > header")))
  bar.y + bar.height <= box.y and box.y + box.height <= tab.bounding_box(css("nav")).y
}
