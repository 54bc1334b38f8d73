// A small province for the scenes to share.
import calls { ExportCall, Seen }
import time
import server/scenarios { TestClient }
import ../share/days { march }
import ../share/kinds { Count, Kind, Need, Recipe }
import ../share/site_details { Line, SiteDetails }
import ./account { signed_in }
import ./crews { Part, Request }
import ./offers
import ./people { invited }
import ./sites
import ./state { Lot }
import ./towns

// A town, and its coordinator.
pub data Hall { id: Text, client: TestClient }

// Eva is an engineer.
pub data Province { admin: TestClient, eva: TestClient, bato: Hall, viga: Hall }

pub fn Province.new() -> Province {
  admin = signed_in("admin")
  Province {
    eva: invited("eva").0,
    bato: Hall(admin, "Bato", "ben"),
    viga: Hall(admin, "Viga", "vic"),
    admin,
  }
}

fn Hall.new(admin: TestClient, town: towns.TownName, coordinator: Str) -> Hall {
  id = admin.send(Server.towns.add(town))
  Hall { client: invited(coordinator, :coordinator, id).0, id }
}

pub fn recipe(needs: [(Count, Kind)]) -> Recipe {
  needs.map(((count, kind)) => Need { kind, count })
}

// A site whose crew is an excavator, an operator and four laborers.
pub fn digging_in(town_id: Str, name: Line) -> SiteDetails {
  SiteDetails {
    name,
    town_id,
    needs: recipe([(1, :excavator), (1, :operator), (4, :laborer)]),
    crew_days: 5,
    crews_a_day: 2,
    meeting_place: "Bato chapel",
    meeting_time: time.TimeOfDay.of(7, 0, 0) else never,
  }
}

pub fn Province.digging(self, name: Line) -> SiteDetails { digging_in(@bato.id, name) }
pub fn Province.post(self, details: SiteDetails) -> Text { @eva.send(Server.sites.post(details)) }
pub fn Province.site(self, id: Str) -> sites.Site { @eva.send(Server.sites.one(id)).site }

// `day` is a day of March, here and below.
pub fn Hall.lot(self, day: Int, kind: Kind) -> Lot { Lot { date: march(day), town_id: @id, kind } }

pub fn Hall.offer(self, day: Int, spared: [(Count, Kind)]) {
  for (count, kind) in spared {
    @client.send(Server.offers.add(@id, kind, count, march(day), march(day)))
  }
}

pub fn Hall.offers(self) -> List<offers.Offer> {
  @client.send(Server.offers.week(@id, none)).offers
}

pub fn Hall.parts(self, given: [(Count, Kind)]) -> List<Part> {
  given.map(((count, kind)) => Part { town_id: @id, kind, count })
}

// The call that an engineer's screen would send for the site as it is now.
pub fn Province.accepting(
  self,
  site_id: Str,
  day: Int,
  parts: [Part],
  number: Int = 1,
) -> ExportCall<Text> {
  request = Request { site_id, date: march(day), needs: @site(site_id).details.needs, number }
  Server.crews.accept(Seen.of(request), parts)
}

pub fn Province.accept(self, site_id: Str, day: Int, parts: [Part], number: Int = 1) -> Text {
  @eva.send(@accepting(site_id, day, parts, number))
}
