// A week of made-up repairs, for trying the board out.
import calls { Seen }
import time { Date }
import server/backend { Now, Tx, User }
import ../share/days
import ../share/kinds { Count, Kind, Need }
import ../share/site_details { SiteDetails }
import ./access
import ./offers
import ./sites
import ./state { State }
import ./towns

export mutation load(user: User, now: Now, edit db: State, edit tx: Tx) {
  access.check_admin(user)
  if db.towns.size() > 0 {
    fail calls.invalid("The sample can only be loaded before any town is added.")
  }

  for town in SampleTown.all {
    town_id = towns.add(user, edit db, edit tx, Text(town.label))
    _ = sites.post(user, edit db, edit tx, site_in(town, town_id))
    for (count, kind, first, last) in offers_of(town) {
      offers.add(
        user,
        now,
        edit db,
        town_id,
        kind,
        count,
        days_from(now, first),
        days_from(now, last),
      )
    }
  }
}

fn days_from(now: Moment, ahead: Int) -> Date {
  Date.from_day_number(days.today(now).day_number() + ahead)
}

table SampleTown | label: Str {
  baras          | "Baras"
  bato           | "Bato"
  san_andres     | "San Andres"
  san_miguel     | "San Miguel"
  virac          | "Virac"
}

// Each is a count, a kind, and its first and last days, counted from today.
table offers_of(town: SampleTown) -> List<(Count, Kind, Int, Int)> {
  :baras      => [(8, :laborer, 0, 6), (2, :chainsaw, 0, 3), (2, :carpenter, 1, 5)]
  :bato       => [(1, :excavator, 0, 4), (6, :laborer, 0, 4), (1, :welder, 0, 6), (1, :generator, 0, 6)]
  :san_andres => [(1, :dump_truck, 0, 6), (2, :driver, 0, 5), (1, :operator, 2, 3), (2, :lineman, 0, 4)]
  :san_miguel => [(1, :operator, 0, 5), (5, :laborer, 1, 3), (1, :mixer, 0, 6), (1, :mason, 0, 6)]
  :virac      => [(1, :excavator, 0, 6), (1, :boom_truck, 2, 4), (4, :laborer, 0, 3), (1, :mason, 3, 6)]
}

fn crew_of(needs: [(Count, Kind)]) -> List<Need> {
  needs.map(((count, kind)) => Need { kind, count })
}

fn site_in(town: SampleTown, town_id: Str) -> SiteDetails {
  meeting_time = time.TimeOfDay { hour: 6, minute: 30, second: 0, ms: 0 }
  match town {
    :baras => SiteDetails {
      name: "Landslide at Km 31",
      town_id,
      work: "Clear mud and boulders from both lanes. Four barangays are cut off.",
      priority: :urgent,
      needs: crew_of([(1, :excavator), (1, :operator), (4, :laborer)]),
      crew_days: 10,
      crews_a_day: 2,
      meeting_place: "Km 30 waiting shed",
      meeting_time,
    }
    :bato => SiteDetails {
      name: "Sipi footbridge",
      town_id,
      work: "Weld the railings and replace the deck. Children cross here to school.",
      needs: crew_of([(1, :generator), (1, :welder), (2, :carpenter), (2, :laborer)]),
      crew_days: 4,
      meeting_place: "Sipi barangay hall",
      meeting_time,
    }
    :san_andres => SiteDetails {
      name: "Fallen trees on the port road",
      town_id,
      work: "Cut and haul, so that relief trucks can reach the ferry.",
      needs: crew_of([(1, :dump_truck), (1, :driver), (2, :chainsaw), (3, :laborer)]),
      crew_days: 3,
      meeting_place: "Port gate",
      meeting_time,
    }
    :san_miguel => SiteDetails {
      name: "Power line to the health center",
      town_id,
      work: "Set six poles. The center is on a generator.",
      needs: crew_of([(1, :boom_truck), (1, :driver), (2, :lineman)]),
      crew_days: 2,
      meeting_place: "Health center",
      meeting_time,
    }
    :virac => SiteDetails {
      name: "Boulevard seawall",
      town_id,
      work: "Patch 40 meters before the next spring tide.",
      priority: :routine,
      needs: crew_of([(1, :mixer), (2, :mason), (5, :laborer)]),
      crew_days: 8,
      meeting_place: "Fish market",
      meeting_time,
    }
  }
}
