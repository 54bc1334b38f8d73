// Accepted crews: who is in each, and where they report.
import time { Date, TimeOfDay }
import server/backend { Now, User }
import ../share/days
import ../share/kinds { Need }
import ./access { Viewer }
import ./account
import ./phones { Contact }
import ./state { Crew, State }

// What one town sends to a crew.
pub data Share { key town_id: Text, town: Text, parts: List<Need> }

pub data Roster {
  key id: Text,
  date: Date,
  site_id: Text,
  site: Text,
  work: Text,
  meeting_place: Text,
  meeting_time: TimeOfDay,
  engineer: Contact,
  shares: List<Share>,
  is_called_off: Bool,
  may_call_off: Bool,
}

// This leaves out crews that were called off.
export query on_date(user: User, now: Now, db: State, date: Date?) -> List<Roster> {
  crews = access.crews_on(db, access.viewer(user), date else days.today(now))
  rosters_of(db, user, now, crews).filter(roster => not roster.is_called_off)
}

// The latest come first.
export query at_site(user: User, now: Now, db: State, site_id: Text) -> List<Roster> {
  crews = access.crews_for(db, access.viewer(user), site_id)
  rosters_of(db, user, now, crews).sorted_by(roster => -roster.date.day_number())
}

// Where a town's people and machines go from today on, with the soonest first.
export query for_town(user: User, now: Now, db: State, town_id: Text) -> List<Roster> {
  crews = access.crews_from(db, access.viewer(user), days.today(now))
  rosters_of(db, user, now, crews)
    .filter(roster => roster.shares.any(share => share.town_id == town_id))
    .sorted_by(roster => (roster.date, roster.meeting_time))
}

fn rosters_of(db: State, user: User, now: Moment, crews: Map<Text, Crew>) -> List<Roster> {
  viewer = access.viewer(user)
  crews.map((id, crew) => {
    site = access.site(db, viewer, crew.site_id).details
    Roster {
      id,
      date: crew.date,
      site_id: crew.site_id,
      site: site.name,
      work: site.work,
      meeting_place: "{site.meeting_place}, {access.town(db, viewer, site.town_id).name}",
      meeting_time: site.meeting_time,
      engineer: Contact {
        name: account.name_of(db, crew.accepted_by),
        phone: access.phone_for_crew(db, viewer, id),
      },
      shares: shares_in(db, viewer, id),
      is_called_off: crew.is_called_off,
      may_call_off: access.is_engineer(user)
        and not crew.is_called_off
        and crew.date >= days.today(now),
    }
  })
}

fn shares_in(db: State, viewer: Viewer, crew_id: Str) -> List<Share> {
  var shares = Map<Text, Share>()
  for part in access.parts_of(db, viewer, crew_id).sorted_by(it => Int(it.lot.kind)) {
    town_id = part.lot.town_id
    town = access.town(db, viewer, town_id).name
    edit share = shares.get_or_insert(town_id, Share { town_id, town, parts: [] })
    share.parts.push(Need { kind: part.lot.kind, count: part.count })
  }

  shares.values().sorted_by(share => share.town[..])
}
