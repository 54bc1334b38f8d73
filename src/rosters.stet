// Accepted crews: who is in each, and where they report. These queries need the accounts, to hide
// the number of someone who has left, and a query that takes `db` can't read those.
import time { Date, TimeOfDay }
import server/backend { Now, Request, User }
import server/members { Members }
import ../share/days
import ../share/kinds { Kind, Need }
import ./access { Viewer }
import ./account
import ./phones { Contact }
import ./state { Commitment, Crew, database, State }

// What one town sends to a crew.
pub data Share { key town_id: Text, town: Text, parts: List<Need> }

// Where and when a crew reports. `place` ends with its town's name.
pub data Meeting { place: Text, time: TimeOfDay }

pub data Roster {
  key id: Text,
  date: Date,
  site_id: Text,
  site: Text,
  work: Text,
  meeting_place: Text,
  meeting_time: TimeOfDay,
  was: Meeting?,  // What it said before its latest change. It's none once it's called off.
  engineer: Contact,
  shares: List<Share>,
  is_called_off: Bool,
  is_time_reached: Bool,
  may_call_off: Bool,
}

// This leaves out crews that were called off.
export query on_date(request: Request, user: User, now: Now, date: Date?) -> List<Roster> {
  accounts = database.members()
  database.read(request, db => {
    crews = access.crews_on(db, access.viewer(user), date else days.today(now))
    rosters_of(db, accounts, user, now, crews).filter(roster => not roster.is_called_off)
  })
}

// The latest come first.
export query at_site(request: Request, user: User, now: Now, site_id: Text) -> List<Roster> {
  accounts = database.members()
  database.read(request, db => {
    crews = access.crews_for(db, access.viewer(user), site_id)
    rosters_of(db, accounts, user, now, crews).sorted_by(roster => -roster.date.day_number())
  })
}

// Where a town's people and machines go from today on, with the soonest first.
export query for_town(request: Request, user: User, now: Now, town_id: Text) -> List<Roster> {
  accounts = database.members()
  database.read(request, db => orders_for(db, accounts, user, now, town_id))
}

fn orders_for(
  db: State,
  accounts: Members,
  user: User,
  now: Moment,
  town_id: Text,
) -> List<Roster> {
  // It has each crew that the town has a part in, once, and no other.
  claim if succeeds {
    every id: Text {
      is_listed(id, result) == (is_due(db, id, days.today(now)) and has_part_in(db, id, town_id))
    }
  }

  claim if succeeds { result.all_distinct(roster => roster.id) }
  claim if succeeds {
    every roster in result { roster.is_true_of(db) }
  }

  crews = access.crews_from(db, access.viewer(user), days.today(now))
  prove every id: Text { crews.has(id) == is_due(db, id, days.today(now)) }
  rosters = rosters_of(db, accounts, user, now, crews)
  own = rosters.filter(roster => roster.shares.any(share => share.town_id == town_id))
  prove every roster in rosters {
    roster.shares.any(share => share.town_id == town_id) == has_part_in(db, roster.id, town_id)
  }

  prove every id: Text {
    is_listed(id, own) == (is_listed(id, rosters) and has_part_in(db, id, town_id))
  }

  own.sorted_by(roster => (roster.date, roster.meeting_time))
}

fn rosters_of(
  db: State,
  accounts: Members,
  user: User,
  now: Moment,
  crews: Map<Text, Crew>,
) -> List<Roster> {
  proved require every id, crew in crews { db.crews.row(id) == crew }
  claim if succeeds {
    every id: Text { is_listed(id, result) == crews.has(id) }
  }

  claim if succeeds { result.all_distinct(roster => roster.id) }
  claim if succeeds {
    every roster in result { roster.is_true_of(db) }
  }

  crews.map((id, crew) => roster_of(db, accounts, user, now, id, crew))
}

fn roster_of(
  db: State,
  accounts: Members,
  user: User,
  now: Moment,
  id: Text,
  crew: Crew,
) -> Roster {
  claim if succeeds {
    result.id == id and if db.crews.row(id) == crew { result.is_true_of(db) }
  }

  viewer = access.viewer(user)
  site = access.site(db, viewer, crew.site_id)
  meeting = shown(db, viewer, crew.meeting_at(site))
  Roster {
    id,
    date: crew.date,
    site_id: crew.site_id,
    site: site.details.name,
    work: site.details.work,
    meeting_place: meeting.place,
    meeting_time: meeting.time,
    was: if crew.was is some(was) and not crew.is_called_off {
      shown(db, viewer, was)
    } else {
      none
    },
    engineer: Contact {
      name: account.name_of(db, crew.accepted_by),
      phone: access.phone_for_crew(db, accounts, viewer, id),
    },
    shares: shares_in(db, viewer, access.parts_of(db, viewer, id)),
    is_called_off: crew.is_called_off,
    is_time_reached: days.is_reached(crew.date, meeting.time, now),
    may_call_off: access.is_engineer(user)
      and not crew.is_called_off
      and crew.date >= days.today(now),
  }
}

fn shown(db: State, viewer: Viewer, meeting: state.Meeting) -> Meeting {
  town = access.town(db, viewer, meeting.town_id)
  Meeting { place: "{meeting.place}, {town.name}", time: meeting.time }
}

pub fn shares_in(db: State, viewer: Viewer, parts: [Commitment]) -> List<Share> {
  claim if succeeds { are_shares_of(result, parts) }

  var shares = Map<Text, Share>()
  by_kind = parts.sorted_by(it => Int(it.lot.kind))
  for done, part in by_kind {
    invariant every id, share in shares { share.town_id == id }
    invariant every id: Text { shares.has(id) == gives_any(by_kind[..done], id) }
    invariant every id: Text {
      every kind: Kind {
        (if shares.get(id) is some(share) { share.units(kind) } else { 0 })
          == given(by_kind[..done], id, kind)
      }
    }

    town_id = part.lot.town_id
    town = access.town(db, viewer, town_id).name
    edit share = shares.get_or_insert(town_id, Share { town_id, town, parts: [] })
    share.parts.push(Need { kind: part.lot.kind, count: part.count })
  }

  prove every id: Text { gives_any(by_kind, id) == gives_any(parts, id) }
  prove every id: Text {
    every kind: Kind { given(by_kind, id, kind) == given(parts, id, kind) }
  }

  prove are_shares_of(shares.values(), parts)
  shares.values().sorted_by(share => share.town[..])
}

// ## What the claims mean

spec fn is_listed(crew_id: Text, rosters: [Roster]) -> Bool {
  any roster in rosters { roster.id == crew_id }
}

spec fn is_due(db: State, crew_id: Text, today: Date) -> Bool {
  db.crews.row(crew_id) is some(crew) and crew.date >= today
}

spec fn has_part_in(db: State, crew_id: Text, town_id: Text) -> Bool {
  gives_any(db.saved_parts(crew_id), town_id)
}

// It says when and where the crew meets, what that was before, who sends what, and whether it's
// off, as those are saved.
spec fn Roster.is_true_of(self, db: State) -> Bool {
  opaque
  crew = db.crews.row(@id) else return false
  site = db.sites.row(crew.site_id)?.details else return false
  meeting = crew.meeting
    else state.Meeting { place: site.meeting_place, town_id: site.town_id, time: site.meeting_time }
  @date == crew.date
    and @is_called_off == crew.is_called_off
    and @site_id == crew.site_id
    and @site == site.name
    and says(@meeting_place, @meeting_time, meeting, db)
    and (@was is none) == (crew.was is none or crew.is_called_off)
    and (if @was is some(mark) and crew.was is some(was) { says(mark.place, mark.time, was, db) })
    and are_shares_of(@shares, db.saved_parts(@id))
}

spec fn says(place: Text, clock: TimeOfDay, meeting: state.Meeting, db: State) -> Bool {
  db.towns.row(meeting.town_id) is some(town)
    and place == "{meeting.place}, {town.name}"
    and clock == meeting.time
}

// Each town that gives anything has one share, with just what it gives.
spec fn are_shares_of(shares: [Share], parts: [Commitment]) -> Bool {
  opaque
  shares.all_distinct(share => share.town_id)
    and (every town_id: Text {
      (any share in shares { share.town_id == town_id }) == gives_any(parts, town_id)
    })
    and (every share in shares {
      every kind: Kind { share.units(kind) == given(parts, share.town_id, kind) }
    })
}

spec fn Share.units(self, kind: Kind) -> Int {
  @parts.sum(need => if need.kind == kind { need.count } else { 0 })
}

spec fn gives_any(parts: [Commitment], town_id: Text) -> Bool {
  any part in parts { part.lot.town_id == town_id }
}

spec fn given(parts: [Commitment], town_id: Text, kind: Kind) -> Int {
  parts.sum(part => if part.lot.town_id == town_id and part.lot.kind == kind {
    part.count
  } else {
    0
  })
}
