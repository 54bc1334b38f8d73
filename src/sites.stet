// Posting, editing and closing repair sites.
import calls { Edit, Seen }
import time
import server/backend { Now, Tx, User }
import ../share/days
import ../share/site_details { SiteDetails }
import ./access { Viewer }
import ./account
import ./reminders
import ./state { Crew, Meeting, State }

// A site as someone saw it when they decided to close or reopen it.
pub data Site { id: Text, details: SiteDetails, is_open: Bool }

pub data ListedSite { site: Site, town: Text, posted_by: Text, crew_days_accepted: Int }

// Open sites come first, and the most urgent of those.
export query list(user: User, db: State) -> List<ListedSite> {
  viewer = access.viewer(user)
  sites = access.sites(db, viewer).map((id, saved) => listed(db, viewer, id, saved))
  sites.sorted_by(it => (not it.site.is_open, Int(it.site.details.priority)))
}

export query one(user: User, db: State, id: Text) -> ListedSite {
  viewer = access.viewer(user)
  listed(db, viewer, id, access.site(db, viewer, id))
}

fn shown(id: Str, saved: state.Site) -> Site {
  Site { id, details: saved.details, is_open: saved.is_open }
}

fn listed(db: State, viewer: Viewer, id: Str, saved: state.Site) -> ListedSite {
  ListedSite {
    site: shown(id, saved),
    town: access.town(db, viewer, saved.details.town_id).name,
    posted_by: account.name_of(db, saved.posted_by),
    crew_days_accepted: db.crew_days_accepted(id),
  }
}

export mutation post(user: User, edit db: State, edit tx: Tx, details: SiteDetails) -> Text {
  access.check_engineer(user)
  check_town(db, details)
  id = tx.new_id()
  db.sites.insert(id, state.Site { details, posted_by: user.id })
  id
}

export mutation update(
  user: User,
  now: Now,
  edit db: State,
  edit tx: Tx,
  id: Text,
  change: Edit<SiteDetails>,
) -> SiteDetails {
  // A new meeting goes to just this site's crews to come, and any other edit changes no crew.
  claim if succeeds and (old db).sites.row(id) is some(earlier) and db.sites.row(id) is some(site) {
    every crew_id: Text {
      if (old db).crews.row(crew_id) is some(crew) {
        if crew.site_id != id or site.meeting() == earlier.meeting() {
          db.crews.row(crew_id) == crew
        } else {
          db.crews.row(crew_id)?.meeting
            == if crew.is_to_come(earlier, now) { site.meeting() } else { crew.meeting_at(earlier) }
        }
      }
    }
  }

  claim if succeeds { has_same_counts(old db, db, id) }
  claim if succeeds and (old db).sites.row(id) is some(earlier) {
    db.sites.row(id) == state.Site { ..earlier, details: result } and every crew_id: Text {
      if db.crews.row(crew_id) is some(crew) and crew.site_id == id {
        not crowds_out(db, crew, earlier, result, now)
      }
    }
  }

  // No town is left to report to a site before anyone can work there.
  claim if succeeds and db.sites.row(id) is some(site) {
    every crew_id: Text {
      if db.crews.row(crew_id) is some(crew) and crew.site_id == id and crew.is_to_come(site, now) {
        (old db).is_before_first_day(id, crew.date) or not db.is_before_first_day(id, crew.date)
      }
    }
  }

  // Its engineer has to ring the towns that they already had to, and just those whose orders
  // changed.
  claim if succeeds and (old db).sites.row(id) is some(earlier) {
    every key: (Text, Text) {
      every town_id: Text {
        db.has_to_ring(key, town_id)
          == ((old db).has_to_ring(key, town_id)
            or (key == (user.id, id) and any crew_id: Text {
              has_moved(old db, db, crew_id, earlier) and db.sends_to(town_id, crew_id)
            }))
      }
    }
  }

  claim if succeeds and (old db).has_whole_crews() { db.has_whole_crews() } by {
    state.moved_crews_stay_whole(old db, db)
  }

  saved = access.site_to_manage(db, user, id)
  edited = state.Site { ..saved, details: change.over(saved.details) }
  check_town(db, edited.details)
  check_crews_fit(db, id, saved, edited.details, now)
  if edited.meeting() != saved.meeting() {
    check_time_is_ahead(db, id, saved, edited.details.meeting_time, now)
    moved = move_crews(edit db, id, saved, edited.meeting(), now)
    if not moved.is_empty() { reminders.raise(edit db, (user.id, id), moved, tx.new_id()) }
  }

  db.sites.put(id, edited)
  edited.details
}

// Refuses an edit that puts the first day after a crew to come, or leaves it too little work or
// room, and names the earliest such crew's date. Only what the edit makes worse is checked, so a
// site that already has too many crews can be edited.
fn check_crews_fit(db: State, id: Str, site: state.Site, edited: SiteDetails, now: Moment) {
  claim succeeds == every crew_id: Text {
    if db.crews.row(crew_id) is some(crew) and crew.site_id == id {
      not crowds_out(db, crew, site, edited, now)
    }
  }

  SiteDetails { crew_days, crews_a_day, .. } = edited
  lacks_work = crew_days < site.details.crew_days and crew_days < db.crew_days_accepted(id)
  lowers_room = crews_a_day < site.details.crews_a_day
  crews = db.crews.all_with_key(it => it.standing, id).values().sorted_by(crew => crew.date)
  for done, crew in crews {
    invariant every earlier in crews[..done] { not crowds_out(db, earlier, site, edited, now) }

    if not crew.is_to_come(site, now) { continue }
    date = crew.date
    lacks_room = lowers_room and crews_a_day < db.crews_accepted(id, date)
    was_too_early = not site.details.has_started(date)
    if was_too_early and not (lacks_work or lacks_room) { continue }
    if not edited.has_started(date) { fail before_first_day(date) }
    if lacks_work { fail not_enough("work", date) }
    if lacks_room { fail not_enough("room", date) }
  }
}

fn before_first_day(date: time.Date) -> calls.CallError {
  calls.invalid(
    "A crew is due here on {days.name(date)}, before that first day. Call it off first."
  )
}

fn not_enough(lack: Str, date: time.Date) -> calls.CallError {
  calls.invalid(
    "That leaves too little {lack} for the crews due on {days.name(date)}. Call one off first."
  )
}

// A crew can't be moved again once its time is reached, so such a slip couldn't be put right.
fn check_time_is_ahead(db: State, id: Str, site: state.Site, clock: time.TimeOfDay, now: Moment) {
  claim succeeds == every crew_id: Text {
    if db.crews.row(crew_id) is some(crew) and crew.site_id == id and crew.is_to_come(site, now) {
      not days.is_reached(crew.date, clock, now)
    }
  }

  crews = db.crews.all_with_key(it => it.standing, id).to_map()
  if crews.any((_, crew) => crew.is_to_come(site, now) and days.is_reached(crew.date, clock, now)) {
    fail calls.invalid(
      "That would move today's crew to a time that has passed. Choose a later time, or wait until that crew has met."
    )
  }
}

// Gives a site's crews its new meeting, and returns the ids of those that took it.
fn move_crews(
  edit db: State,
  site_id: Str,
  site: state.Site,
  to: Meeting,
  now: Moment,
) -> List<Text> {
  claim identical(db, State { ..old db, crews: db.crews })
  claim every id: Text {
    db.crews.row(id) == (old db).crews.row(id).map(crew => {
      if crew.site_id == site_id { after_move(crew, site, to, now) } else { crew }
    })
  }

  claim has_same_counts(old db, db, site_id)
  claim every id: Text { result.has(id) == has_moved(old db, db, id, site) }

  var moved = List<Text>()
  ids = db.crews.all_with_key(it => it.site, site_id).keys()
  for done, id in ids {
    invariant every other: Text {
      db.crews.row(other) == (old db).crews.row(other).map(crew => {
        if ids[..done].has(other) { after_move(crew, site, to, now) } else { crew }
      })
    }

    invariant has_same_counts(old db, db, site_id)
    invariant every other: Text { moved.has(other) == has_moved(old db, db, other, site) }

    crew = db.crews.get(id) else panic("the walk has just found it")
    later = after_move(crew, site, to, now)
    if later.meeting_at(site) != crew.meeting_at(site) { moved.push(id) }
    if later != crew { db.crews.put(id, later) }
  }

  moved
}

// A crew that's still to come takes the new meeting, and any other keeps what it had.
fn after_move(crew: Crew, site: state.Site, to: Meeting, now: Moment) -> Crew {
  meeting = crew.meeting_at(site)
  if crew.is_to_come(site, now) and meeting != to {
    Crew { ..crew, meeting: to, was: meeting }
  } else {
    Crew { ..crew, meeting }
  }
}

export mutation set_open(user: User, now: Now, edit db: State, seen: Seen<Site>, is_open: Bool) {
  id = seen.value.id
  saved = access.site_to_manage(db, user, id)
  seen.check_unchanged(shown(id, saved))
  crews = db.crews.all_with_key(it => it.standing, id).values()
  due = crews.first_where(crew => crew.is_to_come(saved, now))
  if not is_open and due is some(crew) {
    fail calls.invalid("A crew is due here on {days.name(crew.date)}. Call it off first.")
  }

  db.sites.put(id, state.Site { ..saved, is_open })
}

fn check_town(db: State, details: SiteDetails) {
  if not db.towns.has(details.town_id) {
    fail calls.invalid("Choose the town that the site is in.")
  }
}

// ## What the claims mean

spec fn has_moved(before: State, after: State, crew_id: Text, site: state.Site) -> Bool {
  before.crews.row(crew_id) is some(crew)
    and after.crews.row(crew_id) is some(later)
    and later.meeting_at(site) != crew.meeting_at(site)
}

spec fn has_same_counts(before: State, after: State, site_id: Str) -> Bool {
  after.crews.rows_with(it => it.standing, site_id).size()
      == before.crews.rows_with(it => it.standing, site_id).size()
    and every date: time.Date {
      after.crews.rows_with(it => it.standing_on, (site_id, date)).size()
        == before.crews.rows_with(it => it.standing_on, (site_id, date)).size()
    }
}

// This crew is to come, and no longer fits once the edit lowers the site's work or room, or puts
// its first day later.
spec fn crowds_out(
  db: State,
  crew: Crew,
  site: state.Site,
  edited: SiteDetails,
  now: Moment,
) -> Bool {
  in_all = db.crews.rows_with(it => it.standing, crew.site_id).size()
  that_day = db.crews.rows_with(it => it.standing_on, (crew.site_id, crew.date)).size()
  crew.is_to_come(site, now)
    and (edited.crew_days < min(site.details.crew_days, in_all)
      or edited.crews_a_day < min(site.details.crews_a_day, that_day)
      or (crew.date >= (site.details.first_day else crew.date)
        and crew.date < (edited.first_day else crew.date)))
}
