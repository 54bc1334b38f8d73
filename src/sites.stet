// Posting, editing and closing repair sites.
part site_claims

import calls { Edit, Seen }
import time
import server/backend { Now, Tx, User }
import ../share/days
import ../share/site_details { SiteDetails }
import ./access { Viewer }
import ./account
import ./reminders
import ./state { Crew, Meeting, ReminderKey, State }

// A site as someone saw it when they decided to close or reopen it.
pub data Site { id: Text, details: SiteDetails, is_open: Bool }

pub data ListedSite { site: Site, town: Text, posted_by: Text, crew_days_accepted: Int }

// Open sites come first, and the most urgent of those.
export query list(user: User, db: State) -> List<ListedSite> {
  viewer = access.viewer(user)
  sites = access.sites(db, viewer).map((id, saved) => listed(db, viewer, id, saved))
  sites.sorted_by(it => (not it.site.is_open, Int(it.site.details.priority)))
}

export query one(user: User, db: State, id: Text) -> ListedSite {
  viewer = access.viewer(user)
  listed(db, viewer, id, access.site(db, viewer, id))
}

fn shown(id: Str, saved: state.Site) -> Site {
  Site { id, details: saved.details, is_open: saved.is_open }
}

fn listed(db: State, viewer: Viewer, id: Str, saved: state.Site) -> ListedSite {
  ListedSite {
    site: shown(id, saved),
    town: access.town(db, viewer, saved.details.town_id).name,
    posted_by: account.name_of(db, saved.posted_by),
    crew_days_accepted: db.crew_days_accepted(id),
  }
}

export mutation post(user: User, edit db: State, edit tx: Tx, details: SiteDetails) -> Text {
  access.check_engineer(user)
  check_town(db, details)
  id = tx.new_id()
  db.sites.insert(id, state.Site { details, posted_by: user.id })
  id
}

export mutation update(
  user: User,
  now: Now,
  edit db: State,
  edit tx: Tx,
  id: Text,
  change: Edit<SiteDetails>,
) -> SiteDetails {
  claim if succeeds { saves_just_the_details(old db, db, id, result) }
  claim if succeeds { moves_just_the_crews_to_come(old db, db, id, now) }
  claim if succeeds { has_same_counts(old db, db, id) }
  claim if succeeds { crowds_no_crew_out(old db, db, id, result, now) }
  claim if succeeds { leaves_no_crew_too_early(old db, db, id, now) }
  claim if succeeds { adds_just_the_moved_towns(old db, db, user.id, id) }
  claim if succeeds and (old db).has_whole_crews() { db.has_whole_crews() } by {
    state.moved_crews_stay_whole(old db, db)
  }

  saved = access.site_to_manage(db, user, id)
  edited = state.Site { ..saved, details: change.over(saved.details) }
  check_town(db, edited.details)
  check_crews_fit(db, id, saved, edited.details, now)
  if edited.meeting() != saved.meeting() {
    check_time_is_ahead(db, id, saved, edited.details.meeting_time, now)
    moved = move_crews(edit db, id, saved, edited.meeting(), now)
    if not moved.is_empty() { reminders.raise(edit db, (user.id, id), moved, tx.new_id()) }
  }

  db.sites.put(id, edited)
  edited.details
}

// Refuses an edit that puts the first day after a crew to come, or leaves it too little work or
// room, and names the earliest such crew's date. Only what the edit makes worse is checked, so a
// site that already has too many crews can be edited.
fn check_crews_fit(db: State, id: Str, site: state.Site, edited: SiteDetails, now: Moment) {
  claim succeeds == every crew_id: Text {
    if db.crews.row(crew_id) is some(crew) and crew.site_id == id {
      not crowds_out(db, crew, site, edited, now)
    }
  }

  SiteDetails { crew_days, crews_a_day, .. } = edited
  lacks_work = crew_days < site.details.crew_days and crew_days < db.crew_days_accepted(id)
  lowers_room = crews_a_day < site.details.crews_a_day
  crews = db.crews.all_with_key(it => it.standing, id).values().sorted_by(crew => crew.date)
  for done, crew in crews {
    invariant every earlier in crews[..done] { not crowds_out(db, earlier, site, edited, now) }

    if not crew.is_to_come(site, now) { continue }
    date = crew.date
    lacks_room = lowers_room and crews_a_day < db.crews_accepted(id, date)
    was_too_early = not site.details.has_started(date)
    if was_too_early and not (lacks_work or lacks_room) { continue }
    if not edited.has_started(date) { fail before_first_day(date) }
    if lacks_work { fail not_enough("work", date) }
    if lacks_room { fail not_enough("room", date) }
  }
}

fn before_first_day(date: time.Date) -> calls.CallError {
  calls.invalid(
    "A crew is due here on {days.name(date)}, before that first day. Call it off first."
  )
}

fn not_enough(lack: Str, date: time.Date) -> calls.CallError {
  calls.invalid(
    "That leaves too little {lack} for the crews due on {days.name(date)}. Call one off first."
  )
}

// A crew can't be moved again once its time is reached, so such a slip couldn't be put right.
fn check_time_is_ahead(db: State, id: Str, site: state.Site, clock: time.TimeOfDay, now: Moment) {
  claim succeeds == every crew_id: Text {
    if db.crews.row(crew_id) is some(crew) and crew.site_id == id and crew.is_to_come(site, now) {
      not days.is_reached(crew.date, clock, now)
    }
  }

  crews = db.crews.all_with_key(it => it.standing, id).to_map()
  if crews.any((_, crew) => crew.is_to_come(site, now) and days.is_reached(crew.date, clock, now)) {
    fail calls.invalid(
      "That would move today's crew to a time that has passed. Choose a later time, or wait until that crew has met."
    )
  }
}

// Gives a site's crews its new meeting, and returns the ids of those that took it.
fn move_crews(
  edit db: State,
  site_id: Str,
  site: state.Site,
  to: Meeting,
  now: Moment,
) -> List<Text> {
  claim identical(db, State { ..old db, crews: db.crews })
  claim every id: Text {
    db.crews.row(id) == (old db).crews.row(id).map(crew => {
      if crew.site_id == site_id { after_move(crew, site, to, now) } else { crew }
    })
  }

  claim has_same_counts(old db, db, site_id)
  claim every id: Text { result.has(id) == has_moved(old db, db, id, site) }

  var moved = List<Text>()
  ids = db.crews.all_with_key(it => it.site, site_id).keys()
  for done, id in ids {
    invariant every other: Text {
      db.crews.row(other) == (old db).crews.row(other).map(crew => {
        if ids[..done].has(other) { after_move(crew, site, to, now) } else { crew }
      })
    }

    invariant has_same_counts(old db, db, site_id)
    invariant every other: Text { moved.has(other) == has_moved(old db, db, other, site) }

    crew = db.crews.get(id) else panic("the walk has just found it")
    later = after_move(crew, site, to, now)
    if later.meeting_at(site) != crew.meeting_at(site) { moved.push(id) }
    if later != crew { db.crews.put(id, later) }
  }

  moved
}

// A crew that's still to come takes the new meeting, and any other keeps what it had.
fn after_move(crew: Crew, site: state.Site, to: Meeting, now: Moment) -> Crew {
  meeting = crew.meeting_at(site)
  if crew.is_to_come(site, now) and meeting != to {
    Crew { ..crew, meeting: to, was: meeting }
  } else {
    Crew { ..crew, meeting }
  }
}

export mutation set_open(user: User, now: Now, edit db: State, seen: Seen<Site>, is_open: Bool) {
  id = seen.value.id
  saved = access.site_to_manage(db, user, id)
  seen.check_unchanged(shown(id, saved))
  crews = db.crews.all_with_key(it => it.standing, id).values()
  due = crews.first_where(crew => crew.is_to_come(saved, now))
  if not is_open and due is some(crew) {
    fail calls.invalid("A crew is due here on {days.name(crew.date)}. Call it off first.")
  }

  db.sites.put(id, state.Site { ..saved, is_open })
}

fn check_town(db: State, details: SiteDetails) {
  if not db.towns.has(details.town_id) {
    fail calls.invalid("Choose the town that the site is in.")
  }
}
